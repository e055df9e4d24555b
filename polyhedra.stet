// Grows solids from a seed shape and a few steps.

pub module

import ./src/counting
import ./src/mesh
import ./src/recipes
import ./src/seeds
import ./src/subdivide

pub type Point = mesh.Point
pub type Edge = mesh.Edge
pub type Face = mesh.Face
pub type Mesh = mesh.Mesh
pub type Counts = mesh.Counts
pub type Sides = seeds.Sides
pub type Frequency = subdivide.Frequency
pub type Seed = recipes.Seed
pub type Step = recipes.Step
pub type Recipe = recipes.Recipe
pub type TooLarge = counting.TooLarge
pub type NotTriangles = counting.NotTriangles

// Returns the counts that `build` would give, without building anything.
pub fn predict(recipe: Recipe) -> Counts fails TooLarge | NotTriangles { counting.predict(recipe) }
