// Grows solids from a seed shape and a few steps.

pub module

import ./src/mesh

pub type Point = mesh.Point
pub type Edge = mesh.Edge
pub type Face = mesh.Face
pub type Mesh = mesh.Mesh
pub type Counts = mesh.Counts
