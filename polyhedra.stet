// Grows solids from a seed shape and a few steps.

pub module

import ./src/angles
import ./src/canonical { canonical_corners }
import ./src/clearance
import ./src/counting
import ./src/cutting
import ./src/domes
import ./src/draft
import ./src/goals
import ./src/grouping
import ./src/growing
import ./src/kinds
import ./src/leveling
import ./src/lineage { Lineage }
import ./src/mesh
import ./src/notation
import ./src/parts
import ./src/pieces
import ./src/recipes
import ./src/relaxing
import ./src/rows { find_rows }
import ./src/seeds
import ./src/shortening
import ./src/subdivide
import ./src/units

pub type Point = mesh.Point
pub type Edge = mesh.Edge
pub type Face = mesh.Face
pub type Mesh = mesh.Mesh
pub type Counts = mesh.Counts
pub type Element = draft.Element
pub type Sides = seeds.Sides
pub type Frequency = subdivide.Frequency
pub type Seed = recipes.Seed
pub type Step = recipes.Step
pub type Recipe = recipes.Recipe
pub type Goal = goals.Goal
pub type Tolerance = units.Tolerance
pub type Radius = units.Radius
pub type HubRadius = units.HubRadius
pub type Length = units.Length
pub type Part = parts.Part
pub type Dome = domes.Dome
pub type Hub = pieces.Hub
pub type Strut = pieces.Strut
pub type Panel = pieces.Panel
pub type Bends = angles.Bends
pub type Kind = kinds.Kind
pub type Group = grouping.Group
pub type BadNotation = notation.BadNotation
pub type NotationProblem = notation.NotationProblem
pub type TooLarge = counting.TooLarge
pub type NotTriangles = counting.NotTriangles
pub type NotRelaxed = relaxing.NotRelaxed
pub type RowsOutOfRange = cutting.RowsOutOfRange
pub type BrokenRim = cutting.BrokenRim
pub type NotLeveled = leveling.NotLeveled
pub type NothingLeft = shortening.NothingLeft
pub type HubsMeet = clearance.HubsMeet
pub type PartTooWide = shortening.PartTooWide

// Reads a recipe in Conway's notation, such as "tI" or "du3A3". Its steps go from right to left.
pub fn parse(text: Str) -> Recipe fails BadNotation { notation.parse(text) }

// Returns the counts that `build` would give, without building anything.
pub fn predict(recipe: Recipe) -> Counts fails TooLarge | NotTriangles {
  claim if succeeds { result.edges == counting.edges_of(recipe.seed, recipe.steps) }
  claim if fails TooLarge(_) { counting.edges_of(recipe.seed, recipe.steps) > 1 << 56 }
  claim if fails NotTriangles(refusal) { recipe.steps.get(refusal.step) is some(:subdivide(_)) }

  counting.predict(recipe)
}

pub const default_max_edges = 1_000_000

// Once a solid has been flattened, it keeps those corners. It has only the one flat shape, and a
// search that starts from there can be far slower than the first.
pub type Solid { pub readonly mesh: Mesh, lineage: Lineage, flat_corners: List<Point>? }
  claim @lineage.latest() == @mesh.counts()

// Builds the connections, and a rough shape. A recipe with more than `max_edges` edges is refused
// before any of it is built.
pub fn build(recipe: Recipe, max_edges: Size = default_max_edges) -> Solid
    fails TooLarge | NotTriangles {
  claim if succeeds { result.mesh.counts() == predict(recipe) }
  claim if succeeds { goals.has_no_folds(result.mesh) }
  claim succeeds == (predict(recipe) succeeds and predict(recipe).edges <= max_edges)
  claim if fails TooLarge(_) { counting.edges_of(recipe.seed, recipe.steps) > max_edges }
  claim if fails NotTriangles(_) { predict(recipe) fails NotTriangles(_) }
  claim if fails NotTriangles(refusal) { recipe.steps.get(refusal.step) is some(:subdivide(_)) }
  claim if succeeds {
    counting.are_stages(result.lineage.stages, recipe.seed, recipe.steps)
  }

  grown = growing.grow(recipe, max_edges)
  Solid { mesh: grown.mesh, lineage: grown.lineage, flat_corners: none }
}

// Traces a face back to the seed. Item i is the corner, edge or face that it grew from in the solid
// that the recipe's first i steps build. So the first is in the seed, and the last is the
// face.
pub fn Solid.ancestry(self, face: Size) -> List<Element> {
  require face < @mesh.faces.size
  claim never panics
  claim result.size == @lineage.stages.size and result.last() == :face(face)
  claim every stage, ancestor in result { draft.is_element_of(ancestor, @lineage.stages[stage]) }

  @lineage.trace(:face(face))
}

// Each ancestor is an element that the solid at that stage really has, if you build that too.
pub proof fn ancestors_exist(
  recipe: Recipe,
  start: Recipe,
  limit: Size,
  solid: Solid,
  earlier: Solid,
  face: Size,
) {
  require start.seed == recipe.seed, start.steps.is_prefix_of(recipe.steps)
  require build(recipe, limit) returns built and identical(built, solid)
  require build(start, limit) returns built and identical(built, earlier)
  require face < solid.mesh.faces.size
  claim solid.ancestry(face).size == recipe.steps.size + 1
  claim draft.is_element_of(solid.ancestry(face)[start.steps.size], earlier.mesh.counts())

  counting.stages_agree(
    solid.lineage.stages, earlier.lineage.stages, recipe, start, start.steps.size,
  )
}

// Returns the solid with its corners moved to meet the goal, or fails if they're still further from
// it than the tolerance, which is a fraction of the radius. Its connections and ancestry don't
// change. Only its first flattening has to search for the shape.
pub fn Solid.relax(take self, goal: Goal, tolerance: Tolerance = 1e-9) -> Solid fails NotRelaxed {
  claim if succeeds { goals.meets(result.mesh, goal, tolerance) }
  claim if succeeds {
    result.mesh.edges == old @mesh.edges
      and result.mesh.faces == old @mesh.faces
      and result.mesh.corners.size == old @mesh.corners.size
      and identical(result.lineage, old @lineage)
  }

  Solid { mesh, lineage, flat_corners } = take self
  match goal {
    :sphere => Solid { mesh: relaxing.to_sphere(mesh, tolerance), lineage, flat_corners }
    :flat_faces => {
      corners = flat_corners else canonical_corners(mesh)
      Solid {
        mesh: relaxing.to_flat_faces(mesh, corners, tolerance),
        lineage,
        flat_corners: corners,
      }
    }
  }
}

// A caller who names no tolerance gets the one that README.md gives.
pub proof fn relaxes_to_a_billionth_by_default(solid: Solid, goal: Goal) {
  claim if solid.relax(goal) returns relaxed { goals.meets(relaxed.mesh, goal, 1e-9) }
}

// Flattening a flattened solid has nothing to do.
pub proof fn flattening_again_moves_nothing(solid: Solid, first: Tolerance, second: Tolerance) {
  claim if solid.relax(:flat_faces, first) returns once
      and once.relax(:flat_faces, second) returns twice {
    identical(twice.mesh, once.mesh)
  }
}

// Nor does a visit to the sphere lose the flat shape.
pub proof fn flattening_a_ball_brings_back_the_flat_shape(solid: Solid, tolerance: Tolerance) {
  claim if solid.relax(:flat_faces, tolerance) returns once
      and once.relax(:sphere, tolerance) returns ball
      and ball.relax(:flat_faces, tolerance) returns twice {
    identical(twice.mesh.corners, once.mesh.corners)
  }
}

// Returns how far the solid is from a goal, as `relax` measures it.
pub fn Solid.deviation(self, goal: Goal) -> F64 {
  claim every tolerance: Tolerance {
    if result <= tolerance { goals.meets(@mesh, goal, tolerance) }
  }

  relaxing.deviation(@mesh, goal)
}

// Returns the length of each edge, if the unit sphere is scaled to this radius.
pub fn Solid.edge_lengths(self, radius: Radius = 1.0) -> List<Length> {
  claim result.size == @mesh.edges.size
  claim every at, edge in @mesh.edges {
    result[at] == (@mesh.corners[edge.to] - @mesh.corners[edge.from]).length() * radius
  }

  @mesh.edges.map(edge => Length(@mesh.length(edge) * radius))
}

// Lists the struts to cut, shortest first. Those in one part differ by no more than the tolerance,
// which is in the same units as the radius.
pub fn Solid.parts(self, radius: Radius = 1.0, tolerance: Tolerance = 1e-6) -> List<Part> {
  claim every edge in 0..@mesh.edges.size { parts.times_listed(result, edge) == 1 }
  claim every part in result { parts.is_sound(part, @edge_lengths(radius), tolerance) }
  claim every part in result { parts.is_tight(part, @edge_lengths(radius)) }
  claim parts.are_apart(result, @edge_lengths(radius), tolerance, radius)

  parts.list(@edge_lengths(radius), tolerance, radius)
}

// Counts the rows of faces, from the one on top to the one at the bottom.
pub fn Solid.row_count(self) -> Size { find_rows(@mesh).size }

// Cuts a dome from this many rows, counted from the top.
pub fn Solid.dome(self, rows: Int) -> Dome fails RowsOutOfRange | BrokenRim {
  claim if succeeds { cutting.is_cut_from(result, @mesh) }
  claim (fails RowsOutOfRange(_)) == (rows <= 0 or rows >= @row_count())
  claim if fails RowsOutOfRange(refusal) { refusal.row_count == @row_count() }

  cutting.cut(@mesh, rows)
}
