import ./src/checks {
  collapsed, edge_lengths, expect_closed, expect_outward, expect_single_cover, faces_by_sides,
  is_near, middle,
}
import ./src/samples { rough }
import ./src/summaries { cut_list }

const small_seeds: List<Seed> = [
  :tetrahedron,
  :cube,
  :octahedron,
  :dodecahedron,
  :icosahedron,
  :prism(3),
  :antiprism(7),
  :pyramid(5),
]

const all_steps: List<Step> = [
  :dual,
  :reflect,
  :kis,
  :truncate,
  :ambo,
  :chamfer,
  :gyro,
  :propeller,
  :whirl,
  :subdivide(1),
  :subdivide(3),
  :join,
  :needle,
  :zip,
  :expand,
  :ortho,
  :bevel,
  :meta,
  :snub,
]

// Returns false if the recipe is refused, as it should be, for subdividing more than triangles.
fn builds_as_predicted(recipe: Recipe) -> Bool {
  predicted = predict(recipe) catch NotTriangles(refusal) {
    before = build(Recipe { ..recipe, steps: recipe.steps[..refusal.step] })
    expect before.mesh.faces.any(face => face.corners.size > 3)
    expect build(recipe) fails NotTriangles { .. }
    return false
  }

  mesh = build(recipe).mesh
  expect mesh.counts() == predicted
  expect_closed(mesh)
  expect_outward(mesh)
  true
}

test "every step on every seed builds the solid that was predicted" {
  _ = builds_as_predicted(Recipe { seed: each(small_seeds), steps: [each(all_steps)] })
}

test "every pair of steps builds the solid that was predicted" {
  _ = builds_as_predicted(Recipe {
    seed: :pyramid(each(3, 4)),
    steps: [each(all_steps), each(all_steps)],
  })
}

test "any recipe builds as predicted, up to the step that makes it too large" (recipe: Recipe) {
  for count in 0..=recipe.steps.size {
    start = Recipe { ..recipe, steps: recipe.steps[..count] }
    fits = (predict(start).edges <= 1500) catch e { e is NotTriangles(_) }
    if not fits {
      expect build(start, max_edges: 1500) fails TooLarge { max_edges: 1500, .. }
      return
    }

    if not builds_as_predicted(start) { return }
  }
}

test "a recipe may have exactly max_edges edges" {
  football = Recipe { seed: :icosahedron, steps: [:truncate] }
  expect build(football, max_edges: 90).mesh.edges.size == 90
  expect build(football, max_edges: 89) fails TooLarge { edges: 90, max_edges: 89 }
}

test "a recipe that would fill the memory is refused at once" {
  expect build(Recipe { seed: :prism(1_000_000_000_000) }) fails TooLarge {
    edges: 3_000_000_000_000,
    max_edges: 1_000_000,
  }

  expect build(Recipe { seed: :cube, steps: List.filled(99, :gyro) }) fails TooLarge {
    edges: none,
    max_edges: 1_000_000,
  }
}

test "the default limit is a million edges" {
  expect build(parse("Y500001")) fails TooLarge { edges: 1_000_002, max_edges: 1_000_000 }
}

test "subdividing other faces is the refusal that's given, unless the counts give out first" {
  expect build(parse("uP1000000")) fails NotTriangles { step: 0 }
  expect build(parse("u{"g".repeat(99)}C")) fails TooLarge { edges: none, .. }
}

test "a long run of steps that add nothing leaves the shape as it was" {
  seed = Seed.tetrahedron
  runs: List<List<Step>> = [[:dual], [:reflect], [:dual, :reflect, :subdivide(1)]]
  steps = List.filled(70, each(runs)).flat_map(run => run)
  expect build(Recipe { seed, steps }).mesh == build(Recipe { seed }).mesh
}

test "thin faces don't fold over" {
  for recipe in [
    Recipe { seed: :octahedron, steps: [:whirl, :truncate, :dual] },
    Recipe { seed: :antiprism(7), steps: [:gyro, :truncate, :truncate, :dual] },
    Recipe { seed: :pyramid(40), steps: [:chamfer, :whirl, :truncate] },
  ] {
    expect builds_as_predicted(recipe)
  }
}

// Cutting corners again and again leaves slivers between large faces, and a dual folds them.
const deeply_folded: List<Text> = ["tdtttttY5", "tdttttwT"]

test "a deeply folded recipe is built with no overlaps" {
  expect_single_cover(build(parse(each(deeply_folded))).mesh)
}

test "a deeply folded recipe relaxes to a sphere" {
  expect_single_cover(build(parse(each(deeply_folded))).relax(:sphere).mesh)
}

fn faces_of(seed: Seed, step: Step) -> List<(Int, Int)> {
  faces_by_sides(build(Recipe { seed, steps: [step] }).mesh)
}

test "the combined steps give their well-known faces" {
  expect faces_of(:cube, :join) == [(4, 12)]
  expect faces_of(:cube, :needle) == [(3, 24)]
  expect faces_of(:cube, :zip) == [(4, 6), (6, 8)]
  expect faces_of(:dodecahedron, :expand) == [(3, 20), (4, 30), (5, 12)]
  expect faces_of(:dodecahedron, :ortho) == [(4, 60)]
  expect faces_of(:dodecahedron, :bevel) == [(4, 30), (6, 20), (10, 12)]
  expect faces_of(:dodecahedron, :meta) == [(3, 120)]
  expect faces_of(:dodecahedron, :snub) == [(3, 80), (5, 12)]
}

fn elements(mesh: Mesh) -> List<Element> {
  List.filled_by(mesh.corners.size, at => Element.corner(at))
    + List.filled_by(mesh.edges.size, at => Element.edge(at))
    + List.filled_by(mesh.faces.size, at => Element.face(at))
}

// The twisted parents tell a step from its mirror image, and some still owe a dual or a reflection.
test "a combined step builds exactly what the steps that it stands for do, as one stage" {
  (letter, spelling) = each(
    ("s", "dg"),
    ("j", "da"),
    ("n", "kd"),
    ("z", "dk"),
    ("e", "aa"),
    ("o", "daa"),
    ("b", "ta"),
    ("m", "dta"),
  )

  parent = each("C", "Y5", "gT", "rsT")
  combined = build(parse("{letter}{parent}"))
  spelled_out = build(parse("{spelling}{parent}"))
  expect combined.mesh == spelled_out.mesh

  shared_stages = parse(parent).steps.size + 1
  for element in elements(combined.mesh) {
    expect combined.lineage.trace(element)
      == spelled_out.lineage.trace(element)[..shared_stages] + [element]
  }
}

fn case_name(element: Element) -> Str {
  match element {
    :corner(_) => "corner"
    :edge(_) => "edge"
    :face(_) => "face"
  }
}

fn direction(mesh: Mesh, element: Element) -> Point {
  point = match element {
    :corner(index) => mesh.corners[index]
    :edge(index) => mesh.corners[mesh.edges[index].from] + mesh.corners[mesh.edges[index].to]
    :face(index) => middle(mesh, mesh.faces[index])
  }

  point / point.length()
}

test "on a regular seed, each ancestor is the nearest of the seed's corners, edges or faces" {
  seed = each(small_seeds[..5])
  step = each(all_steps)
  parent = build(Recipe { seed }).mesh
  child = build(Recipe { seed, steps: [step] }) catch NotTriangles(_) { return }
  for element in elements(child.mesh) {
    var place = direction(child.mesh, element)
    if step == :reflect { place.y = -place.y }
    ancestor = child.lineage.trace(element)[0]
    for rival in elements(parent).filter(other => case_name(other) == case_name(ancestor)) {
      expect place.dot(direction(parent, rival)) <= place.dot(direction(parent, ancestor)) + 1e-9
    }
  }
}

test "each ancestor is in the solid that the steps so far build, and has the same ancestry" {
  recipe = Recipe { seed: :pyramid(4), steps: [each(all_steps), :dual, each(all_steps)] }
  solid = build(recipe) catch NotTriangles(_) { return }
  for count in 0..=3 {
    earlier = build(Recipe { ..recipe, steps: recipe.steps[..count] })
    present = elements(earlier.mesh)
    for face in 0..solid.mesh.faces.size by 7 {
      ancestry = solid.ancestry(face)
      expect ancestry.size == 4 and ancestry[3] == :face(face) and present.has(ancestry[count])
      expect earlier.lineage.trace(ancestry[count]) == ancestry[..=count]
    }
  }
}

// Counts the faces that have each number of sides and each line of descent.
fn families(solid: Solid) -> List<Text> {
  var counts = Map<Text, Int>()
  for index, face in solid.mesh.faces {
    counts.increment("{face.corners.size} {solid.ancestry(index).map(case_name).join("-")}")
  }

  counts.map((family, count) => "{family} x{count}").sorted()
}

expect families(rough("C")) == ["4 face x6"]
expect families(rough("bC")) == ["4 edge-face x12", "6 corner-face x8", "8 face-face x6"]
expect families(rough("mC")) == ["3 face-face x48"]
expect families(rough("sC")) == ["3 corner-face x8", "3 edge-face x24", "4 face-face x6"]

expect families(rough("aaC"))
  == ["3 corner-face-face x8", "4 edge-corner-face x12", "4 face-face-face x6"]

expect families(rough("du3I"))
  == ["5 corner-corner-face x12", "6 edge-corner-face x60", "6 face-corner-face x20"]

expect families(rough("ctT"))
  == ["3 corner-face-face x4", "6 edge-edge-face x6", "6 face-edge-face x12", "6 face-face-face x4"]

// A propeller's blades are drawn on its faces.
expect families(rough("pC")) == ["4 face-face x30"]

// `d` turns a step's corners into faces, and `da` does that to its edges.
expect families(rough("dcC")) == ["3 corner-corner-face x8", "3 face-corner-face x24"]
expect families(rough("dagC")) == ["4 edge-edge-corner-face x36", "4 face-edge-corner-face x24"]
expect families(rough("dakC")) == ["4 edge-edge-corner-face x12", "4 face-edge-corner-face x24"]

test "a solid's deviation is from the goal that's asked about" {
  // A cube's edges are the root of 2/3 as far out as its corners.
  ratio = F64(2.0 / 3.0).sqrt()
  round = build(parse("C")).relax(:sphere)
  expect is_near(round.deviation(:sphere), 0.0)
  expect is_near(round.deviation(:flat_faces), 1.0 - ratio)

  flat = round.relax(:flat_faces)
  expect is_near(flat.deviation(:flat_faces), 0.0)
  expect is_near(flat.deviation(:sphere), 1.0 / ratio - 1.0)
}

test "a solid that can't be relaxed is refused, and the tolerance is a billionth by default" {
  cube = build(parse("C"))
  _ = Solid { ..cube, mesh: collapsed(cube.mesh) }.relax(each(Goal.all)) catch e {
    expect e == NotRelaxed { deviation: F64.infinity(), tolerance: 1e-9 }
    return
  }

  panic("it should have failed")
}

test "the tolerance only decides whether relaxing succeeds" {
  solid = each(rough("gY5"), rough("gY5").relax(:flat_faces))
  goal = each(Goal.all)
  relaxed = solid.relax(goal)
  reached = relaxed.deviation(goal)
  expect solid.relax(goal, tolerance: each(reached, 0.5)).mesh == relaxed.mesh
  expect solid.relax(goal, tolerance: reached * 0.99) fails NotRelaxed { .. }
}

test "a dome's parts are scaled to its radius, and merge as the tolerance grows" {
  dome = build(parse("u3I")).relax(:sphere)
  expect cut_list(dome.parts(radius: 1000.0)) == "60 of 348.6, 90 of 403.5, 120 of 412.4"
  expect cut_list(dome.parts(radius: 1000.0, tolerance: 10.0)) == "60 of 348.6, 210 of 408.0"
}

test "a rough solid isn't scaled" {
  (text, distance, before, after) = each(
    ("tI", "0.8685", "90 of 876.2", "90 of 1008.9"),
    ("dT", "0.3333", "6 of 1360.8", "6 of 4082.5"),
  )

  solid = build(parse(text))
  expect solid.mesh.corners.all(corner => corner.length().to_fixed(4) == distance)
  expect cut_list(solid.parts(2500.0, 0.5)) == before
  expect cut_list(solid.relax(:sphere).parts(2500.0, 0.5)) == after
}

test "flattening first evens out a ball" {
  solid = build(parse("cP100"))
  expect cut_list(solid.relax(:sphere).parts(1000.0, 0.01))
    == "200 of 1.3, 400 of 22.2, 400 of 28.7, 200 of 62.8"
  expect cut_list(solid.relax(:flat_faces).relax(:sphere).parts(1000.0, 0.01))
    == "400 of 20.9, 400 of 26.2, 200 of 47.0, 200 of 62.7"
}

test "a ten-sided die has a face for each corner of its seed, and two lengths of edge" {
  die = build(parse("dA5")).relax(:flat_faces)
  expect die.mesh.counts() == Counts { corners: 12, edges: 20, faces: 10 }
  expect families(die) == ["4 corner-face x10"]
  expect cut_list(die.parts(10.0, 0.01), places: 2) == "10 of 7.64, 10 of 20.00"
}

test "a globe's pentagons grew from the seed's corners, and its hexagons from edges and faces" {
  globe = build(parse("du8I")).relax(:sphere)
  expect globe.mesh.faces.size == 642
  expect families(globe)
    == ["5 corner-corner-face x12", "6 edge-corner-face x210", "6 face-corner-face x420"]
}

test "rounding doesn't split struts that symmetry makes equal" {
  expect build(parse("sD")).relax(:flat_faces).parts().size == 1
  expect build(parse("wwD")).relax(each(Goal.all)).parts().all(part => part.edges.size % 30 == 0)
}

test "a tolerance that falls exactly on a gap doesn't split identical struts" {
  cuts = build(parse("kP6")).relax(:flat_faces).parts(radius: 1000.0, tolerance: 250.0)
  expect cut_list(cuts) == "24 of 724.7, 18 of 1000.0, 12 of 1250.0"
    or cut_list(cuts) == "24 of 724.7, 30 of 1125.0"
}

test "each edge's length is the distance between its corners, times the radius" {
  solid = build(parse("gY5"))
  expect solid.edge_lengths() == edge_lengths(solid.mesh).map(length => Length(length))
  expect solid.edge_lengths(radius: 4.0) == solid.edge_lengths().map(length => Length(length * 4.0))
}

test "by default, struts are measured at radius 1, and a part spans a millionth" {
  // This dome has so many lengths that a somewhat different tolerance would group them otherwise.
  solid = build(parse("u40I")).relax(:sphere)
  expect solid.parts() == solid.parts(radius: 1.0, tolerance: 1e-6)
  expect solid.parts() != solid.parts(radius: 1.0, tolerance: each(0.5e-6, 2e-6))
}

// A ball's struts depend on just where each step draws its corners. These lengths were worked out
// apart from the package, on one face of a dodecahedron.
test "each step gives a ball the struts that its proportions call for" {
  (text, struts) = each(
    ("kD", "60 of 6408.5, 30 of 7136.4"),
    ("tD", "30 of 2526.0, 60 of 4087.2"),
    ("aD", "60 of 6180.3"),
    ("cD", "60 of 3298.3, 60 of 3709.3"),
    ("gD", "60 of 2867.5, 30 of 3120.3, 60 of 4413.5"),
    ("pD", "60 of 2867.5, 30 of 3120.3, 60 of 5060.5"),
    ("wD", "60 of 2254.8, 60 of 2554.6, 60 of 2867.5, 30 of 3120.3"),
  )

  expect cut_list(build(parse(text)).relax(:sphere).parts(radius: 10_000.0)) == struts
}

test "a radius is positive, and a tolerance is finite and not negative" {
  expect Radius.of(each(0.0, -1.0, F64.infinity(), 0.0 / 0.0)) is none
  expect Tolerance.of(each(-1e-9, F64.infinity(), 0.0 / 0.0)) is none
}

test "the smallest and largest radii still give every strut a length" {
  radius = Radius(each(1e-100, 1e100))
  expect build(parse("Y50")).relax(:flat_faces).edge_lengths(radius).all(length => length > 0.0)
}

fn refusal_of(text: Str) -> Text {
  _ = build(parse(text)) catch e { return "{e}" }
  panic("it should have been refused")
}

test refusal_of {
  "tk5D"         => "at position 2 of the recipe: only u, P, A and Y take a number"
  "u200I"        => "the solid would have 1,200,000 edges, and max_edges is 1,000,000"
  "u9999999999I" => "the solid would have too many edges to count"
}

test "a refusal to subdivide says where the k goes" {
  (text, step) = each(("u3C", 1), ("ku3C", 1), ("udI", 2))
  expect refusal_of(text)
    == "step {step} subdivides triangles, but the solid has other faces, so put k to the right of that u and its number, as in u3kC"
}

// This reads the step and the side from the refusal's words, as a builder would.
test "doing what a refusal says gets any recipe past that step" (picks: [u8; 5], seed: u8) {
  choices: List<Text> = ["u", "u3", "u12", "d", "k", "t", "a", "g", "n", "r"]
  var terms: List<Text> = picks.map(pick => choices[pick % choices.size])
  terms.push(["C", "I", "P5"][seed % 3])
  for _ in 0..=terms.count(term => term.starts_with("u")) {
    _ = predict(parse(terms.join(""))) catch NotTriangles(refusal) {
      words = "{refusal}"
      step = words.words().get(1)?.to_int() else panic("it names a step")
      side = if words.contains("put k to the right") { 1 } else { 0 }
      terms.insert(terms.size - 1 - step + side, "k")
      continue
    }

    return
  }

  panic("{terms.join("")} is still refused")
}

expect build(parse("u3kC")).mesh.counts() == Counts { corners: 110, edges: 324, faces: 216 }

expect "{NotRelaxed { deviation: 0.5, tolerance: 0.25 }}"
  == "the shape is 0.5 from its goal, and the tolerance is 0.25"

expect "{NotRelaxed { deviation: F64.infinity(), tolerance: 0.25 }}"
  == "the shape couldn't be relaxed without folding a face"

fn row_count_of(text: Str) -> Size { build(parse(text)).row_count() }

test row_count_of {
  "u3I" => 9
  "u2I" => 6
  "tI"  => 6
  "oC"  => 4
  "C"   => 3
  "cO"  => 3
  "Y50" => 2
}
