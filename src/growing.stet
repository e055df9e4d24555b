// Follows a recipe, from its seed to the finished mesh.

import ./counting {
  NotTriangles, TooLarge, can_apply, counts_after, edges_of, predict, seed_counts, stages,
}
import ./draft { Child }
import ./flips
import ./folds { is_folded, open_folds }
import ./goals { has_no_folds }
import ./lineage { Lineage }
import ./mesh { Counts, Mesh }
import ./recipes { Recipe, Seed, Step }
import ./seeds
import ./straight_steps
import ./subdivide { subdivide }
import ./twists

pub data Grown { mesh: Mesh, lineage: Lineage }

pub fn grow(recipe: Recipe, max_edges: Size) -> Grown {
  claim if succeeds {
    result.mesh.counts() == predict(recipe) and result.mesh.edges.size <= max_edges
  }

  claim if succeeds { has_no_folds(result.mesh) }
  claim if succeeds { result.lineage.stages == stages(recipe) }
  claim if fails TooLarge(_) { edges_of(recipe.seed, recipe.steps) > max_edges }
  claim if fails NotTriangles(_) { predict(recipe) fails NotTriangles(_) }
  claim if fails NotTriangles(refusal) { recipe.steps.get(refusal.step) is some(:subdivide(_)) }
  claim if fails { plant never called and Sprout.apply never called }

  expected = stages(recipe) catch TooLarge(_) { fail TooLarge { edges: none, max_edges } }
  edges = expected[recipe.steps.size].edges
  if edges > max_edges { fail TooLarge { edges, max_edges } }

  seed = plant(recipe.seed)
  var sprout = Sprout { lineage: Lineage(proof_only(seed.counts())), mesh: seed }
  for index, step in recipe.steps {
    invariant sprout.counts() == expected[index] and sprout.lineage.stages == expected[..=index]

    sprout.lineage.start_step()
    sprout.apply(step)
  }

  sprout.flip()
  if sprout.mesh.faces.any(face => is_folded(sprout.mesh, face)) {
    panic("a fold couldn't be opened")
  }

  Grown { mesh: sprout.mesh, lineage: sprout.lineage }
}

fn plant(seed: Seed) -> Mesh {
  claim result.counts() == seed_counts(seed)

  var mesh = match seed {
    :tetrahedron => seeds.pyramid(3)
    :cube => seeds.prism(4)
    :octahedron => flips.dual(seeds.prism(4))
    :dodecahedron => flips.dual(seeds.icosahedron())
    :icosahedron => seeds.icosahedron()
    :prism(n) => seeds.prism(n)
    :antiprism(n) => seeds.antiprism(n)
    :pyramid(n) => seeds.pyramid(n)
  }

  mesh.push_to_sphere()
  mesh
}

// A solid that's partway through its recipe. Duals and reflections wait until the mesh is needed,
// so that pairs of them cancel. Each dual blurs the shape, and a long run of them would cave it in.
type Sprout { mesh: Mesh, lineage: Lineage, owes_dual: Bool = false, owes_reflection: Bool = false }

spec fn Sprout.counts(self) -> Counts {
  counts = @mesh.counts()
  if @owes_dual {
    Counts { ..counts, corners: counts.faces, faces: counts.corners }
  } else {
    counts
  }
}

// Whether the lineage ends at this solid.
spec fn Sprout.is_recorded(self) -> Bool { @lineage.latest() == @counts() }

// Whether the lineage has kept up with the solid, and still has the stages before this step.
spec fn Sprout.continues(self, before: Sprout) -> Bool {
  earlier = before.lineage.stages
  @lineage.stages == earlier.with_item_at(earlier.size - 1, @counts())
}

fn Sprout.apply(edit self, step: Step) {
  proved require can_apply(step, @counts()) and @is_recorded()
  claim @counts() == counts_after(step, (old self).counts()) and @continues(old self)

  match step {
    :dual => @dual()
    :reflect => @owes_reflection = not @owes_reflection
    :subdivide(1) => {}
    :kis | :truncate | :ambo | :chamfer | :gyro | :propeller | :whirl | :subdivide(_) =>
      @refine(step)
    :join => {
      @refine(:ambo)
      @dual()
    }
    :needle => {
      @dual()
      @refine(:kis)
    }
    :zip => {
      @refine(:kis)
      @dual()
    }
    :expand => {
      @refine(:ambo)
      @refine(:ambo)
    }
    :ortho => {
      @refine(:ambo)
      @refine(:ambo)
      @dual()
    }
    :bevel => {
      @refine(:ambo)
      @refine(:truncate)
    }
    :meta => {
      @refine(:ambo)
      @refine(:truncate)
      @dual()
    }
    :snub => {
      @refine(:gyro)
      @dual()
    }
  }
}

// The two steps that README.md says a combined step is made of, in the order that they're applied.
spec fn spelling(step: Step) -> (Step, Step)? {
  match step {
    :snub => (:gyro, :dual)
    :join => (:ambo, :dual)
    :needle => (:dual, :kis)
    :zip => (:kis, :dual)
    :expand => (:ambo, :ambo)
    :ortho => (:expand, :dual)
    :bevel => (:ambo, :truncate)
    :meta => (:bevel, :dual)
    else => none
  }
}

// A combined step does exactly what its two steps do, both to the shape and to its ancestry.
pub proof fn combined_steps_are_as_spelled(sprout: Sprout, step: Step, first: Step, second: Step) {
  require spelling(step) == (first, second), sprout.is_recorded()
  claim if sprout.after(step) returns at_once
      and sprout.after(first) returns halfway
      and halfway.after(second) returns in_turn {
    identical(at_once, in_turn)
  }
}

// This is `apply` in a form that a claim can call.
fn Sprout.after(self, step: Step) -> Sprout {
  proved require can_apply(step, @counts()) and @is_recorded()

  var next = copy self
  next.apply(step)
  next
}

fn Sprout.dual(edit self) {
  proved require @is_recorded()

  @owes_dual = not @owes_dual
  @lineage.record(:swapped, proof_only(@counts()))
}

// Starting each step from a round solid keeps a long recipe from shrinking.
fn Sprout.refine(edit self, step: Step) {
  proved require can_apply(step, @counts()) and @is_recorded()
  claim @counts() == counts_after(step, (old self).counts()) and @continues(old self)

  @flip()
  @mesh.push_to_sphere()
  Child { mesh, origins } = take draw(step, @mesh)
  @lineage.record(:drawn(origins), proof_only(mesh.counts()))
  @mesh = mesh
  open_folds(edit @mesh)
}

fn draw(step: Step, parent: Mesh) -> Child {
  proved require can_apply(step, parent.counts())
  claim result.mesh.counts() == counts_after(step, parent.counts())
  claim result.descends_from(parent)

  match step {
    :kis => straight_steps.kis(parent)
    :truncate => straight_steps.truncate(parent)
    :ambo => straight_steps.ambo(parent)
    :chamfer => straight_steps.chamfer(parent)
    :gyro => twists.gyro(parent)
    :propeller => twists.propeller(parent)
    :whirl => twists.whirl(parent)
    :subdivide(n) => subdivide(parent, n)
    else => panic("the other steps are made of these and duals")
  }
}

fn Sprout.flip(edit self) {
  claim @mesh.counts() == (old self).counts() and not @owes_dual

  if replace(edit @owes_dual, false) {
    @mesh.push_to_sphere()
    @mesh = flips.dual(@mesh)
    open_folds(edit @mesh)
  }

  if replace(edit @owes_reflection, false) { @mesh = flips.reflect(@mesh) }
}
