// Remembers where each element of a solid came from, all the way back to its seed.

import ./draft { Element, Origins, is_element_of }
import ./mesh { Counts }

// A dual keeps every number, so it needs no table, and a reflection needs no entry at all.
internal type Change = swapped | drawn(Origins)

// For each step of a recipe, the changes that it was made of. `stages` has the counts of the seed,
// and then those after each step.
pub type Lineage { steps: List<List<Change>>, pub readonly stages: ProofOnly<List<Counts>> }
  claim @stages.size == @steps.size + 1
  claim every index, changes in @steps { leads(changes, @stages[index], @stages[index + 1]) }

// The counts of the solid as it is now.
pub spec fn Lineage.latest(self) -> Counts { @stages[@stages.size - 1] }

// Whether the changes can be followed back from any element of one solid to an element of the
// other.
spec fn leads(changes: [Change], before: Counts, after: Counts) -> Bool {
  every element: Element {
    if is_element_of(element, after) {
      followed_back(changes, element) is some(origin) and is_element_of(origin, before)
    }
  }
}

spec fn followed_back(changes: [Change], element: Element) -> Element? {
  last = changes.last() else return element
  followed_back(changes[..changes.size - 1], try last.origin_of(element))
}

spec fn Change.origin_of(self, element: Element) -> Element? {
  match (self, element) {
    (:swapped, :corner(index)) => :face(index)
    (:swapped, :edge(index)) => :edge(index)
    (:swapped, :face(index)) => :corner(index)
    (:drawn(origins), :corner(index)) => origins.corners.get(index)
    (:drawn(origins), :edge(index)) => origins.edges.get(index)
    (:drawn(origins), :face(index)) => origins.faces.get(index)
  }
}

internal spec fn Change.fits(self, before: Counts, after: Counts) -> Bool {
  match self {
    :swapped => after == Counts { ..before, corners: before.faces, faces: before.corners }
    :drawn(origins) => origins.cover(after) and origins.are_in(before)
  }
}

internal fn Lineage.new(seed: ProofOnly<Counts>) -> Lineage {
  Lineage { steps: [], stages: proof_only([seed]) }
}

internal fn Lineage.start_step(edit self) {
  claim @stages == old @stages + [(old self).latest()]

  @stages = proof_only(@stages + [@stages[@stages.size - 1]])
  @steps.push([])
}

internal fn Lineage.record(edit self, take change: Change, after: ProofOnly<Counts>) {
  proved require change.fits(@latest(), after)
  claim @stages == (old @stages).with_item_at(old @stages.size - 1, after)

  last = @steps.size - 1
  @steps[last].push(change)
  @stages = proof_only(@stages.with_item_at(last + 1, after))
}

// Returns the element of the seed that an element grew from, and then what that had become after
// each step. The last is the element itself.
pub fn Lineage.trace(self, element: Element) -> List<Element> {
  proved require is_element_of(element, @latest())
  claim never panics
  claim result.size == @stages.size and result.last() == element
  claim every stage, ancestor in result { is_element_of(ancestor, @stages[stage]) }

  var ancestors: List<Element> = [element], current = element
  for step, changes in reverse @steps {
    invariant is_element_of(current, @stages[step])
    invariant every back, ancestor in ancestors {
      is_element_of(ancestor, @stages[@steps.size - back])
    }

    for at, change in reverse changes {
      invariant followed_back(changes[..at], current) is some(origin)
        and is_element_of(origin, @stages[step])

      current = change.parent_of(current)
    }

    ancestors.push(current)
  }

  ancestors.reversed()
}

fn Change.parent_of(self, element: Element) -> Element {
  match self {
    :swapped => match element {
      :corner(index) => :face(index)
      :edge(index) => :edge(index)
      :face(index) => :corner(index)
    }
    :drawn(origins) => match element {
      :corner(index) => origins.corners[index]
      :edge(index) => origins.edges[index]
      :face(index) => origins.faces[index]
    }
  }
}
