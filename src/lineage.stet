// Remembers where each part of a solid came from, all the way back to its seed.

import ./draft { Element, Origins }

// A dual keeps every number, so it needs no table, and a reflection needs no entry at all.
internal type Change = swapped | drawn(Origins)

// For each step of a recipe, the changes that it was made of.
pub type Lineage { steps: List<List<Change>> = [] }

internal fn Lineage.new() -> Lineage { Lineage {} }

internal fn Lineage.start_step(edit self) { @steps.push([]) }

internal fn Lineage.record(edit self, take change: Change) {
  last = @steps.size - 1
  @steps[last].push(change)
}

// Returns the part of the seed that an element grew from, and then what that had become after each
// step. The last is the element itself.
pub fn Lineage.trace(self, element: Element) -> List<Element> {
  var ancestors: List<Element> = [element], current = element
  for changes in reverse @steps {
    for change in reverse changes { current = change.parent_of(current) }
    ancestors.push(current)
  }

  ancestors.reversed()
}

fn Change.parent_of(self, element: Element) -> Element {
  match self {
    :swapped => match element {
      :corner(index) => :face(index)
      :edge(index) => :edge(index)
      :face(index) => :corner(index)
    }
    :drawn(origins) => match element {
      :corner(index) => origins.corners[index]
      :edge(index) => origins.edges[index]
      :face(index) => origins.faces[index]
    }
  }
}
