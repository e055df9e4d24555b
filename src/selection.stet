// Some of a solid's corners, edges or faces, numbered again from 0 in the same order.

// `chosen` has the solid's number for each new one, and `numbers` goes the other way.
internal type Selection { internal readonly chosen: List<Size>, numbers: List<Size?> }

internal fn Selection.new(is_chosen: [Bool]) -> Selection {
  var chosen = List<Size>(), numbers = List<Size?>()
  for item, is_wanted in is_chosen {
    numbers.push(if is_wanted { chosen.size } else { none })
    if is_wanted { chosen.push(item) }
  }

  Selection { chosen, numbers }
}

// Returns an item's new number, or none if it wasn't chosen.
internal fn Selection.find(self, item: Size) -> Size? { @numbers[item] }

internal fn Selection.number(self, item: Size) -> Size {
  @find(item) else panic("a panel's edges and corners are chosen with it")
}
