// Some of a solid's corners, edges or faces, numbered again from 0 in the same order.

// `chosen` has the solid's number for each new one, and `numbers` goes the other way.
internal type Selection {
  internal readonly chosen: List<Size>,
  internal readonly numbers: List<Size?>,
}
  claim every number, item in @chosen { item < @numbers.size and @numbers[item] == number }
  claim every item, found in @numbers {
    if found is some(number) { number < @chosen.size and @chosen[number] == item }
  }

internal fn Selection.new(is_chosen: [Bool]) -> Selection {
  claim result.numbers.size == is_chosen.size
  claim every item, is_wanted in is_chosen { (result.numbers[item] is not none) == is_wanted }

  var chosen = List<Size>(), numbers = List<Size?>()
  for item, is_wanted in is_chosen {
    invariant numbers.size == item
    invariant every done, found in numbers { (found is not none) == is_chosen[done] }
    invariant every number, done in chosen { done < numbers.size and numbers[done] == number }
    invariant every done, found in numbers {
      if found is some(number) { number < chosen.size and chosen[number] == done }
    }

    numbers.push(if is_wanted { chosen.size } else { none })
    if is_wanted { chosen.push(item) }
  }

  Selection { chosen, numbers }
}

// Returns an item's new number, or none if it wasn't chosen.
internal fn Selection.find(self, item: Size) -> Size? { @numbers[item] }

internal fn Selection.number(self, item: Size) -> Size {
  @find(item) else panic("a panel's edges and corners are chosen with it")
}
