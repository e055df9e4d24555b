// Lists whose last item is followed by their first, such as the struts around a panel.

// The same loop, read from another item.
internal fn starting_at<T: Copy>(items: [T], start: Size) -> List<T> {
  items[start..] + items[..start]
}

// Returns where to start so that the loop reads first in dictionary order. It takes linear time,
// since a pyramid's apex can have half a million struts.
internal fn least_start<T: Ordered + Equal>(items: [T]) -> Size {
  size = items.size

  // Every other start before `rival` has been ruled out, and these two agree for `same` items.
  var best = 0, rival = 1, same = 0
  while rival < size and same < size {
    (ours, theirs) = ((best + same) % size, (rival + same) % size)
    if items[ours] == items[theirs] {
      same += 1
      continue
    }

    // The loser is out, and so is each start within the items that they agreed on.
    if items[ours] < items[theirs] {
      rival += same + 1
    } else {
      best = max(best + same + 1, rival)
      rival = best + 1
    }

    same = 0
  }

  best
}
