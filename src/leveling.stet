// Moves a dome's rim onto a floor, and then checks that what stands on it is still a dome.

import math { tau }
import vectors { Vec2, Vec3 }
import ./domes { Dome }
import ./margins { tie_margin }
import ./mesh { Point }
import ./pieces { Hub, Panel, Strut }

// Each case has the number of one of the dome's hubs or panels.
pub type NotLeveled = hub_out_of_reach(Size) | hub_too_low(Size) | panel_folds(Size)

NotLeveled is Shown {
  fn text(self) -> Text {
    match self {
      :hub_out_of_reach(hub) => "rim hub {hub} is too near the center to reach the floor"
      :hub_too_low(hub) => "hub {hub} wouldn't be above the floor"
      :panel_folds(panel) => "panel {panel} would fold over"
    }
  }
}

// Every rim hub is at one height, every other hub is above it, and no panel is folded over.
internal spec fn stands_level(dome: Dome) -> Bool {
  floor = place_of(dome.hubs, dome.rim[0]).z
  (every index, hub in dome.hubs {
    if dome.rim.has(index) { hub.place.z == floor } else { hub.place.z > floor }
  }) and (every panel in dome.panels { faces_outward(dome.hubs, panel) })
}

// Seen from the center, every side goes counterclockwise around the mean of the panel's corners.
spec fn faces_outward(hubs: [Hub], panel: Panel) -> Bool {
  every at in 0..panel.hubs.size { goes_around(hubs, panel, at) }
}

// This is about the side that ends at position `at` of the panel's hubs.
spec fn goes_around(hubs: [Hub], panel: Panel, at: Int) -> Bool {
  size = panel.hubs.size
  middle = total_of(hubs, panel.hubs) / F64(size)
  from = place_of(hubs, panel.hubs[if at == 0 { size - 1 } else { at - 1 }]) - middle
  to = place_of(hubs, panel.hubs[at]) - middle
  from.cross(to).dot(middle) > 0.0
}

spec fn total_of(hubs: [Hub], listed: [Size]) -> Point {
  last = listed.last() else return Point.zero()
  total_of(hubs, listed[..listed.size - 1]) + place_of(hubs, last)
}

// A spec needs a value for every number, though a dome only names hubs that exist.
spec fn place_of(hubs: [Hub], hub: Size) -> Point { hubs.get(hub)?.place else Point.zero() }

// Nothing has changed but the places of the rim's hubs.
internal spec fn differs_only_at_rim(after: Dome, before: Dome) -> Bool {
  after.struts == before.struts
    and after.panels == before.panels
    and after.rim == before.rim
    and after.hubs.size == before.hubs.size
    and every index, hub in after.hubs {
      hub.corner == before.hubs[index].corner
        and hub.struts == before.hubs[index].struts
        and (before.rim.has(index) or identical(hub.place, before.hubs[index].place))
    }
}

internal fn level(take dome: Dome) -> Dome {
  claim if succeeds {
    stands_level(result) and differs_only_at_rim(result, old dome)
  }

  floor = mean(dome.rim_heights())
  var is_on_rim = List.filled(dome.hubs.size, false)
  rim = copy dome.rim
  for at, hub in rim {
    invariant every index, is_moved in is_on_rim { is_moved == rim[..at].has(index) }
    invariant every moved in rim[..at] {
      moved < dome.hubs.size and dome.hubs[moved].place.z == floor
    }

    place = moved_to(dome.hubs[hub].place, floor) else fail NotLeveled.hub_out_of_reach(hub)
    dome.move_hub(hub, place)
    is_on_rim[hub] = true
  }

  // Symmetry can put a hub exactly on the floor, so it has to clear it by more than rounding.
  for index, hub in dome.hubs {
    if not (is_on_rim[index] or hub.place.z > floor + tie_margin) {
      fail NotLeveled.hub_too_low(index)
    }
  }

  for index, panel in dome.panels {
    if is_folded(dome.hubs, panel) { fail NotLeveled.panel_folds(index) }
  }

  if panel_with_crossed_rim(dome) is some(panel) { fail NotLeveled.panel_folds(panel) }
  dome
}

// Measuring from the first height keeps a level rim exactly where it is.
fn mean(heights: [F64]) -> F64 {
  var total = 0.0
  for height in heights { total += height - heights[0] }
  heights[0] + total / F64(heights.size)
}

// Returns the point at this height with the same bearing and the same distance from the center, or
// none if there isn't one. A point on the z axis has no bearing.
fn moved_to(place: Point, floor: F64) -> Point? {
  claim if result is some(moved) { moved.z == floor }

  before = place.xy().length_squared()
  after = before + (place.z - floor) * (place.z + floor)
  if not (before > 0.0 and after > 0.0) { return none }
  Vec3.of(place.xy() * (after / before).sqrt(), floor)
}

// This is the rule for a solid's faces. But symmetry can land two rim hubs in one place, so a side
// has to pass it by more than rounding.
fn is_folded(hubs: [Hub], panel: Panel) -> Bool {
  claim result or faces_outward(hubs, panel)

  size = panel.hubs.size
  var total = Point.zero()
  for at, hub in panel.hubs {
    invariant identical(total, total_of(hubs, panel.hubs[..at]))

    total += hubs[hub].place
  }

  middle = total / F64(size)
  for at, hub in panel.hubs {
    invariant every done in 0..at { goes_around(hubs, panel, done) }

    from = hubs[panel.hubs[if at == 0 { size - 1 } else { at - 1 }]].place - middle
    to = hubs[hub].place - middle
    prove goes_around(hubs, panel, at) == (from.cross(to).dot(middle) > 0.0)
    doubt = tie_margin * (from.length() + to.length()) * middle.length()
    if not (from.cross(to).dot(middle) > doubt) { return true }
  }

  false
}

// A rim strut as it lies on the floor. It covers the bearings from `start` to `start + width`.
data Footprint { panel: Size, from: Vec2<F64>, to: Vec2<F64>, start: F64, width: F64 }

fn Footprint.new(hubs: [Hub], strut: Strut) -> Footprint {
  (from, to) = (hubs[strut.from].place.xy(), hubs[strut.to].place.xy())
  turn = from.cross(to).atan2(from.dot(to))
  first = if turn < 0.0 { to } else { from }
  Footprint { panel: strut.left, from, to, start: first.y.atan2(first.x), width: turn.abs() }
}

// Whether the other strut has an end on each side of this one's line.
fn Footprint.splits(self, other: Footprint) -> Bool {
  along = @to - @from
  along.cross(other.from - @from) * along.cross(other.to - @from) < 0.0
}

// A rim that doubles back can cross itself once it's level. One panel then lies over another,
// though each faces outward. Only struts that share a bearing can cross, so just those are
// compared.
fn panel_with_crossed_rim(dome: Dome) -> Size? {
  footprints = dome.struts
    .filter(strut => strut.is_on_rim())
    .map(strut => Footprint(dome.hubs, strut))
    .sorted_by(footprint => footprint.start)
  for at, footprint in footprints {
    for ahead in 1..footprints.size {
      other = footprints[(at + ahead) % footprints.size]
      if (other.start - footprint.start).floor_mod(tau) > footprint.width { break }
      if footprint.splits(other) and other.splits(footprint) { return footprint.panel }
    }
  }

  none
}
