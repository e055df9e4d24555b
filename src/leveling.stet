// Moves a dome's rim onto a floor, and then checks that what stands on it is still a dome.

import math { tau }
import vectors { Vec2, Vec3 }
import ./domes { Dome, Hub, Panel, Strut }
import ./mesh { Point }

// Each case has the number of one of the dome's hubs or panels.
pub type NotLeveled = hub_out_of_reach(Size) | hub_too_low(Size) | panel_folds(Size)

NotLeveled is Shown {
  fn text(self) -> Text {
    match self {
      :hub_out_of_reach(hub) => "rim hub {hub} is too near the center to reach the floor"
      :hub_too_low(hub) => "hub {hub} wouldn't be above the floor"
      :panel_folds(panel) => "panel {panel} would fold over"
    }
  }
}

// Symmetry can put a hub exactly on the floor, or two rim hubs in one place. So that rounding
// doesn't decide those cases, a gap this small counts as none. It's a fraction of the radius.
const rounding = 1e-12

internal fn level(take dome: Dome) -> Dome {
  floor = mean(dome.rim_heights())
  var is_on_rim = List.filled(dome.hubs.size, false)
  for hub in dome.rim { is_on_rim[hub] = true }

  for hub in dome.rim.sorted() {
    place = moved_to(dome.hubs[hub].place, floor) else fail NotLeveled.hub_out_of_reach(hub)
    dome.move_hub(hub, place)
  }

  for index, hub in dome.hubs {
    if not (is_on_rim[index] or hub.place.z > floor + rounding) {
      fail NotLeveled.hub_too_low(index)
    }
  }

  for index, panel in dome.panels {
    if is_folded(dome.hubs, panel) { fail NotLeveled.panel_folds(index) }
  }

  if panel_with_crossed_rim(dome) is some(panel) { fail NotLeveled.panel_folds(panel) }
  dome
}

// Measuring from the first height keeps a level rim exactly where it is.
fn mean(heights: [F64]) -> F64 {
  var total = 0.0
  for height in heights { total += height - heights[0] }
  heights[0] + total / F64(heights.size)
}

// Returns the point at this height with the same bearing and the same distance from the center, or
// none if there isn't one. A point on the z axis has no bearing.
fn moved_to(place: Point, floor: F64) -> Point? {
  before = place.xy().length_squared()
  after = before + (place.z - floor) * (place.z + floor)
  if not (before > 0.0 and after > 0.0) { return none }
  Vec3.of(place.xy() * (after / before).sqrt(), floor)
}

// This is the rule for a solid's faces, but a side has to pass it by more than rounding.
fn is_folded(hubs: [Hub], panel: Panel) -> Bool {
  places = panel.hubs.map(hub => hubs[hub].place)
  var total = Point.zero()
  for place in places { total += place }

  middle = total / F64(places.size)
  for at, place in places {
    from = places[if at == 0 { places.size - 1 } else { at - 1 }] - middle
    to = place - middle
    doubt = rounding * (from.length() + to.length()) * middle.length()
    if not (from.cross(to).dot(middle) > doubt) { return true }
  }

  false
}

// A rim strut as it lies on the floor. It covers the bearings from `start` to `start + width`.
data Footprint { panel: Size, from: Vec2<F64>, to: Vec2<F64>, start: F64, width: F64 }

fn Footprint.new(hubs: [Hub], strut: Strut) -> Footprint {
  (from, to) = (hubs[strut.from].place.xy(), hubs[strut.to].place.xy())
  turn = from.cross(to).atan2(from.dot(to))
  first = if turn < 0.0 { to } else { from }
  Footprint { panel: strut.left, from, to, start: first.y.atan2(first.x), width: turn.abs() }
}

// Whether the other strut has an end on each side of this one's line.
fn Footprint.splits(self, other: Footprint) -> Bool {
  along = @to - @from
  along.cross(other.from - @from) * along.cross(other.to - @from) < 0.0
}

// A rim that doubles back can cross itself once it's level. One panel then lies over another,
// though each faces outward. Only struts that share a bearing can cross, so just those are
// compared.
fn panel_with_crossed_rim(dome: Dome) -> Size? {
  footprints = dome.struts
    .filter(strut => strut.is_on_rim())
    .map(strut => Footprint(dome.hubs, strut))
    .sorted_by(footprint => footprint.start)
  for at, footprint in footprints {
    for ahead in 1..footprints.size {
      other = footprints[(at + ahead) % footprints.size]
      if (other.start - footprint.start).floor_mod(tau) > footprint.width { break }
      if footprint.splits(other) and other.splits(footprint) { return footprint.panel }
    }
  }

  none
}
