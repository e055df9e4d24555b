import vectors { vec3 }
import ./checks { is_near }
import ./folds
import ./mesh { Mesh }
import ./samples { ball, domes_of, each_solid, flat, rough }

// Works out where the solid's corners would go by angles, which the package doesn't use. A corner
// that can't get there isn't finite.
fn plainly_leveled(take mesh: Mesh, dome: Dome) -> Mesh {
  rim = dome.rim.map(hub => dome.hubs[hub].corner)
  floor = rim.sum(corner => mesh.corners[corner].z) / F64(rim.size)
  var corners = copy mesh.corners
  for corner in rim {
    place = corners[corner]
    bearing = place.y.atan2(place.x)
    out = place.length() * (floor / place.length()).asin().cos()
    corners[corner] = vec3(out * bearing.cos(), out * bearing.sin(), floor)
  }

  mesh.move_corners(corners)
  mesh
}

test "leveling moves just the rim, or is refused for the first reason that applies" {
  solid = each_solid()
  for dome in domes_of(solid) {
    mesh = plainly_leveled(solid.mesh, dome)
    places = dome.hubs.map(hub => mesh.corners[hub.corner])
    floor = places[dome.rim[0]].z
    stuck = dome.rim.first_where(hub => not places[hub].is_finite())
    low = List
      .filled_by(places.size, hub => dome.rim.has(hub) or places[hub].z > floor + 1e-9)
      .find(false)
    folded = dome.panels.find_where(panel => folds.is_folded(mesh, mesh.faces[panel.face]))
    is_crossed = has_crossed_rim(mesh, dome)
    leveled = level(dome) catch e {
      match e {
        :hub_out_of_reach(hub) => expect stuck == hub
        :hub_too_low(hub) => expect stuck is none and low == hub
        :panel_folds(panel) => {
          expect stuck is none and low is none
          expect if folded is none { is_crossed } else { folded == panel }
        }
      }

      continue
    }

    expect stuck is none and low is none and folded is none and not is_crossed
    expect leveled.struts == dome.struts and leveled.panels == dome.panels
    expect leveled.rim == dome.rim and leveled.out_of_level() == 0.0
    for index, hub in leveled.hubs {
      expect hub == Hub { ..dome.hubs[index], place: hub.place }
      expect is_near((hub.place - places[index]).length(), 0.0)
      expect dome.rim.has(index) or hub.place == dome.hubs[index].place
    }

    expect level(leveled).hubs == leveled.hubs
  }
}

test "a rim hub that's nearer to the center than the floor is can't get there" {
  expect level(rough("tkT").dome(1)) fails :hub_out_of_reach(_)
}

test "a hub that would be below the floor is refused" {
  expect level(ball("ecT").dome(3)) fails :hub_too_low(_)
}

test "a hub that would be exactly on the floor is refused, whichever way it's rounded" {
  dome =
    each(rough("u3kT").dome(4), rough("u3aT").dome(1), rough("uuT").dome(5), ball("geA4").dome(4))
  expect level(dome) fails :hub_too_low(_)
}

test "two rim hubs that would land in one place are refused, whichever way they're rounded" {
  dome = each(ball("wbO").dome(4), ball("ctT").dome(4), rough("ctY5").dome(4), rough("ctC").dome(3))
  expect level(dome) fails :panel_folds(_)
}

expect moved_to(vec3(0.0, 4.0, 3.0), -4.0) == vec3(0.0, 3.0, -4.0)
expect moved_to(vec3(0.0, 4.0, 3.0), 5.0) is none
expect moved_to(vec3(0.0, 0.0, 3.0), 1.0) is none

expect "{NotLeveled.hub_out_of_reach(3)}" == "rim hub 3 is too near the center to reach the floor"
expect "{NotLeveled.hub_too_low(4)}" == "hub 4 wouldn't be above the floor"
expect "{NotLeveled.panel_folds(5)}" == "panel 5 would fold over"

// Compares every two rim struts, by solving for where their lines meet.
fn has_crossed_rim(mesh: Mesh, dome: Dome) -> Bool {
  rim = dome.rim.map(hub => mesh.corners[dome.hubs[hub].corner].xy())
  for first, a in rim {
    for second, c in rim {
      (along, across) = (rim[(first + 1) % rim.size] - a, rim[(second + 1) % rim.size] - c)
      slant = along.cross(across)
      fractions = [(c - a).cross(across) / slant, (c - a).cross(along) / slant]
      if slant.abs() > 1e-9 and fractions.all(it => 1e-9 < it < 1.0 - 1e-9) { return true }
    }
  }

  false
}

test "panels that would lie over each other are refused, though each one faces outward" {
  (solid, rows) = each((ball("ptT"), 4), (ball("ptC"), 4), (ball("rptC"), 4), (flat("ppT"), 5))
  dome = solid.dome(rows)
  mesh = plainly_leveled(solid.mesh, dome)
  expect has_crossed_rim(mesh, dome)
  expect not dome.panels.any(panel => folds.is_folded(mesh, mesh.faces[panel.face]))
  expect level(dome) fails :panel_folds(_)
}

test "a rim may double back, so long as it doesn't cross itself" {
  dome = level(each(rough("tuT").dome(4), flat("pwT").dome(5)))
  rim = dome.rim.map(hub => dome.hubs[hub].place.xy())
  expect List.filled_by(rim.size - 1, at => rim[at].cross(rim[at + 1])).any(turn => turn < 0.0)
}

test "a single crossing is found at any bearing" {
  var dome = ball("Y12").dome(1)
  at = each(0..12)
  (hub, next) = (dome.rim[at], dome.rim[(at + 1) % 12])
  (place, next_place) = (dome.hubs[hub].place, dome.hubs[next].place)
  expect panel_with_crossed_rim(dome) is none
  dome.move_hub(hub, next_place)
  dome.move_hub(next, place)
  expect panel_with_crossed_rim(dome) is not none
}
