import vectors { vec3 }
import /polyhedra
import ./checks { is_near }
import ./mesh { Mesh }
import ./rounding as folds
import ./samples { ball, domes_of, each_solid }

// Works out where the solid's corners would go by angles, which the package doesn't use. A corner
// that can't get there isn't finite.
fn plainly_leveled(take mesh: Mesh, dome: Dome) -> Mesh {
  rim = dome.rim.map(hub => dome.hubs[hub].corner)
  floor = rim.sum(corner => mesh.corners[corner].z) / F64(rim.size)
  var corners = copy mesh.corners
  for corner in rim {
    place = corners[corner]
    bearing = place.y.atan2(place.x)
    out = place.length() * (floor / place.length()).asin().cos()
    corners[corner] = vec3(out * bearing.cos(), out * bearing.sin(), floor)
  }

  mesh.move_corners(corners)
  mesh
}

test "leveling moves just the rim, or is refused for the first reason that applies" {
  solid = each_solid()
  for dome in domes_of(solid) {
    mesh = plainly_leveled(solid.mesh, dome)
    places = dome.hubs.map(hub => mesh.corners[hub.corner])
    floor = places[dome.rim[0]].z
    stuck = places.find_where(place => not place.is_finite())
    low = List
      .filled_by(places.size, hub => dome.rim.has(hub) or places[hub].z > floor + 1e-9)
      .find(false)
    folded = dome.panels.find_where(panel => folds.is_folded(mesh, mesh.faces[panel.face]))
    leveled = level(dome) catch e {
      match e {
        :hub_out_of_reach(hub) => expect stuck == hub
        :hub_too_low(hub) => expect stuck is none and low == hub
        :panel_folds(panel) => expect stuck is none and low is none and folded == panel
      }

      continue
    }

    expect stuck is none and low is none and folded is none
    expect leveled.struts == dome.struts and leveled.panels == dome.panels
    expect leveled.rim == dome.rim and leveled.out_of_level() == 0.0
    for index, hub in leveled.hubs {
      expect hub == Hub { ..dome.hubs[index], place: hub.place }
      expect is_near((hub.place - places[index]).length(), 0.0)
      expect dome.rim.has(index) or hub.place == dome.hubs[index].place
    }

    expect level(leveled).hubs == leveled.hubs
  }
}

fn rough_dome(text: Str, rows: Int) -> Dome { polyhedra.build(polyhedra.parse(text)).dome(rows) }

test "a rim hub that's nearer to the center than the floor is can't get there" {
  expect level(rough_dome("tkT", 1)) fails :hub_out_of_reach(_)
}

test "a hub that would be below the floor is refused" {
  expect level(ball("ecT").dome(3)) fails :hub_too_low(_)
}

test "a hub that would be exactly on the floor is refused, whichever way it's rounded" {
  dome =
    each(rough_dome("u3kT", 4), rough_dome("u3aT", 1), rough_dome("uuT", 5), ball("geA4").dome(4))
  expect level(dome) fails :hub_too_low(_)
}

test "two rim hubs that would land in one place are refused, whichever way they're rounded" {
  dome = each(ball("wbO").dome(4), ball("ctT").dome(4), rough_dome("ctY5", 4), rough_dome("ctC", 3))
  expect level(dome) fails :panel_folds(_)
}

expect moved_to(vec3(0.0, 4.0, 3.0), -4.0) == vec3(0.0, 3.0, -4.0)
expect moved_to(vec3(0.0, 4.0, 3.0), 5.0) is none
expect moved_to(vec3(0.0, 0.0, 3.0), 1.0) is none

expect "{NotLeveled.hub_out_of_reach(3)}" == "rim hub 3 is too near the center to reach the floor"
expect "{NotLeveled.hub_too_low(4)}" == "hub 4 wouldn't be above the floor"
expect "{NotLeveled.panel_folds(5)}" == "panel 5 would fold over"
