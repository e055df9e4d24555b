import vectors { vec3 }
import ./checks { is_near, looks_inward }
import ./samples { ball, domes_of, each_solid, leveled_if_possible }

test "a strut is as long as its edge, and each end's bend is its own hub's" {
  solid = each_solid()
  edge_lengths = solid.edge_lengths(radius: 3.0)
  for dome in domes_of(solid) {
    expect dome.strut_lengths(radius: 3.0) == dome.struts.map(strut => edge_lengths[strut.edge])
    for at, bends in dome.bends() {
      (from, to) = (dome.hubs[dome.struts[at].from].place, dome.hubs[dome.struts[at].to].place)
      along = (to - from).normalize_or_zero()
      expect is_near(bends.from.to_radians().sin(), -along.dot(from.normalize_or_zero()))
      expect is_near(bends.to.to_radians().sin(), along.dot(to.normalize_or_zero()))
    }
  }
}

test "an opening is more than 180° exactly when its corner turns inward" {
  for cut in domes_of(each_solid()) {
    for dome in [cut, leveled_if_possible(cut)] {
      (hubs, panels) = (dome.hub_figures(1.0), dome.panel_figures(1.0))
      for index, panel in dome.panels {
        for at, hub in panel.hubs {
          opening = panels[index].openings[(at + panel.hubs.size - 1) % panel.hubs.size]
          expect (opening > 180.0) == looks_inward(dome, panel, at)

          leaving = dome.hubs[hub].struts.find(panel.struts[at]) else panic("it ends at this hub")
          expect hubs[hub].openings[leaving] == opening
        }
      }
    }
  }
}

test "in a dent, the top isn't the highest hub, and struts rise from it" {
  var dome = ball("O").dome(1)
  top = dome.hubs.find_max_by(hub => hub.place.z) else panic("it has hubs")
  for edit hub in dome.hubs { hub.place.z = 1.5 }
  dome.hubs[top].place = vec3(0.0, 0.0, 0.5)
  expect dome.height() == 0.0 and dome.out_of_level() == 0.0
  for strut in dome.hubs[top].struts {
    bends = dome.bends()[strut]
    expect is_near(if dome.struts[strut].from == top { bends.from } else { bends.to }, -45.0)
  }
}

test "by default, a dome is measured at radius 1 with no hubs, and a part spans a millionth" {
  dome = ball("u40I").dome(60)
  uneven = ball("u3I").dome(5)
  expect dome.height() == dome.height(radius: 1.0)
  expect uneven.out_of_level() == uneven.out_of_level(radius: 1.0)
  expect dome.strut_lengths() == dome.strut_lengths(radius: 1.0)
  expect dome.parts() == dome.parts(radius: 1.0, tolerance: 1e-6)
  expect dome.strut_lengths() == dome.strut_lengths(hub_radius: 0.0)
  expect dome.parts() == dome.parts(hub_radius: 0.0)
  expect dome.parts() != dome.parts(radius: 1.0, tolerance: each(0.5e-6, 2e-6))
}
