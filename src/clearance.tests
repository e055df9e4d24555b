import vectors { vec3 }

fn hubs_at(places: [Point]) -> List<Hub> {
  places.map(place => Hub { corner: 0, place, struts: [] })
}

test "hubs that just touch meet, and so do those with a gap of up to 1e-12 of the radius" {
  radius = Radius(each(1e-100, 1.0, 700.0, 1e100))
  way = each(vec3(1.0, 0.0, 0.0), vec3(0.0, 0.0, 1.0), vec3(0.6, 0.8, 0.0)) * each(1.0, -1.0)
  (gap, is_refused) = each((-0.1, true), (0.0, true), (0.9e-12, true), (1.1e-12, false))
  first = vec3(0.3, -0.5, 0.7)
  hubs = hubs_at([first, first + way * (0.1 + gap)])
  if is_refused {
    expect check(hubs, radius, HubRadius(0.05 * radius)) fails HubsMeet { hub: 0, other: 1 }
  } else {
    check(hubs, radius, HubRadius(0.05 * radius))
  }
}

test "the lowest-numbered hubs are named, and not the nearest or the first along an axis" {
  way = vec3(each(1.0, -1.0), 0.0, 0.0)
  hubs = hubs_at([50.0, 20.0, 0.0, 0.1, 21.9, 19.9, 20.1].map(at => way * at))
  expect check(hubs, 1.0, 1.0) fails HubsMeet { hub: 1, other: 4 }
}
