import /polyhedra { Solid }
import ./checks { is_near }
import ./clearance { HubsMeet }
import ./domes { Dome }
import ./mesh { Point }
import ./samples { ball, domes_of, each_solid, leveled_if_possible }

// The share of the way to the next hub at which a strut leaves this hub's pipe. It uses no angles.
fn share_in_pipe(hub: Point, next: Point, hub_radius: F64) -> F64 {
  axis = hub.normalize_or_zero()
  hub_radius / (next - axis * next.dot(axis)).length()
}

fn modeled_lengths(dome: Dome, radius: F64, hub_radius: F64) -> List<F64> {
  dome.struts.map(strut => {
    (from, to) = (dome.hubs[strut.from].place * radius, dome.hubs[strut.to].place * radius)
    share = 1.0 - share_in_pipe(from, to, hub_radius) - share_in_pipe(to, from, hub_radius)
    (to - from).length() * share
  })
}

// This tries every two hubs.
fn modeled_meeting(dome: Dome, radius: F64, hub_radius: F64) -> HubsMeet? {
  for hub in 0..dome.hubs.size {
    for other in hub + 1..dome.hubs.size {
      apart = (dome.hubs[hub].place * radius - dome.hubs[other].place * radius).length()
      if apart <= 2.0 * hub_radius { return HubsMeet { hub, other } }
    }
  }

  none
}

// Leveling a dome of oeI can bring hubs together that no strut joins.
fn each_solid_or_crowded() -> Solid {
  if each(true, false) { ball("oeI") } else { each_solid() }
}

test "a strut runs from one pipe's wall to the other's, as in the model" {
  hub_radius = HubRadius(each(40.0, 333.0))
  for cut in domes_of(each_solid_or_crowded()) {
    for dome in [cut, leveled_if_possible(cut)] {
      modeled = modeled_lengths(dome, 2500.0, hub_radius)
      gone = modeled.find_where(length => length <= 0.0)
      meeting = modeled_meeting(dome, 2500.0, hub_radius)
      lengths = dome.strut_lengths(2500.0, hub_radius) catch e {
        match e {
          NothingLeft(refusal) => expect gone == refusal.strut
          HubsMeet(refusal) => expect gone is none and meeting == refusal
        }

        continue
      }

      expect meeting is none and lengths.size == modeled.size
      for at, length in lengths { expect length > 0.0 and is_near(length, modeled[at]) }
    }
  }
}

test "a strut that runs straight along a pipe never leaves it" {
  bends = [Bends { from: 0.0, to: 0.0 }, Bends { from: each(90.0, -90.0), to: 0.0 }]
  expect shorten([1.0, 1.0], bends, 1.0, 1e-6) fails NothingLeft { strut: 1 }
}

test "with a hub radius of zero, even a strut that rounds to nothing isn't refused" {
  dome = ball("u3I").dome(5)
  expect dome.strut_lengths(5e-324, hub_radius: each(0.0, -0.0)) == List.filled(165, Length(0.0))
}

fn spread_of(part: Part, lengths: [F64]) -> F64 {
  own = part.edges.map(strut => lengths[strut]).sorted_by(length => length)
  own[own.size - 1] - own[0]
}

test "the parts keep their struts and their order, and have the model's lengths" {
  (tolerance, hub_radius) = each((0.5, 40.0), (123.4, 333.0))
  for cut in domes_of(each_solid_or_crowded()) {
    dome = leveled_if_possible(cut)
    centered = dome.parts(2500.0, tolerance)
    modeled = modeled_lengths(dome, 2500.0, hub_radius)
    gone = modeled.find_where(length => length <= 0.0)
    meeting = modeled_meeting(dome, 2500.0, hub_radius)
    too_wide = centered.find_where(part => spread_of(part, modeled) > tolerance)
    cuts = dome.parts(2500.0, tolerance, hub_radius) catch e {
      match e {
        NothingLeft(refusal) => expect gone == refusal.strut
        HubsMeet(refusal) => expect gone is none and meeting == refusal
        PartTooWide(refusal) => expect gone is none and meeting is none and too_wide == refusal.part
      }

      continue
    }

    expect gone is none and meeting is none and too_wide is none
    expect cuts.map(part => part.edges) == centered.map(part => part.edges)
    for part in cuts {
      own = part.edges.map(strut => modeled[strut]).sorted_by(length => length)
      expect is_near(part.shortest, own[0]) and is_near(part.longest, own[own.size - 1])
      expect is_near(part.length(), (own[0] + own[own.size - 1]) / 2.0)
    }
  }
}

test "shortening may reverse a part's struts or two parts, and may use all of the tolerance" {
  centered = parts.list([10.0, 10.25, 10.5, 12.0], 1.0, radius: 1.0)
  expect remeasure(centered, [8.5, 9.0, 8.0, 7.0], 1.0) == [
    Part { shortest: 8.0, longest: 9.0, edges: [0, 1, 2] },
    Part { shortest: 7.0, longest: 7.0, edges: [3] },
  ]

  expect remeasure(centered, [8.5, 9.25, 8.0, 7.0], 1.0) fails PartTooWide {
    part: 0,
    spread,
    tolerance,
  } and (spread, tolerance) == (1.25, 1.0)
}
