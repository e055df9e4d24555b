// How to make a dome's struts: their lengths, their bends and the parts list.

part of domes

import ./clearance { HubsMeet }
import ./parts { Part }
import ./shortening { NothingLeft, PartTooWide }

// Returns each strut's own length, between the walls of hubs of this radius.
pub fn Dome.strut_lengths(self, radius: Radius = 1.0, hub_radius: HubRadius = 0.0) -> List<Length>
    fails NothingLeft | HubsMeet {
  claim if succeeds { result.size == @struts.size }
  claim if hub_radius == 0.0 {
    succeeds and every at, strut in @struts {
      result[at] == (@hubs[strut.to].place - @hubs[strut.from].place).length() * radius
    }
  }

  claim if succeeds and hub_radius > 0.0 {
    every length in result { length > 0.0 }
  }

  claim if succeeds and hub_radius > 0.0 {
    every at, length in result {
      length == shortening.left_of(@center_lengths(radius)[at], @bends()[at], hub_radius)
    }
  }

  claim if succeeds and hub_radius > 0.0 { clearance.are_clear(@hubs, radius, hub_radius) }

  claim if fails NothingLeft(refusal) {
    shortening.is_first_gone(refusal.strut, @center_lengths(radius), @bends(), radius, hub_radius)
  }

  claim if fails HubsMeet(refusal) {
    clearance.is_first_meeting(refusal, @hubs, radius, hub_radius)
  }

  lengths = @center_lengths(radius)
  if hub_radius == 0.0 { return lengths }
  shortened = shortening.shorten(lengths, @bends(), radius, hub_radius)
  clearance.check(@hubs, radius, hub_radius)
  shortened
}

// From the center of one hub to the center of the next.
fn Dome.center_lengths(self, radius: Radius) -> List<Length> {
  claim result.size == @struts.size
  claim every at, strut in @struts {
    result[at] == (@hubs[strut.to].place - @hubs[strut.from].place).length() * radius
  }

  @struts.map(strut => Length((@hubs[strut.to].place - @hubs[strut.from].place).length() * radius))
}

// Lists the dome's own struts to cut, as a solid's `parts` does. A hub radius shortens the struts,
// but doesn't regroup or reorder them, so a kind's reading still names the right part.
pub fn Dome.parts(
  self,
  radius: Radius = 1.0,
  tolerance: Tolerance = 1e-6,
  hub_radius: HubRadius = 0.0,
) -> List<Part> fails NothingLeft | HubsMeet | PartTooWide {
  claim if hub_radius == 0.0 {
    succeeds and identical(result, @center_parts(radius, tolerance))
  }

  claim if succeeds {
    result.size == @center_parts(radius, tolerance).size
      and every at, part in result { part.edges == @center_parts(radius, tolerance)[at].edges }
  }

  claim if succeeds {
    every strut in 0..@struts.size { parts.times_listed(result, strut) == 1 }
  }

  claim if succeeds {
    @strut_lengths(radius, hub_radius) returns lengths and every part in result {
      parts.is_sound(part, lengths, tolerance) and shortening.reaches_limits(part, lengths)
    }
  }

  claim if succeeds and hub_radius > 0.0 {
    every part in result { part.shortest > 0.0 and part.length() > 0.0 }
  }

  claim if succeeds and hub_radius > 0.0 { clearance.are_clear(@hubs, radius, hub_radius) }

  claim if fails NothingLeft(refusal) {
    @strut_lengths(radius, hub_radius) fails NothingLeft(same) and same == refusal
  }

  claim if fails HubsMeet(refusal) {
    @strut_lengths(radius, hub_radius) fails HubsMeet(same) and same == refusal
  }

  claim if fails PartTooWide(refusal) {
    @strut_lengths(radius, hub_radius) returns lengths
      and @center_parts(radius, tolerance).get(refusal.part) is some(part)
      and shortening.is_too_wide(part, lengths, tolerance)
  }

  centered = @center_parts(radius, tolerance)
  if hub_radius == 0.0 { return centered }
  shortening.remeasure(centered, @strut_lengths(radius, hub_radius), tolerance)
}

fn Dome.center_parts(self, radius: Radius, tolerance: Tolerance) -> List<Part> {
  claim every strut in 0..@struts.size { parts.times_listed(result, strut) == 1 }
  claim every part in result { parts.is_sound(part, @center_lengths(radius), tolerance) }
  claim every part in result { parts.is_tight(part, @center_lengths(radius)) }
  claim parts.are_apart(result, @center_lengths(radius), tolerance, radius)
  claim identical(result, parts.list(@center_lengths(radius), tolerance, radius))

  parts.list(@center_lengths(radius), tolerance, radius)
}

// Returns the bends of each strut.
pub fn Dome.bends(self) -> List<Bends> {
  @struts.map(strut => angles.bends(@hubs[strut.from].place, @hubs[strut.to].place))
}
