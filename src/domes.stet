// The part of a solid that stands above a rim, as a builder sees it.

import ./angles { Bends }
import ./clearance { HubsMeet }
import ./grouping
import ./kinds { Figure, Kind }
import ./leveling { NotLeveled }
import ./mesh { Point }
import ./parts { Part }
import ./pieces { Hub, Panel, Strut }
import ./shortening { NothingLeft, PartTooWide }
import ./units { Degrees, HubRadius, Length, Radius, Tolerance }

// `rim` lists the rim's hubs, counterclockwise from above.
pub type Dome {
  pub readonly hubs: List<Hub>,
  pub readonly struts: List<Strut>,
  pub readonly panels: List<Panel>,
  pub readonly rim: List<Size>,
}
  claim @hubs.size - @struts.size + @panels.size == 1
  claim struts_border_panels(@struts, @panels)
  claim is_only_rim(@rim, @struts)

// A rim strut borders just its left panel, and any other borders just its two, which are different.
internal spec fn struts_border_panels(struts: [Strut], panels: [Panel]) -> Bool {
  every index, strut in struts {
    strut.left < panels.size
      and (if strut.right is some(right) { right < panels.size and right != strut.left })
      and every at, panel in panels {
        panel.struts.has(index) == (strut.left == at or strut.right == at)
      }
  }
}

// The rim passes no hub twice, and the rim struts are just those that lead from each hub to the
// next.
internal spec fn is_only_rim(rim: [Size], struts: [Strut]) -> Bool {
  rim.size > 0
    and rim.size == struts.count(strut => strut.right is none)
    and (every at, hub in rim {
      every before in 0..at { rim[before] != hub }
    })
    and every at, hub in rim {
      is_rim_link(struts, hub, rim[if at + 1 == rim.size { 0 } else { at + 1 }])
    }
}

internal spec fn is_rim_link(struts: [Strut], from: Int, to: Int) -> Bool {
  struts.any(strut => strut.right is none and strut.from == from and strut.to == to)
}

internal fn assemble(
  take hubs: List<Hub>,
  take struts: List<Strut>,
  take panels: List<Panel>,
  take rim: List<Size>,
) -> Dome {
  proved require struts_border_panels(struts, panels) and is_only_rim(rim, struts)

  if hubs.size - struts.size + panels.size != 1 { panic("the panels have a hole or come apart") }
  Dome { hubs, struts, panels, rim }
}

internal fn Dome.move_hub(edit self, hub: Size, place: Point) { @hubs[hub].place = place }

// Returns the dome with each rim hub moved to the rim's mean height, at the same bearing and the
// same distance from the center. That can warp panels that aren't triangles.
pub fn Dome.level(take self) -> Dome fails NotLeveled {
  claim if succeeds { leveling.stands_level(result) }
  claim if succeeds { leveling.differs_only_at_rim(result, old self) }

  leveling.level(self)
}

// From the lowest rim hub to the highest hub, if the unit sphere is scaled to this radius.
pub fn Dome.height(self, radius: Radius = 1.0) -> F64 {
  @rise_above_rim(@hubs.map(hub => hub.place.z)) * radius
}

// From the lowest rim hub to the highest rim hub.
pub fn Dome.out_of_level(self, radius: Radius = 1.0) -> F64 {
  @rise_above_rim(@rim_heights()) * radius
}

internal fn Dome.rim_heights(self) -> List<F64> { @rim.map(hub => @hubs[hub].place.z) }

fn Dome.rise_above_rim(self, heights: [F64]) -> F64 {
  highest = heights.max() else panic("every dome has hubs")
  lowest = @rim_heights().min() else panic("every dome has a rim")
  highest - lowest
}

// Returns each strut's own length, between the walls of hubs of this radius.
pub fn Dome.strut_lengths(self, radius: Radius = 1.0, hub_radius: HubRadius = 0.0) -> List<Length>
    fails NothingLeft | HubsMeet {
  claim if succeeds { result.size == @struts.size }
  claim if hub_radius == 0.0 {
    succeeds and every at, strut in @struts {
      result[at] == (@hubs[strut.to].place - @hubs[strut.from].place).length() * radius
    }
  }

  claim if succeeds and hub_radius > 0.0 {
    every length in result { length > 0.0 }
  }

  claim if succeeds and hub_radius > 0.0 {
    every at, length in result {
      length == shortening.left_of(@center_lengths(radius)[at], @bends()[at], hub_radius)
    }
  }

  claim if succeeds and hub_radius > 0.0 { clearance.are_clear(@hubs, radius, hub_radius) }

  claim if fails NothingLeft(refusal) {
    shortening.is_first_gone(refusal.strut, @center_lengths(radius), @bends(), radius, hub_radius)
  }

  claim if fails HubsMeet(refusal) {
    clearance.is_first_meeting(refusal, @hubs, radius, hub_radius)
  }

  lengths = @center_lengths(radius)
  if hub_radius == 0.0 { return lengths }
  shortened = shortening.shorten(lengths, @bends(), radius, hub_radius)
  clearance.check(@hubs, radius, hub_radius)
  shortened
}

// From the center of one hub to the center of the next.
fn Dome.center_lengths(self, radius: Radius) -> List<Length> {
  claim result.size == @struts.size
  claim every at, strut in @struts {
    result[at] == (@hubs[strut.to].place - @hubs[strut.from].place).length() * radius
  }

  @struts.map(strut => Length((@hubs[strut.to].place - @hubs[strut.from].place).length() * radius))
}

// Lists the dome's own struts to cut, as a solid's `parts` does. A hub radius shortens the struts,
// but doesn't regroup or reorder them, so a kind's reading still names the right part.
pub fn Dome.parts(
  self,
  radius: Radius = 1.0,
  tolerance: Tolerance = 1e-6,
  hub_radius: HubRadius = 0.0,
) -> List<Part> fails NothingLeft | HubsMeet | PartTooWide {
  claim if hub_radius == 0.0 {
    succeeds and identical(result, @center_parts(radius, tolerance))
  }

  claim if succeeds {
    result.size == @center_parts(radius, tolerance).size
      and every at, part in result { part.edges == @center_parts(radius, tolerance)[at].edges }
  }

  claim if succeeds {
    every strut in 0..@struts.size { parts.times_listed(result, strut) == 1 }
  }

  claim if succeeds {
    @strut_lengths(radius, hub_radius) returns lengths and every part in result {
      parts.is_sound(part, lengths, tolerance) and shortening.reaches_limits(part, lengths)
    }
  }

  claim if succeeds and hub_radius > 0.0 {
    every part in result { part.shortest > 0.0 and part.length() > 0.0 }
  }

  claim if succeeds and hub_radius > 0.0 { clearance.are_clear(@hubs, radius, hub_radius) }

  claim if fails NothingLeft(refusal) {
    @strut_lengths(radius, hub_radius) fails NothingLeft(same) and same == refusal
  }

  claim if fails HubsMeet(refusal) {
    @strut_lengths(radius, hub_radius) fails HubsMeet(same) and same == refusal
  }

  claim if fails PartTooWide(refusal) {
    @strut_lengths(radius, hub_radius) returns lengths
      and @center_parts(radius, tolerance).get(refusal.part) is some(part)
      and shortening.is_too_wide(part, lengths, tolerance)
  }

  centered = @center_parts(radius, tolerance)
  if hub_radius == 0.0 { return centered }
  shortening.remeasure(centered, @strut_lengths(radius, hub_radius), tolerance)
}

fn Dome.center_parts(self, radius: Radius, tolerance: Tolerance) -> List<Part> {
  claim every strut in 0..@struts.size { parts.times_listed(result, strut) == 1 }
  claim every part in result { parts.is_sound(part, @center_lengths(radius), tolerance) }
  claim every part in result { parts.is_tight(part, @center_lengths(radius)) }
  claim parts.are_apart(result, @center_lengths(radius), tolerance, radius)
  claim identical(result, parts.list(@center_lengths(radius), tolerance, radius))

  parts.list(@center_lengths(radius), tolerance, radius)
}

// Returns the bends of each strut.
pub fn Dome.bends(self) -> List<Bends> {
  @struts.map(strut => angles.bends(@hubs[strut.from].place, @hubs[strut.to].place))
}

// Lists the kinds of hubs. Their struts are measured between the hubs' centers and grouped as
// `parts` groups them, and their openings within `angle_tolerance` degrees.
pub fn Dome.hub_kinds(
  self,
  radius: Radius = 1.0,
  tolerance: Tolerance = 1e-6,
  angle_tolerance: Tolerance = 0.1,
) -> List<Kind> {
  claim every hub in 0..@hubs.size { kinds.times_listed(result, hub) == 1 }
  claim every kind in result { kinds.is_sound(kind, @hub_figures(radius)) }
  claim kinds.are_within(
    result,
    parts.list(@center_lengths(radius), tolerance, radius),
    angle_tolerance,
  )

  @kinds_of(@hub_figures(radius), radius, tolerance, angle_tolerance)
}

// Lists the kinds of panels. Each opening is both a hub's and a panel's, so the groups are the
// same.
pub fn Dome.panel_kinds(
  self,
  radius: Radius = 1.0,
  tolerance: Tolerance = 1e-6,
  angle_tolerance: Tolerance = 0.1,
) -> List<Kind> {
  claim every panel in 0..@panels.size { kinds.times_listed(result, panel) == 1 }
  claim every kind in result { kinds.is_sound(kind, @panel_figures(radius)) }
  claim kinds.are_within(
    result,
    parts.list(@center_lengths(radius), tolerance, radius),
    angle_tolerance,
  )

  @kinds_of(@panel_figures(radius), radius, tolerance, angle_tolerance)
}

// The lengths are grouped as they are for the parts list, so a strut's group is its part.
fn Dome.kinds_of(
  self,
  figures: [Figure],
  radius: Radius,
  tolerance: Tolerance,
  angle_tolerance: Tolerance,
) -> List<Kind> {
  claim every member in 0..figures.size { kinds.times_listed(result, member) == 1 }
  claim every kind in result { kinds.is_sound(kind, figures) }
  claim kinds.are_within(
    result,
    parts.list(@center_lengths(radius), tolerance, radius),
    angle_tolerance,
  )

  openings = figures.flat_map(figure => figure.openings)
  shortest = @center_lengths(1.0).min() else panic("every dome has struts")
  kinds.sort(
    figures,
    grouping.of_lengths(@center_lengths(radius), tolerance, radius).groups,
    grouping.of_openings(openings, angle_tolerance, shortest).groups,
  )
}

fn Dome.hub_figures(self, radius: Radius) -> List<Figure> {
  lengths = @center_lengths(radius)
  List.filled_by(@hubs.size, hub => {
    struts = @hubs[hub].struts
    openings = if @struts[struts[0]].is_on_rim() { struts.size - 1 } else { struts.size }
    Figure {
      lengths: struts.map(strut => lengths[strut]),
      openings: List.filled_by(
        openings,
        at => @opening(hub, struts[at], struts[(at + 1) % struts.size]),
      ),
    }
  })
}

fn Dome.panel_figures(self, radius: Radius) -> List<Figure> {
  lengths = @center_lengths(radius)
  @panels.map(panel => Figure {
    lengths: panel.struts.map(strut => lengths[strut]),
    openings: List.filled_by(panel.struts.size, at => {
      next = (at + 1) % panel.struts.size
      @opening(panel.hubs[next], panel.struts[next], panel.struts[at])
    }),
  })
}

// The degrees across a panel's corner, which goes counterclockwise from one strut to the other.
fn Dome.opening(self, hub: Size, first: Size, second: Size) -> Degrees {
  angles.opening(
    @hubs[hub].place,
    @away_from(hub, @struts[first]),
    @away_from(hub, @struts[second]),
  )
}

fn Dome.away_from(self, hub: Size, strut: Strut) -> Point {
  @hubs[if strut.from == hub { strut.to } else { strut.from }].place - @hubs[hub].place
}
