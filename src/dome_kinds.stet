// Measures a dome's hubs and panels, so that kinds.stet can sort them.

part of domes

import ./grouping { Group }
import ./kinds { Figure, Kind }

// Lists the kinds of hubs. Their struts are measured between the hubs' centers and grouped as
// `parts` groups them, and their openings within `angle_tolerance` degrees.
pub fn Dome.hub_kinds(
  self,
  radius: Radius = 1.0,
  tolerance: Tolerance = 1e-6,
  angle_tolerance: Tolerance = 0.1,
) -> List<Kind> {
  claim every hub in 0..@hubs.size { kinds.times_listed(result, hub) == 1 }
  claim every kind in result { kinds.is_sound(kind, @hub_figures(radius)) }
  claim kinds.are_within(
    result,
    parts.list(@center_lengths(radius), tolerance, radius),
    angle_tolerance,
  )

  @kinds_of(@hub_figures(radius), radius, tolerance, angle_tolerance)
}

// Lists the kinds of panels. Each opening is both a hub's and a panel's, so the groups are the
// same.
pub fn Dome.panel_kinds(
  self,
  radius: Radius = 1.0,
  tolerance: Tolerance = 1e-6,
  angle_tolerance: Tolerance = 0.1,
) -> List<Kind> {
  claim every panel in 0..@panels.size { kinds.times_listed(result, panel) == 1 }
  claim every kind in result { kinds.is_sound(kind, @panel_figures(radius)) }
  claim kinds.are_within(
    result,
    parts.list(@center_lengths(radius), tolerance, radius),
    angle_tolerance,
  )

  @kinds_of(@panel_figures(radius), radius, tolerance, angle_tolerance)
}

// The lengths are grouped as they are for the parts list, so a strut's group is its part.
fn Dome.kinds_of(
  self,
  figures: [Figure],
  radius: Radius,
  tolerance: Tolerance,
  angle_tolerance: Tolerance,
) -> List<Kind> {
  claim every member in 0..figures.size { kinds.times_listed(result, member) == 1 }
  claim every kind in result { kinds.is_sound(kind, figures) }
  claim kinds.are_within(
    result,
    parts.list(@center_lengths(radius), tolerance, radius),
    angle_tolerance,
  )

  kinds.sort(figures, @strut_groups(radius, tolerance), @opening_groups(figures, angle_tolerance))
}

// These two return just the groups, so that the long lists behind them are freed before the
// sorting.
fn Dome.strut_groups(self, radius: Radius, tolerance: Tolerance) -> List<Group> {
  grouping.of_lengths(@center_lengths(radius), tolerance, radius).groups
}

fn Dome.opening_groups(self, figures: [Figure], angle_tolerance: Tolerance) -> List<Group> {
  shortest = @center_lengths(1.0).min() else panic("every dome has struts")
  openings = figures.flat_map(figure => figure.openings)
  grouping.of_openings(openings, angle_tolerance, shortest).groups
}

fn Dome.hub_figures(self, radius: Radius) -> List<Figure> {
  lengths = @center_lengths(radius)
  List.filled_by(@hubs.size, hub => {
    struts = @hubs[hub].struts
    openings = if @struts[struts[0]].is_on_rim() { struts.size - 1 } else { struts.size }
    Figure {
      lengths: struts.map(strut => lengths[strut]),
      openings: List.filled_by(
        openings,
        at => @opening(hub, struts[at], struts[(at + 1) % struts.size]),
      ),
    }
  })
}

fn Dome.panel_figures(self, radius: Radius) -> List<Figure> {
  lengths = @center_lengths(radius)
  @panels.map(panel => Figure {
    lengths: panel.struts.map(strut => lengths[strut]),
    openings: List.filled_by(panel.struts.size, at => {
      next = (at + 1) % panel.struts.size
      @opening(panel.hubs[next], panel.struts[next], panel.struts[at])
    }),
  })
}

// The degrees across a panel's corner, which goes counterclockwise from one strut to the other.
fn Dome.opening(self, hub: Size, first: Size, second: Size) -> Degrees {
  angles.opening(
    @hubs[hub].place,
    @away_from(hub, @struts[first]),
    @away_from(hub, @struts[second]),
  )
}

fn Dome.away_from(self, hub: Size, strut: Strut) -> Point {
  @hubs[if strut.from == hub { strut.to } else { strut.from }].place - @hubs[hub].place
}
