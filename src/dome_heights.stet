// How a dome stands on a floor: how high it is, and leveling its rim.

part of domes

import ./leveling { NotLeveled }

// Returns the dome with each rim hub moved to the rim's mean height, at the same bearing and the
// same distance from the center. That can warp panels that aren't triangles.
pub fn Dome.level(take self) -> Dome fails NotLeveled {
  claim if succeeds { leveling.stands_level(result) }
  claim if succeeds { leveling.differs_only_at_rim(result, old self) }

  leveling.level(self)
}

// From the lowest rim hub to the highest hub, if the unit sphere is scaled to this radius.
pub fn Dome.height(self, radius: Radius = 1.0) -> F64 {
  @rise_above_rim(@hubs.map(hub => hub.place.z)) * radius
}

// From the lowest rim hub to the highest rim hub.
pub fn Dome.out_of_level(self, radius: Radius = 1.0) -> F64 {
  @rise_above_rim(@rim_heights()) * radius
}

internal fn Dome.rim_heights(self) -> List<F64> { @rim.map(hub => @hubs[hub].place.z) }

fn Dome.rise_above_rim(self, heights: [F64]) -> F64 {
  highest = heights.max() else panic("every dome has hubs")
  lowest = @rim_heights().min() else panic("every dome has a rim")
  highest - lowest
}
