// What a solid is made from: a seed shape, and the steps to apply to it.

import ./seeds { Sides }
import ./subdivide { Frequency }

pub type Seed =
  | tetrahedron
  | cube
  | octahedron
  | dodecahedron
  | icosahedron
  | prism(Sides)
  | antiprism(Sides)
  | pyramid(Sides)

pub type Step =
  | dual
  | reflect
  | kis
  | truncate
  | ambo
  | chamfer
  | gyro
  | propeller
  | whirl
  | subdivide(Frequency)
  | join
  | needle
  | zip
  | expand
  | ortho
  | bevel
  | meta
  | snub

// The steps are in the order that they're applied.
pub data Recipe { seed: Seed, steps: List<Step> = [] }
