import ./checks { expect_closed, expect_outward, faces_by_sides }
import ./seeds { antiprism, prism, pyramid }

test "every twist leaves a closed solid that faces outward" {
  n = each(3, 4, 9)
  for seed in [pyramid(n), prism(n), antiprism(n)] {
    for child in [gyro(seed), propeller(seed), whirl(seed)] {
      expect_closed(child.mesh)
      expect_outward(child.mesh)
    }
  }
}

test "the twists of a cube have their well-known faces" {
  expect faces_by_sides(gyro(prism(4)).mesh) == [(5, 24)]
  expect faces_by_sides(propeller(prism(4)).mesh) == [(4, 30)]
  expect faces_by_sides(whirl(prism(4)).mesh) == [(4, 6), (6, 24)]
}
