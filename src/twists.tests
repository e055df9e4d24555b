import ./checks { expect_closed, expect_outward, face_kinds }
import ./seeds { antiprism, prism, pyramid }

test "every twist leaves a closed solid that faces outward" {
  n = each(3, 4, 9)
  for seed in [pyramid(n), prism(n), antiprism(n)] {
    for child in [gyro(seed), propeller(seed), whirl(seed)] {
      expect_closed(child.mesh)
      expect_outward(child.mesh)
    }
  }
}

test "the twists of a cube have their well-known faces" {
  expect face_kinds(gyro(prism(4)).mesh) == [(5, 24)]
  expect face_kinds(propeller(prism(4)).mesh) == [(4, 30)]
  expect face_kinds(whirl(prism(4)).mesh) == [(4, 6), (6, 24)]
}
