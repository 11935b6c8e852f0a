test "a point is seen at the spot where it was placed, however the camera is turned" (
  yaw: i8,
  pitch: i8,
) {
  axes = Camera {}.turned(F64(yaw) / 10.0, F64(pitch) / 10.0).axes()
  expect (axes.seen(axes.point_at(vec2(3.0, -2.0), 5.0)) - vec3(3.0, -2.0, 5.0)).length() < 1e-9
  expect axes.up.y >= 0.0
}

test "a frame's shorter side shows 31 cells" {
  frame = Frame { width: 1000.0, height: 620.0 }
  expect frame.spot_at(540.0, 250.0) == vec2(2.0, 3.0)
  expect frame.pixel_at(vec2(2.0, 3.0)) == vec2(540.0, 250.0)
}
