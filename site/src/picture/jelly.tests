test "a poked skin swings out, swings back past its place, and settles" {
  var jelly = Jelly(), path = List<F64>()
  jelly.poke(zero, vec3(20.0, 0.0, 0.0))
  for _ in 0..180 {
    jelly.advance(1.0 / 60.0)
    path.push(jelly.moved(zero).x)
  }

  expect path.any(x => x > 0.7) and path.any(x => x < -0.2)
  expect path[120..].all(x => x.abs() < 0.08)
}
