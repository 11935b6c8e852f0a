import vectors { vec2 }

import ./bench { Bench }
import ./helpers { run }

test "the view tips smoothly to where the down arrow would take it, and back to the first tilt" {
  var work = Bench()
  work.obey(:turn(1.0, -0.2))
  var by_keys = copy work
  for _ in 0..12 { by_keys.obey(:turn(0.0, 0.15)) }
  var shown = work.shown_camera()
  work.obey(:look_from_above)
  for _ in 0..24 {
    work.step()
    expect 0.0 < work.shown_camera().pitch - shown.pitch < 0.1
    shown = work.shown_camera()
  }

  expect shown == by_keys.camera and work.report().is_from_above
  work.obey(:look_from_the_side)
  run(edit work, 24)
  expect work.shown_camera() == Camera { yaw: shown.yaw } and not work.report().is_from_above
}

test "tipping back halfway through goes on from the view that's shown" {
  var work = Bench()
  work.obey(:look_from_above)
  run(edit work, 12)
  halfway = work.shown_camera()
  work.obey(:look_from_the_side)
  expect work.shown_camera().pitch.is_near(halfway.pitch, 1e-9)
}

test "a tool that's pressed while the view is tipping works as it would have once that was over" {
  var early = Bench()
  early.obey(:look_from_above)
  var late = copy early
  run(edit late, 24)
  early.obey(:press(:punch, 1.8, vec2(0.0, 0.0)))
  late.obey(:press(:punch, 1.8, vec2(0.0, 0.0)))
  expect early.lump == late.lump and early.shown_camera() == late.shown_camera()
  expect early.report().size < 2992
}

test "tipping keeps a stroke as one step of Undo, and leaves the page kneading" {
  var work = Bench()
  work.obey(:press(:knead(:dent), 3.0, vec2(7.0, 0.0)))
  run(edit work, 10)
  work.obey(:look_from_above)
  dented = copy work.lump
  run(edit work, 10)
  expect work.lump == dented and dented != Bench().lump

  work.obey(:mold_into(:mug))
  work.obey(:look_from_the_side)
  run(edit work, 24)
  expect work.report().molding_into == :mug and work.shown_camera() == Camera {}
}
