// Turns the mouse and fingers into orders. One pointer works the tool. Two fingers, or any button
// but the main one, turn the view.
import extra/gestures
import ./picture/camera { Frame, Spot }
import ./session
import ./studio/bench { turning_rate }
import ./toolbox

var pointers = gestures.Pointers.new()

// The id of the pointer that's holding the tool.
var holder: Int? = none

// Where the pointer is over the canvas, in pixels.
pub var place: (F64, F64)? = none

pub fn press(event: PointerEvent) {
  @pointers.press(event)
  @place = (event.x, event.y)
  if @pointers.count() == 1 and event.button == 0 {
    @holder = event.id
    session.send(:press(toolbox.tool, toolbox.radius, spot_of(event)))
  } else if @holder is not none {
    // The first of two fingers wasn't meant to leave a mark.
    @holder = none
    session.send(:cancel)
  }
}

pub fn move(event: PointerEvent) {
  @place = (event.x, event.y)
  motion = @pointers.move(event)
  if @holder == event.id {
    session.send(:drag(spot_of(event)))
  } else if motion is some(swipe) {
    rate = turning_rate / frame_of(event).pixels_per_cell()
    session.send(:turn(swipe.dx * rate, swipe.dy * rate))
  }
}

pub fn lift(event: PointerEvent) {
  @pointers.lift(event)
  if @holder == event.id { let_go() }
}

pub fn leave() { @place = none }

fn let_go() {
  if @holder is not none { session.send(:release) }
  @holder = none
}

// A button that's let go in another window may never be reported.
task let_go_on_blur {
  loop {
    await Window.wait_for(["blur"])
    @pointers = gestures.Pointers.new()
    let_go()
  }
}

fn frame_of(event: PointerEvent) -> Frame { Frame { width: event.width, height: event.height } }

fn spot_of(event: PointerEvent) -> Spot { frame_of(event).spot_at(event.x, event.y) }
