// Turns the mouse and fingers into orders. One pointer works the tool. Two fingers, or any button
// but the main one, turn the view.
import extra/gestures
import ./picture/camera { Frame, Spot }
import ./session
import ./studio/bench { Order, turning_rate }
import ./toolbox

// Of two fingers that are meant to land together, the second may be this late.
const second_finger_delay = 250ms

var pointers = gestures.Pointers.new()

// The id of the pointer that's holding the tool.
var holder: Int? = none

// When it landed, by the events' own clock, since a busy page hears of them late.
var landed_at = 0.0

// The orders of a finger that may yet turn out to be the first of two.
var held_back: List<Order>? = none

// Where the pointer is over the canvas, in pixels.
pub var place: (F64, F64)? = none

pub fn press(event: PointerEvent) {
  @pointers.press(event)
  @place = (event.x, event.y)
  if @pointers.count() == 1 and event.button == 0 {
    @holder = event.id
    @landed_at = event.time_stamp

    // A press ends the page's kneading, and calling it off wouldn't start that again.
    if event.touch and session.report.molding_into is not none { wait_for_second_finger() }
    send(:press(toolbox.tool, toolbox.radius, spot_of(event)))
  } else if @holder is not none {
    is_late = event.time_stamp - @landed_at > F64(second_finger_delay.ms())
    if is_late { let_go() } else { call_off() }
  }
}

pub fn move(event: PointerEvent) {
  @place = (event.x, event.y)
  motion = @pointers.move(event)
  if @holder == event.id {
    send(:drag(spot_of(event)))
  } else if motion is some(swipe) {
    rate = turning_rate / frame_of(event).pixels_per_cell()
    session.send(:turn(swipe.dx * rate, swipe.dy * rate))
  }
}

pub fn lift(event: PointerEvent) {
  @pointers.lift(event)
  if @holder == event.id { let_go() }
}

pub fn leave() { @place = none }

action wait_for_second_finger() {
  restart if running

  // This turns nothing, but stops the page from turning the view under the finger meanwhile.
  session.send(:turn(0.0, 0.0))
  @held_back = []
  await sleep(second_finger_delay)
  stop_waiting()
}

fn stop_waiting() {
  for order in (@held_back.take() else return) { session.send(order) }
}

fn send(order: Order) {
  if edit @held_back is some(orders) { orders.push(order) } else { session.send(order) }
}

fn let_go() {
  stop_waiting()
  if @holder is not none { session.send(:release) }
  @holder = none
}

// The first of two fingers that land together wasn't meant to leave a mark.
fn call_off() {
  @holder = none
  if @held_back.take() is none { session.send(:cancel) }
}

// A button that's let go in another window may never be reported.
task let_go_on_blur {
  loop {
    await Window.wait_for(["blur"])
    @pointers = gestures.Pointers.new()
    let_go()
  }
}

fn frame_of(event: PointerEvent) -> Frame { Frame { width: event.width, height: event.height } }

fn spot_of(event: PointerEvent) -> Spot { frame_of(event).spot_at(event.x, event.y) }
