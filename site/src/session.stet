// Runs the studio. Handlers leave their orders here, and each frame hands them over, draws the
// result and keeps the report for the views.
import browser
import ./canvas
import ./challenges { Challenge }
import ./picture/model { Look }
import ./rules/holes { Counts }
import ./scrolling
import ./studio/bench { Order, Report }
import ./studio/gauge { Gauge }
import ./studio/studio

// A slow machine kneads more slowly, rather than falling further behind at each frame.
const most_steps_a_frame = 3

var orders: List<Order> = []
pub var achieved = Set<Challenge>()
pub var look = Look.skin
pub var report = Report { counts: Counts { pieces: 0, tunnels: 0, cavities: 0 }, size: 0 }
pub var is_coffee_on = false

// It's none while Coffee is off.
pub var gauge: Gauge? = none

pub fn send(order: Order) {
  @orders.push(order)
  if order is :start_with(_) | :mold_into(_) { scrolling.show_counts_and_clay() }
}

pub fn show(chosen: Look) { @look = chosen }

pub fn switch_coffee(is_on: Bool) { @is_coffee_on = is_on }

pub fn run(element: HTMLCanvasElement) {
  pen = element.get_context("2d") else return
  var workshop = studio.open(), last_frame = await Window.next_frame(), steps_due = 0.5
  loop {
    steps = steps_due.to_int_clamped(0, most_steps_a_frame)
    steps_due -= steps_due.floor()
    is_still = Window.matches_media("(prefers-reduced-motion: reduce)")
    latest = workshop.advance(@orders, steps, is_still: is_still)
    if not @orders.is_empty() { @orders.clear() }
    reading = workshop.gauge(@is_coffee_on)
    if latest != @report or reading != @gauge { take_note(latest, reading) }
    canvas.draw(
      pen,
      workshop.picture(canvas.fit(element), @look, is_still, has_coffee: @is_coffee_on),
    )

    now = await Window.next_frame()
    steps_due += (now - last_frame) / 1000.0 / bench.seconds_per_step
    last_frame = now
  }
}

fn take_note(latest: Report, reading: Gauge?) {
  @report = latest
  @gauge = reading
  challenges.tick_off(edit @achieved, latest, reading)
}
