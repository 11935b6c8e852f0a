// The canvas, with its own buttons, the tool's ring and the advice's cross over it, and a caption
// below.
import browser
import ./picture/camera { span }
import ./picture/model { Look }
import ./pointing
import ./session
import ./toolbox
import ./words

pub view Stage() {
  live danger = session.report.danger

  <section id="stage" class="stage">
    <canvas
      role="img"
      aria-label="Clay with {words.describe(session.report.counts)}"
      on.mount={await session.run(element)}
      on.pointerdown={pointing.press(event)}
      on.pointermove={pointing.move(event)}
      on.pointerup={pointing.lift(event)}
      on.pointercancel={pointing.lift(event)}
      on.pointerleave={pointing.leave()}
      on.contextmenu.prevent={}
    ></canvas>
    <Mark/>
    <Ring/>
    <div class="controls">
      <button class="small center" on.click={session.send(:center)}>"Center"</button>
      <Tilt/>
      <Looks/>
      <CoffeeSwitch/>
    </div>
    <div class="caption">
      <p role="status" data-danger={@danger?.name}>{words.caption(session.report, toolbox.tool)}</p>
      <small>{words.look_hint(session.look)}</small>
    </div>
  </section>
}

view Tilt() {
  live is_from_above = session.report.is_from_above

  <button
    class="small tilt"
    on.click={session.send(if @is_from_above { :look_from_the_side } else { :look_from_above })}
  >
    if @is_from_above { "From the side" } else { "From above" }
  </button>
}

view Looks() {
  <div class="looks choices" role="group" aria-label="How to show the clay">
    for look in Look.all {
      <button class="small" aria-pressed={look == session.look} on.click={session.show(look)}>
        {look.label}
      </button>
    }
  </div>
}

view CoffeeSwitch() {
  <label>
    <input
      type="checkbox"
      role="switch"
      checked={session.is_coffee_on}
      on.change={session.switch_coffee(checked)}
    />
    "Coffee"
  </label>
}

// The cross that the gauge's advice points to.
view Mark() {
  spot = session.gauge?.mark else return

  <div
    class="mark"
    style.margin-left="{100.0 * spot.x / span}cqmin"
    style.margin-top="{-100.0 * spot.y / span}cqmin"
  ></div>
}

view Ring() {
  (x, y) = pointing.place else return

  <div
    class="ring"
    class.cutting={toolbox.tool is not :knead(_)}
    style.left="{x}px"
    style.top="{y}px"
    style.width="{200.0 * toolbox.radius / span}cqmin"
  ></div>
}
