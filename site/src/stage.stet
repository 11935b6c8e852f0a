// The canvas, and what the pointer does on it.
import browser
import ./session

pub view Stage() {
  <section class="stage">
    <canvas role="img" aria-label="The clay" on.mount={await session.run(element)}></canvas>
  </section>
}
