// The panel that keeps count, and offers shapes to start from.
import ./session
import ./shaping/shapes { Shape }

pub view Tally() {
  live counts = session.report.counts

  <section class="tally" aria-label="Counts">
    <h2>"Kneading can't change these"</h2>
    <dl>
      <Figure label="Pieces" number={@counts.pieces}/>
      <Figure label="Tunnels" number={@counts.tunnels}/>
      <Figure label="Cavities" number={@counts.cavities}/>
      <div class="cells"><dt>"Cells of clay"</dt><dd>{session.report.size.with_commas()}</dd></div>
    </dl>
  </section>
}

// The key makes a new element for each new number, which flashes as it appears.
view Figure(label: Str, number: Int) {
  <div><dt>{label}</dt><dd key={number}>{number}</dd></div>
}

pub view Starters() {
  <section>
    <h2>"Start again with a"</h2>
    <div class="choices">
      for shape in Shape.all {
        <button class="small" on.click={session.send(:start_with(shape))}>{shape.label}</button>
      }
    </div>
  </section>
}
