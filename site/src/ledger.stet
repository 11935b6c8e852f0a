// The panels that keep count: the lump's four figures, and the coffee's gauge.
import ./session
import ./studio/gauge { mugful }
import ./words

pub view Tally() {
  live counts = session.report.counts

  <section id="tally" class="tally" aria-label="Counts">
    <h2>"Kneading can't change these"</h2>
    <dl>
      <Figure label="Pieces" number={@counts.pieces}/>
      <Figure label="Tunnels" number={@counts.tunnels}/>
      <Figure label="Cavities" number={@counts.cavities}/>
      <div class="cells"><dt>"Cells of clay"</dt><dd>{session.report.size.with_commas()}</dd></div>
    </dl>
  </section>
}

// The key makes a new element for each new number, which flashes as it appears.
view Figure(label: Str, number: Int) {
  <div><dt>{label}</dt><dd key={number}>{number}</dd></div>
}

pub view CoffeeGauge() {
  reading = session.gauge else return

  <section class="gauge" aria-label="Gauge">
    <h2>{words.amount(reading.cells)}</h2>
    <div class="bar">
      <progress
        aria-label="Toward a mug"
        max={mugful}
        value={min(reading.cells, mugful)}
      ></progress>
      <small>{mugful}</small>
    </div>
    <p aria-live="polite">{words.advice(reading, session.report.counts)}</p>
  </section>
}
