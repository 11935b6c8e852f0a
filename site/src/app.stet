import site
import ./keys
import ./ledger { CoffeeGauge, Tally }
import ./lesson { Challenges, Explanation }
import ./shape_buttons { Goals, Starters }
import ./stage { Stage }
import ./toolbox { Toolbox }

const config = site.Config { base: "./", wasm: ["site/src/studio/studio"] }

view Page() {
  <main class="dark" on.keydown={keys.press(event)}>
    <header>
      <h1>"Doughnut " <em>"into"</em> " Mug"</h1>
      <p>"Change anything about this lump, except the number of holes through it."</p>
    </header>
    <Toolbox/>
    <Stage/>
    <Tally/>
    <CoffeeGauge/>
    <aside class="lesson"><Goals/><Challenges/><Starters/><Explanation/></aside>
  </main>
}
