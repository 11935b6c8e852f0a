// The buttons that ask the page to knead a shape, or start again with one.
import ./session
import ./shaping/shapes { Shape }

pub view Goals() {
  <section>
    <h2>"Watch it knead into"</h2>
    <div class="choices goals">
      for goal in [Shape.mug, Shape.doughnut, Shape.ball] {
        is_under_way = session.report.molding_into == goal
        <button
          class.primary={goal == :mug}
          on.click={session.send(if is_under_way { :stop } else { :mold_into(goal) })}
        >
          if is_under_way { "Stop" } else { "A {goal.name}" }
        </button>
      }
    </div>
  </section>
}

pub view Starters() {
  <section>
    <h2>"Start again with a"</h2>
    <div class="choices starters">
      for shape in Shape.all {
        <button class="small" on.click={session.send(:start_with(shape))}>{shape.label}</button>
      }
    </div>
  </section>
}
