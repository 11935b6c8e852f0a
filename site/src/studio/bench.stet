// All that's on the workbench, and what each of the page's orders does to it.
import math { pi }
import vectors { vec3 }
import extra/undo
import ../picture/camera { Camera, Spot }
import ../picture/glow { Glow }
import ../picture/jelly { Jelly }
import ../rules/clay { Clay, is_kneaded_from }
import ../rules/holes { Counts }
import ../rules/pieces { keeps_pieces }
import ../shaping/lump { Lump }
import ../shaping/rubber { Danger, Resistance }
import ../shaping/shapes { Shape }
import ../shaping/sightline { Sightline, keeps_clear }
import ../shaping/tools { Brush, Tool }
import ./aim
import ./cut { Cut }
import ./molding { Molding, Outcome, is_fair }
import ./outline { Outline }
import ./steering { Steering, facing_tunnel }
import ./stroke { Stroke }
import ./timeline { Timeline }
import ./tipping { Tipping }

part promises

pub type Order =
  | press(tool: Tool, radius: F64, spot: Spot)
  | drag(Spot)
  | release
  | cancel
  | turn(yaw: F64, pitch: F64)
  | look_from_above
  | look_from_the_side
  | start_with(Shape)
  | mold_into(Shape)
  | center
  | stop
  | dismiss_news
  | undo
  | redo

// How the latest piece of work turned out. `molded` is the verdict on the page's kneading, and its
// tunnel is hidden if the page then turns to a view that can't be seen through.
pub type News = molded(goal: Shape, outcome: Outcome, is_tunnel_hidden: Bool) | cut(before: Counts)

// What the page shows beside the picture.
pub data Report {
  counts: Counts,
  size: Int,
  danger: Danger? = none,
  molding_into: Shape? = none,
  news: News? = none,
  can_undo: Bool = false,
  can_redo: Bool = false,
  is_from_above: Bool = false,
}

// What the student's own tool has run into, rather than the page's kneading.
pub fn Report.danger_by_hand(self) -> Danger? {
  if @molding_into is none and @news is none { @danger } else { none }
}

type Activity = idle | stroking(Stroke) | cutting(Cut) | molding(Molding)

// `before` is the lump as it was when the activity began. `background_drag` is where the pointer is
// while the student drags the view round, which can be done while the page is molding. `steering`
// is the page's own turning of the view.
pub type Bench {
  pub readonly lump: Lump,
  pub readonly camera: Camera = Camera {},
  pub readonly jelly: Jelly = Jelly(),
  pub readonly glow: Glow = Glow(),
  activity: Activity = :idle,
  before: Lump? = none,
  background_drag: Spot? = none,
  steering: Steering = :hands_off,
  tipping: Tipping? = none,
  news: News? = none,
  history: undo.History<Lump> = undo.History<Lump>.new(max_steps: 50),
}
  // For as long as a verdict is shown, it agrees with the clay that's on the bench.
  claim if @news is some(:molded(goal, outcome, _)) { is_fair(outcome, @lump.clay, goal) }
  claim @news is none or @activity is :idle

  // The clay is always what the activity's tool may make of the clay that it began on.
  claim match (@activity, @before) {
    (:idle, none) => true
    (:stroking(_) | :molding(_), some(earlier)) => is_kneaded_from(@lump.clay, earlier.clay)
    (:cutting(under_way), some(earlier)) =>
      identical(under_way.original, earlier) and under_way.leads(earlier.clay, @lump.clay)
    else => false
  }

  // All through a stroke, no clay has come into the line of sight that it keeps clear.
  claim if @activity is :stroking(under_way) and @before is some(earlier) {
    keeps_clear(@lump.clay, earlier.clay, under_way.sight)
  }

  // A cut that has changed no cell has changed nothing, so it can't use up a step of Undo or Redo.
  claim if @activity is :cutting(_) and @before is some(earlier) and earlier.clay == @lump.clay {
    identical(@lump, earlier)
  }

  // A lump that the punch, the glue or the page has changed isn't handmade.
  claim if @activity is :cutting(_) | :molding(_) and @before is some(earlier) {
    not @lump.is_handmade or (earlier.is_handmade and earlier.clay == @lump.clay)
  }

  // The view is never dragged with a tool in hand, so Escape always calls off a tool's move.
  claim @background_drag is none or @activity is :idle | :molding(_)

  // The page only turns the view while the clay is at rest.
  claim @steering is not :showing_tunnel(_, _) or @activity is :idle

  // The page never turns to a view with no gap in it, under a verdict that doesn't say so.
  claim if @steering is :showing_tunnel(from, _) and @news is some(shown) {
    shown is :molded(_, _, is_tunnel_hidden)
      and is_tunnel_hidden == not Outline(@lump, facing_tunnel(from).axes()).shows_gap()
  }

  // A tool is aimed by the very view that's shown.
  claim @tipping is none or @activity is :idle | :molding(_)

  // That's how far back Undo goes.
  claim @history.max_steps == 50

pub const seconds_per_step = 1.0 / 60.0

// A drag on the background turns the camera this many radians for each cell width.
pub const turning_rate = 0.17

pub fn Bench.new() -> Bench { Bench { lump: Lump.ready_made(:doughnut) } }

pub fn Bench.obey(edit self, order: Order) {
  claim if not is_deliberate(order, old @activity) { identical(@lump, old @lump) }
  claim if @is_cutting() { old @is_cutting() or order is :press(:punch | :glue, _, _) }
  claim @cuts_as_told(old self, order)
  claim @keeps_sight(old self, order)
  claim @keeps_history(old self, order)
  claim @turns_for_free(old self, order)
  claim @has_true_news(old self, order)
  claim if order is :release and old @is_cutting() { @news is some(:cut(_)) }

  // Center changes neither a figure nor the view, and neither makes nor spoils a handmade lump.
  claim if order is :center {
    is_kneaded_from(@lump.clay, old @lump.clay)
      and @lump.is_handmade == old @lump.is_handmade
      and identical(@shown_camera(), old @shown_camera())
      and identical(@camera, old @camera)
      and (@steering is :hands_off or identical(@lump, old @lump))
  }

  // No order can pass off what the page ran into as the student's doing.
  claim @credits_no_new_danger(old self)

  // The page only kneads toward the shape that it was asked for.
  claim if order is :mold_into(goal) {
    @goal() == goal
  } else {
    @goal() is none or @goal() == old @goal()
  }

  // Once the student has turned the view or pressed a tool, it's theirs until they ask again.
  claim if order is :turn(_, _) | :look_from_above | :look_from_the_side | :press(_, _, _) {
    @steering is :hands_off
  }

  claim if old @steering is :hands_off and order is not :mold_into(_) { @steering is :hands_off }

  match order {
    :press(tool, radius, spot) => @press(tool, radius, spot)
    :drag(spot) => @drag(spot)
    :release => @release()
    :cancel => @cancel()
    :mold_into(goal) => @mold_into(goal)
    :center => @center()
    :stop => {
      @finish()
      @dismiss_news()
    }
    :dismiss_news => @dismiss_news()
    :undo | :redo => @travel(order == :undo)
    :turn(yaw, pitch) => @turn(yaw, pitch)
    :look_from_above => @tip_to(pi / 2.0)
    :look_from_the_side => @tip_to(Camera {}.pitch)
    :start_with(shape) => @start_with(shape)
  }
}

// Lets a sixtieth of a second pass. All kneading happens here. `is_still` is for someone who has
// asked for less motion.
pub fn Bench.step(edit self, is_still: Bool = false) {
  claim is_kneaded_from(@lump.clay, old @lump.clay) and keeps_pieces(@lump.clay, old @lump.clay)

  // A hole that Swell is held in stays in sight, right to the stroke's last step.
  claim keeps_clear(@lump.clay, old @lump.clay, old @sight())

  // The student's own kneading leaves a lump as handmade as it was, and the page's doesn't.
  claim @lump.is_handmade
    == (old @lump.is_handmade and (old @goal() is none or @lump.clay == old @lump.clay))

  // Clay that's made afresh would skip the check of each cell's neighbors.
  claim Clay.new never called

  // The student is only credited with a danger that's met while a tool is in hand.
  claim old @activity is :stroking(_) or @credits_no_new_danger(old self)

  // The page's kneading goes on toward the same shape, or ends with a verdict on that shape.
  claim if old @goal() is some(goal) {
    @goal() == goal or (@news is some(:molded(judged, _, _)) and judged == goal)
  } else {
    @goal() is none and @news == old @news
  }

  // The page leaves the student's view alone, and only turns it while the clay is at rest.
  claim if old @steering is :hands_off {
    @steering is :hands_off and identical(@camera, old @camera)
  }

  claim identical(@camera, old @camera) or (old @activity is :idle and identical(@lump, old @lump))

  // A move that ends by itself is one step too.
  spec start = old @if_called_off()
  claim identical(
    @if_called_off(),
    if old @activity is not :idle and @activity is :idle { start.then(@lump) } else { start },
  )

  @camera = @steering.step(@camera, is_still)
  @tipping = if is_still { none } else { @tipping?.next() }
  felt = @knead()
  @finish_if_over()
  @glow.step(felt)
  @jelly.advance(seconds_per_step)
}

pub fn Bench.report(self) -> Report {
  claim result.is_true_of(@lump.clay)

  Report {
    counts: @lump.clay.counts,
    size: @lump.clay.size,
    danger: @glow.danger(),
    molding_into: @goal(),
    news: @news,
    can_undo: @history.can_undo() or @before is not none,
    can_redo: @history.can_redo() and @before is none,
    is_from_above: @camera.is_from_above(),
  }
}

// No tool is in hand, and the page isn't kneading.
pub fn Bench.is_at_rest(self) -> Bool { @activity is :idle }

// The view to draw, which trails the camera while it's being tipped.
pub fn Bench.shown_camera(self) -> Camera { @tipping?.shown(@camera) else @camera }

fn Bench.goal(self) -> Shape? {
  if @activity is :molding(under_way) { under_way.goal } else { none }
}

// One step of the student's stroke, or of the page's own kneading.
fn Bench.knead(edit self) -> Resistance? {
  match edit @activity {
    :stroking(under_way) => {
      felt = under_way.step(edit @lump)
      @jelly.hold(under_way.hand, under_way.stretch(), seconds_per_step)
      felt
    }
    :molding(under_way) => under_way.step(edit @lump)
    else => none
  }
}

fn Bench.finish_if_over(edit self) {
  if @activity is :stroking(under_way) and under_way.is_over() { @finish() }
  if @activity is :molding(under_way) and under_way.outcome(@lump) is some(outcome) {
    @give_verdict(under_way.goal, outcome)
  }
}

// If one tunnel kept the lump from becoming a ball, the page goes on to show it.
fn Bench.give_verdict(edit self, goal: Shape, outcome: Outcome) {
  proved require @goal() == goal and is_fair(outcome, @lump.clay, goal)

  @finish()
  turns = goal == :ball and @lump.clay.counts.tunnels == 1 and @steering is :awaiting_verdict
  is_tunnel_hidden = turns and not Outline(@lump, facing_tunnel(@camera).axes()).shows_gap()
  @news = :molded(goal, outcome, is_tunnel_hidden)
  if turns { @steering = :showing_tunnel(@camera, 0) }
  @bounce()
}

fn Bench.press(edit self, tool: Tool, radius: F64, spot: Spot) {
  @steering = :hands_off
  axes = @camera.axes()
  landing = aim.where_tool_lands(tool, radius, @lump, axes, spot) else {
    @lift_tool()
    @background_drag = spot
    return
  }

  @make_way()
  @tipping = none
  @jelly.poke(landing, axes.toward * -8.0 - axes.up * 4.0)
  @before = @lump
  if tool is :knead(kneader) {
    sight = if kneader == :swell { Outline(@lump, axes).line_through(spot) } else { none }
    @activity = :stroking(Stroke(Brush { tool: kneader, radius }, axes, landing, sight: sight))
  } else {
    begun = Cut(@lump, axes, landing, radius, tool == :glue)
    @lump = begun.outcome()
    @activity = :cutting(begun)
  }
}

fn Bench.drag(edit self, spot: Spot) {
  if @background_drag is some(last) {
    @turn((spot.x - last.x) * turning_rate, (last.y - spot.y) * turning_rate)
    @background_drag = spot
  }

  match edit @activity {
    :stroking(under_way) => under_way.follow(spot)
    :cutting(under_way) => {
      under_way.follow(spot)
      @lump = under_way.outcome()
    }
    else => {}
  }
}

fn Bench.release(edit self) {
  @background_drag = none
  match edit @activity {
    :stroking(under_way) => under_way.let_go()
    else => @lift_tool()
  }
}

// A tool is aimed by the view that it was pressed in, so turning the view lifts it.
fn Bench.turn(edit self, yaw: F64, pitch: F64) {
  @lift_tool()
  @steering = :hands_off
  @camera = @camera.turned(yaw, pitch)
}

fn Bench.tip_to(edit self, pitch: F64) {
  @lift_tool()
  @steering = :hands_off
  @tipping = Tipping(@shown_camera().pitch - pitch)
  @camera = Camera { ..@camera, pitch }
}

fn Bench.start_with(edit self, shape: Shape) {
  @make_way()
  earlier = replace(edit @lump, Lump.ready_made(shape))
  if earlier != @lump { @history.record(earlier) }
  @steering = :hands_off
  @camera = Camera {}
  @tipping = none
  @bounce()
}

fn Bench.mold_into(edit self, goal: Shape) {
  @make_way()
  @before = @lump
  @steering = :awaiting_verdict
  @activity = :molding(Molding(@lump, goal))
}

fn Bench.center(edit self) {
  ends_a_cut = @activity is :cutting(_)
  @interrupt()
  centered = @lump.centered() else return
  @steering = :hands_off

  // A verdict may no longer be true, but the student has yet to hear what a cut has changed.
  if not ends_a_cut { @dismiss_news() }
  @history.record(replace(edit @lump, centered))
  @bounce()
}

fn Bench.bounce(edit self) { @jelly.poke(vec3(0.0, 8.0, 0.0), vec3(4.0, -22.0, 0.0)) }

fn Bench.travel(edit self, is_backward: Bool) {
  @interrupt()
  can_move = if is_backward { @history.can_undo() } else { @history.can_redo() }
  if not can_move { return }
  @steering = :hands_off
  @dismiss_news()
  _ = if is_backward { @history.undo(edit @lump) } else { @history.redo(edit @lump) }
  @bounce()
}

// Ends the activity, for an order that may then find nothing to do. Even so, the page's glow has to
// go, or it would pass for the student's.
fn Bench.interrupt(edit self) {
  if @activity is :molding(_) { @glow = Glow() }
  @finish()
}

fn Bench.make_way(edit self) {
  @finish()
  @dismiss_news()
  @background_drag = none
}

fn Bench.dismiss_news(edit self) {
  @news = none
  @glow = Glow()
}

fn Bench.lift_tool(edit self) {
  if @activity is not :molding(_) { @finish() }
}

// Ends the activity, and makes all that it did one step for Undo.
fn Bench.finish(edit self) {
  if @activity is :cutting(_) {
    @news = @before.map(earlier => News.cut(earlier.clay.counts))
  }

  @activity = :idle
  if @before.take() is some(earlier) and earlier != @lump { @history.record(earlier) }
}

// Ends the activity as if it had never begun.
fn Bench.cancel(edit self) {
  if @background_drag.take() is not none { return }
  @activity = :idle
  @glow = Glow()
  if @before.take() is some(earlier) { @lump = earlier }
}
