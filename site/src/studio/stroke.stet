// One press of a kneading tool, from when the pointer goes down until the clay has followed it.
import vectors { vec2 }
import ../picture/camera { Axes, Spot }
import ../rules/clay { is_kneaded_from }
import ../rules/grid { Point, room_radius }
import ../rules/pieces { keeps_pieces }
import ../shaping/arithmetic { limited }
import ../shaping/kneading { longest_move }
import ../shaping/lump { Lump }
import ../shaping/rubber { Resistance }
import ../shaping/sightline { Sightline, keeps_clear }
import ../shaping/tools { Brush, Hand }
import ./aim

// The hand chases the pointer, and `tension`, from 0 to 1, is how much the clay is holding it back.
// `steps_left` is set once the pointer has let go. `sight` is kept clear for the whole stroke.
pub type Stroke {
  brush: Brush,
  axes: Axes,
  pub readonly sight: Sightline?,
  pointer: Spot,
  pub readonly hand: Point,
  tension: F64 = 0.0,
  steps_taken: Int = 0,
  steps_left: Int? = none,
}
  claim every method { identical(@sight, old @sight) }

// A quick click or flick goes on for a little after it's let go, so that it leaves a mark.
const fewest_steps = 10
const longest_follow_through = 30

// The lips of a hole that's been squeezed are about this far from its middle, on each side.
const lip_distance = 2.0
const sides = [vec2(1.0, 0.0), vec2(0.0, 1.0), vec2(-1.0, 0.0), vec2(0.0, -1.0)]

pub fn Stroke.new(brush: Brush, axes: Axes, landing: Point, sight: Sightline? = none) -> Stroke {
  // A pull takes hold just under the skin.
  hand = if brush.tool == :pull {
    landing - axes.toward * min(0.5 * brush.radius, 1.6)
  } else {
    landing
  }

  Stroke { brush, axes, sight, pointer: axes.seen(landing).xy(), hand }
}

pub fn Stroke.follow(edit self, pointer: Spot) { @pointer = pointer }

pub fn Stroke.let_go(edit self) {
  @steps_left = if @drags() { longest_follow_through } else { fewest_steps - @steps_taken }
}

pub fn Stroke.is_over(self) -> Bool {
  @steps_left is some(left) and (left <= 0 or @tension > 0.4 or @is_resting())
}

pub fn Stroke.step(edit self, edit lump: Lump) -> Resistance? {
  claim is_kneaded_from(lump.clay, old lump.clay) and keeps_pieces(lump.clay, old lump.clay)
  claim keeps_clear(lump.clay, old lump.clay, @sight)

  @steps_taken += 1
  @steps_left = @steps_left.map(left => left - 1)
  if @is_resting() {
    @tension = 0.0
    return none
  }

  if not @drags() { @hand = @place_on_skin(lump) }
  motion = limited(@goal() - @hand, longest_move * (1.0 - 0.85 * @tension))
  hand = Hand { at: @hand, motion, toward: @axes.toward }
  felt = kneading.knead(edit lump, (cell, depth) => @brush.wish(hand, cell, depth), sight: @sight)
  @tension += 0.2 * ((felt?.force else 0.0) - @tension)
  @hand += motion * (1.0 - @tension * @tension)
  felt.map(it => Resistance { ..it, at: @mouth_of_hole(lump, it) else it.at })
}

// The near end of the hole that's kept in sight, if that's what resists. A glow that was further in
// would hardly show.
fn Stroke.mouth_of_hole(self, lump: Lump, felt: Resistance) -> Point? {
  line = try @sight
  if felt.danger != :seal or line.clearance(felt.at) > lip_distance { return none }
  middle = @axes.seen(line.through).xy()
  lips = sides.filter_map(side => aim.skin_under(lump, @axes, middle + side * lip_distance))
  @axes.point_at(middle, try lips.map(lip => lip.dot(@axes.toward)).max())
}

// How far the skin should seem to be stretched at the hand, beyond where the cells have got to.
pub fn Stroke.stretch(self) -> Point {
  match @brush.tool {
    :pull | :push => limited((@goal() - @hand) * (0.1 + 0.3 * @tension), 2.2)
    :swell => @axes.toward * (0.3 + @tension)
    else => -@axes.toward * (0.3 + @tension)
  }
}

// A dent follows the skin down as it sinks. The others only rise or fall as they slide over it, or
// a swelling would grow into a pillar.
fn Stroke.place_on_skin(self, lump: Lump) -> Point {
  level = @goal()
  on_skin = aim.skin_under(lump, @axes, @pointer) else return level
  if @brush.tool == :dent { return on_skin }
  level + limited(on_skin - level, 2.0 * (level - @hand).length())
}

fn Stroke.drags(self) -> Bool { @brush.tool is :pull | :push }

fn Stroke.is_resting(self) -> Bool { @drags() and (@goal() - @hand).length() < 0.15 }

// The place under the pointer that's as far from the eye as the hand is.
fn Stroke.goal(self) -> Point {
  nearness = @hand.dot(@axes.toward)
  widest = max((room_radius - 1.5).powi(2) - nearness * nearness, 1.0).sqrt()
  limited(@axes.point_at(@pointer, 0.0), if @drags() { widest } else { 99.0 })
    + @axes.toward * nearness
}
