// One press of the punch or the glue. It keeps up with the pointer, since nothing resists it.
import ../picture/camera { Axes, Spot }
import ../rules/clay { Clay }
import ../rules/grid { Point, room_radius }
import ../shaping/arithmetic { limited }
import ../shaping/lump { Lump }
import ../shaping/surgery { Trail, is_glued_from, is_punched_from }
import ./aim

pub type Cut {
  pub readonly is_glue: Bool,
  pub readonly radius: F64,
  pub readonly original: Lump,
  axes: Axes,
  trail: Trail,
  tip: Point,
}
  // A cut keeps its tool, and the lump that it began on.
  claim every method {
    identical(self, Cut { ..old self, trail: @trail, tip: @tip })
  }

// The glue looks for the nearest clay each time that it has gone this far.
const stride = 2.0

pub fn Cut.new(original: Lump, axes: Axes, landing: Point, radius: F64, is_glue: Bool) -> Cut {
  claim result.is_glue == is_glue and identical(result.radius, radius)
  claim identical(result.original, original)

  var cut = Cut { is_glue, radius, axes, original, trail: Trail(), tip: landing }
  cut.extend_to(landing)
  cut
}

pub fn Cut.follow(edit self, pointer: Spot) {
  from = @axes.seen(@tip).xy()
  to = @axes.seen(limited(@axes.point_at(pointer, 0.0), 2.0 * room_radius)).xy()
  strides = ((to - from).length() / stride).ceil().to_int_clamped(0, 100)
  for done in 1..=strides {
    ahead = @axes.point_at(from.mix(to, F64(done) / F64(strides)), @tip.dot(@axes.toward))
    @extend_to(if @is_glue { @clinging(ahead) } else { ahead })
  }
}

// Whether this cut's tool, along its path so far, may turn the one clay into the other.
pub spec fn Cut.leads(self, before: Clay, after: Clay) -> Bool {
  before == @original.clay
    and if @is_glue {
      is_glued_from(after, before, @trail)
    } else {
      is_punched_from(after, before, @trail)
    }
}

pub fn Cut.outcome(self) -> Lump {
  claim @leads(@original.clay, result.clay)
  claim if result.clay == @original.clay {
    identical(result, @original)
  } else {
    not result.is_handmade
  }

  after = if @is_glue {
    surgery.glued(@original, @trail)
  } else {
    surgery.punched(@original, @trail)
  }

  // Even a miss changes the depths in the air, which would pass for a step to undo.
  if after.clay == @original.clay { @original } else { after }
}

// Glue drifts toward or away from the eye, to meet the clay that it looks as if it's touching.
fn Cut.clinging(self, ahead: Point) -> Point {
  nearest = aim.nearest_clay(@original, @axes, ahead) else return ahead
  drift = @axes.toward * (nearest - ahead).dot(@axes.toward)
  ahead + limited(drift, 1.5 * (ahead - @tip).length())
}

fn Cut.extend_to(edit self, next: Point) {
  if @is_glue {
    @trail.add_rope(@tip, next, @radius)
  } else {
    @trail.add_slot(@tip, next, @radius, @axes.toward)
  }

  @tip = next
}
