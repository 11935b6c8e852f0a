import random
import vectors { vec2, vec3 }

import ../picture/camera { Camera }
import ../rules/holes
import ./helpers { any_radius, made, recount }
import ./shapes { Shape }

// A click or a short drag of the punch, at any size and from any side.
fn any_trail(seed: u64) -> Trail {
  var rng = random.new(seed), trail = Trail()
  axes = Camera { yaw: 6.3 * rng.float(), pitch: 3.0 * rng.float() - 1.5 }.axes()
  from = vec2(rng.float() - 0.5, rng.float() - 0.5) * 14.0
  to = from + vec2(rng.float() - 0.5, rng.float() - 0.5) * F64(8 * rng.below(2))
  radius = any_radius(:punch, edit rng)
  trail.add_slot(axes.point_at(from, 0.0), axes.point_at(to, 0.0), radius, axes.toward)
  trail
}

fn touches_clay(lump: Lump, cell: Int) -> Bool { steps.any(step => lump.clay.filled[cell + step]) }

// README.md's rule, done the slow way: put back a whole layer of cells, and count again.
fn has_pinhole(after: Lump, before: Lump, trail: Trail) -> Bool {
  var coated = copy after.clay.filled
  for cell in before.clay.cells() {
    if trail.depth[cell] < 0.5 and touches_clay(after, cell) { coated[cell] = true }
  }

  holes.count(coated).tunnels < after.clay.counts.tunnels
}

test "no punch leaves a tunnel that's too small to see, or changes clay far from its path" (
  shape: Shape,
  seed: u32,
) {
  set_time_limit(5m)
  var lump = made(shape)
  for turn in 0..4 {
    trail = any_trail(4 * u64(seed) + u64(turn))
    after = punched(lump, trail)
    expect not has_pinhole(after, lump, trail)
    expect after.clay.counts.cavities <= lump.clay.counts.cavities

    // Beyond the rounded lip, clay only goes as a crumb that has been cut loose.
    lost = lump.clay.cells().filter(cell => not after.clay.filled[cell])
    expect lost.all(cell => trail.depth[cell] > -1.2 or not touches_clay(after, cell))
    expect after.depth.map(it => it > 0.0) == after.clay.filled
    lump = after
  }
}

// A short rope of glue, of any size, that may be anywhere in the room or partly outside it.
fn any_rope(edit rng: random.Rng) -> Trail {
  var trail = Trail()
  from = vec3(rng.float() - 0.5, rng.float() - 0.5, rng.float() - 0.5) * 24.0
  to = from + vec3(rng.float() - 0.5, rng.float() - 0.5, rng.float() - 0.5) * F64(16 * rng.below(2))
  trail.add_rope(from, to, any_radius(:glue, edit rng))
  trail
}

// How many cells each piece has, or each region of air.
fn region_sizes(lump: Lump, kind: Bool) -> List<Int> {
  found = regions.find(lump.clay.filled, kind)
  List.filled_by(found.seeds.size, label => found.labels.count(it => it == label))
}

// Whether the glue, just as it falls, would leave a count hanging on a chink or on a slight join.
fn needs_mending(lump: Lump, trail: Trail) -> Bool {
  depth = combined(lump, trail, joined)
  plain = Lump.from_depth(depth)

  // It's pared in two steps, since one join that breaks and one hole that opens would cancel out.
  pared = [0.1, 0.2].map(layer => Lump.from_depth(depth.map(it => it - layer)))
  hangs_on_chinks(plain, trail) or pared.any(it => it.clay.counts != plain.clay.counts)
}

test "glue leaves no crumb or bubble, and beyond its fillet it only fills bubbles and mends" {
  set_time_limit(5m)
  seed = each(0..40)
  var lump = made(Shape.all[seed % 5]), rng = random.new(seed)
  for _ in 0..6 {
    trail = any_rope(edit rng)
    after = glued(lump, trail)
    expect (region_sizes(after, true) + region_sizes(after, false)).all(size => size >= 6)
    gained = after.clay.cells().filter(cell => not lump.clay.filled[cell])
    for cell in gained.filter(cell => trail.depth[cell] <= -1.2) {
      is_mend = needs_mending(lump, trail) and lump.depth[cell] > -0.5
      expect is_mend or steps.all(step => after.clay.filled[cell + step])
    }

    expect after.depth.map(it => it > 0.0) == after.clay.filled
    lump = after
  }
}

// A stroke of glue that starts and ends within a few widths of the clay, so that it often grazes
// it.
fn any_graze(lump: Lump, edit rng: random.Rng) -> Trail {
  cells = lump.clay.cells()
  ends = List.filled_by(2, _ => {
    aside = vec3(rng.float() - 0.5, rng.float() - 0.5, rng.float() - 0.5) * 10.0
    position(cells[rng.below(cells.size)]) + aside
  })

  var trail = Trail()
  trail.add_rope(ends[0], ends[min(rng.below(4), 1)], any_radius(:glue, edit rng))
  trail
}

// How far it is from a cell of air to the skin, on the way to a neighbor.
fn to_skin(lump: Lump, cell: Int, step: Int) -> F64 {
  if not lump.clay.filled[cell + step] { return 99.0 }
  (air, clay) = (-lump.depth[cell], lump.depth[cell + step])
  (position(cell + step) - position(cell)).length() * air / (air + clay)
}

// README.md's rule, done the slow way: fill every chink near the path, and count again.
fn hangs_on_chinks(lump: Lump, trail: Trail, scale: F64 = 1.0) -> Bool {
  coated = List.filled_by(cell_count, cell => {
    if trail.depth[cell] < -3.0 or not grid.is_in_room(cell) { return lump.clay.filled[cell] }
    lump.depth[cell] > -0.1 * scale
      or steps.any(step => to_skin(lump, cell, step) + to_skin(lump, cell, -step) < 0.8 * scale)
  })

  holes.count(coated) != lump.clay.counts
}

test "no glue leaves a tunnel or a crack that's too small to see" (shape: Shape, seed: u32) {
  set_time_limit(5m)
  var lump = made(shape), rng = random.new(seed)
  for _ in 0..4 {
    trail = any_graze(lump, edit rng)
    after = glued(lump, trail)

    // One that was there before may stay, though the fillet has narrowed it a little.
    expect not hangs_on_chinks(after, trail) or hangs_on_chinks(lump, trail, scale: 1.5)
    lump = after
  }
}

// Its faces pass just under a layer of cells, so the glue's fillet spreads as far as it ever can.
fn slab(point: Point) -> F64 { min(8.0 - point.length(), 1.99 - point.z.abs()) }

test "a pinhole, a bubble or a crack that the glue doesn't reach is kept" (seed: u32) {
  set_time_limit(5m)
  var rng = random.new(seed)
  flaws = [
    Lump.shaped(point => min(slab(point), point.xy().length() - 0.05)),
    Lump.shaped(point => min(slab(point), point.length() - 0.05)),
    Lump.shaped(point => min(slab(point), (point.x + 0.25).abs() - 0.3)),
  ]
  expect flaws.map(recount) == [(1, 1, 0), (1, 0, 1), (2, 0, 0)]
  for lump in flaws {
    // The dab stops from 1.2 to 3 widths short of the flaw, so its fillet doesn't get there.
    radius = any_radius(:glue, edit rng)
    at = vec3(radius + 1.2 + 1.8 * rng.float(), rng.float() - 0.5, 4.0 * rng.float() - 2.0)
    var trail = Trail()
    trail.add_rope(at, at, radius)
    expect recount(glued(lump, trail)) == recount(lump)
  }
}

test "a dab of glue that's nearly all outside the room leaves nothing" {
  var trail = Trail()
  trail.add_rope(vec3(0.0, 0.0, 16.2), vec3(0.0, 0.0, 16.2), 1.3)
  expect grid.flagged_cells(grid.cells_where(_ => true)).any(cell => trail.depth[cell] > 0.0)
  expect glued(made(:ball), trail).clay == made(:ball).clay
}

test "a thread that the punch cuts loose is left whole, if its far end is out of reach" {
  thread = Lump.shaped(point => min(0.4 - point.xy().length(), 4.5 - point.z.abs()))
  var trail = Trail()
  trail.add_slot(vec3(0.0, 0.0, -3.0), vec3(0.0, 0.0, -3.0), 2.5, vec3(1.0, 0.0, 0.0))
  after = punched(thread, trail)
  expect after.clay.size == 5 and after.depth.count(it => it > 0.1) == 5
}
