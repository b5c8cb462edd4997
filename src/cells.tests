import random
import ./samples { near_miss_shot, noisy_shot, random_shot }
import ./shot { Shot }

// Returns the cubic whose acceleration is constant in the cell: its lead's, or the path's length.
fn ruler_of(segment: Segment, cell: Cell) -> Cubic {
  length = segment.length
  lead = cell.lead else return Cubic { rise: length, start_slope: length, end_slope: length }
  segment.axes.first_where(cubic => {
    (cubic.slope(cell.from) / length).abs() == lead.first
      and (cubic.slope(cell.to) / length).abs() == lead.last
  }) else panic("a lead is one of the axes")
}

// Returns how far a cubic goes from one part to another, by Simpson's rule, which is exact here.
fn travel(cubic: Cubic, from: F64, to: F64) -> F64 {
  (to - from) * (cubic.slope(from) + 4.0 * cubic.slope((from + to) / 2.0) + cubic.slope(to)) / 6.0
}

// A cell is too short to meet the bound if it's crossed in under a ten-millionth of a frame. A
// drawn motor may take 240 frames to reach full speed, so it gains 4e-10 of that speed in such a
// cell. The bound allows a millionth of that gain, which is just two of a float's last bits.
//
// A lead's slope is only as precise as its rise. So where the slope has dropped to a hundredth of
// the rise, a cell that takes a hundred times as long is too short as well.
fn is_too_short(frames: F64, ruler: Cubic, cell: Cell) -> Bool {
  frames * min(1.0, ruler.slope(cell.to) / ruler.rise) < 1e-7
}

// Returns the most that any motor uses of a limit, at nine points across the cell.
fn peak_load(segment: Segment, motors: [Motor], cell: Cell, entry: F64, exit: F64) -> F64 {
  ruler = ruler_of(segment, cell)
  first = entry * (ruler.slope(cell.from) / segment.length).powi(2)
  last = exit * (ruler.slope(cell.to) / segment.length).powi(2)
  span = travel(ruler, cell.from, cell.to)
  frames = 2.0 * span.abs() / (first.sqrt() + last.sqrt())
  forgiven_bits = if is_too_short(frames, ruler, cell) { 8.0 } else { 0.0 }
  var peak = 0.0
  for step in 0..=8 {
    part = cell.from + (cell.to - cell.from) * F64(step) / 8.0
    energy = first + (last - first) * travel(ruler, cell.from, part) / span
    for axis, cubic in segment.axes {
      slope = cubic.slope(part) / ruler.slope(part)
      bend = (cubic.bend(part) - slope * ruler.bend(part)) / ruler.slope(part).powi(2)
      acceleration = slope * (last - first) / (2.0 * span) + bend * energy

      // In a cell that's too short, the energies differ only in their last bits, and the last bits
      // of a slope show in the bend that's worked out above.
      bend_scale = cubic.rise * ruler.bend(part) / ruler.slope(part).powi(3)
      last_bit = F64.epsilon() * energy.abs() * ((slope / span).abs() + bend_scale.abs())
      peak = max(peak, slope.abs() * energy.abs().sqrt() / motors[axis].speed)
      peak = max(peak, (acceleration.abs() - forgiven_bits * last_bit) / motors[axis].acceleration)
    }
  }

  peak
}

fn motors_of(shot: Shot) -> List<Motor> {
  shot.axes.map(axis => Motor {
    speed: F64(axis.max_speed) / 24.0,
    acceleration: F64(axis.max_acceleration) / 576.0,
  })
}

fn check_cells(edit rng: random.Rng, segment: Segment, motors: [Motor]) {
  for cell in cut(segment, motors) {
    var entry = cell.entry_cap.energy * if rng.chance(0.5) { 1.0 } else { rng.float() }
    for ramp in cell.backward { entry = min(entry, ramp.reach(cell.exit_cap.energy)) }

    var lowest = 0.0, highest = cell.exit_cap.energy
    for ramp in cell.backward { lowest = max(lowest, ramp.need(entry)) }
    for ramp in cell.forward { highest = min(highest, ramp.reach(entry)) }
    expect lowest <= highest * (1.0 + 1e-9)
    expect peak_load(segment, motors, cell, entry, lowest) <= 1.0 + 1e-6
    expect peak_load(segment, motors, cell, entry, highest) <= 1.0 + 1e-6
  }
}

test "every entry under the cap has an exit, and what a cell allows is within limits all through" (
  seed: u32,
) {
  var rng = random.new(seed)
  shot = random_shot(edit rng)
  check_cells(edit rng, path.fit(shot)[0], motors_of(shot))
}

test "a cell that's two ticks long is crossed at full speed within limits" {
  var rng = random.new(775)
  shot = random_shot(edit rng)
  check_cells(edit rng, path.fit(shot)[0], motors_of(shot))
}

test "what a cell allows between keys that nearly touch is within limits" (seed: u32) {
  set_time_limit(120s)
  var rng = random.new(seed)
  shot = near_miss_shot(edit rng)
  for segment in path.fit(shot) { check_cells(edit rng, segment, motors_of(shot)) }
}

test "what a cell allows is within a nearly still axis's limits" {
  set_time_limit(120s)
  var rng = random.new(each(0..40))
  shot = noisy_shot(edit rng)
  for segment in path.fit(shot) { check_cells(edit rng, segment, motors_of(shot)) }
}

test "a lead crosses its cell at a constant acceleration" {
  cubic = Cubic { rise: 4.0, start_slope: 0.1, end_slope: each(0.1, 11.0) }
  segment = Segment { length: 2.0, axes: [cubic] }
  led = cut(segment, [Motor { speed: 99.0, acceleration: 1.0 }])
    .filter(cell => cell.lead is not none)
  expect led.size > 250
  for cell in led {
    // Energies of 4 and 16 are 1 and 2 segments a frame.
    (first, last) = (cubic.slope(cell.from), 2.0 * cubic.slope(cell.to))
    for share in [0.25, 0.5, 1.0] {
      time = share * cell.duration(4.0, 16.0)
      covered = travel(cubic, cell.from, cell.part_at(4.0, 16.0, share))
      expect (covered - time * (first + (last - first) * share / 2.0)).abs() <= 1e-10 * covered
    }
  }
}

test "a cell is crossed at a constant acceleration" {
  open = Cap { energy: 9.0, bound: none }
  cell = Cell { from: 0.5, to: 1.0, length: 4.0, entry_cap: open, exit_cap: open }
  expect cell.duration(1.0, 9.0) == 2.0
  expect [0.0, 0.5, 1.0].map(share => cell.part_at(1.0, 9.0, share)) == [0.5, 0.6875, 1.0]
  expect cell.duration(0.0, 0.0) == F64.infinity()
}
