import random
import ./path
import ./samples { random_shot }

// Returns the most that any motor uses of a limit, at nine points across the cell.
fn peak_load(segment: Segment, motors: [Motor], cell: Cell, entry: F64, exit: F64) -> F64 {
  var peak = 0.0
  for step in 0..=8 {
    part = cell.from + (cell.to - cell.from) * F64(step) / 8.0
    energy = entry + (exit - entry) * F64(step) / 8.0
    for axis, cubic in segment.axes {
      slope = cubic.slope(part) / segment.length
      acceleration = slope * (exit - entry) / (2.0 * cell.length)
        + cubic.bend(part) / segment.length.powi(2) * energy
      peak = max(peak, slope.abs() * energy.abs().sqrt() / motors[axis].speed)
      peak = max(peak, acceleration.abs() / motors[axis].acceleration)
    }
  }

  peak
}

test "every entry under the cap has an exit, and what a cell allows is within limits all through" (
  seed: u32,
) {
  var rng = random.new(seed)
  shot = random_shot(edit rng)
  motors = shot.axes.map(axis => Motor {
    speed: F64(axis.max_speed) / 24.0,
    acceleration: F64(axis.max_acceleration) / 576.0,
  })

  segment = path.fit(shot)[0]
  for cell in cut(segment, motors) {
    var entry = cell.entry_cap.energy * if rng.chance(0.5) { 1.0 } else { rng.float() }
    for ramp in cell.backward { entry = min(entry, ramp.reach(cell.exit_cap.energy)) }

    var lowest = 0.0, highest = cell.exit_cap.energy
    for ramp in cell.backward { lowest = max(lowest, ramp.need(entry)) }
    for ramp in cell.forward { highest = min(highest, ramp.reach(entry)) }
    expect lowest <= highest * (1.0 + 1e-9)
    expect peak_load(segment, motors, cell, entry, lowest) <= 1.0 + 1e-6
    expect peak_load(segment, motors, cell, entry, highest) <= 1.0 + 1e-6
  }
}

test "a cell is crossed at a constant acceleration" {
  open = Cap { energy: 9.0, bound: none }
  cell = Cell { from: 0.5, to: 1.0, length: 4.0, entry_cap: open, exit_cap: open }
  expect cell.duration(1.0, 9.0) == 2.0
  expect [0.0, 0.5, 1.0].map(share => cell.part_at(1.0, 9.0, share)) == [0.5, 0.6875, 1.0]
  expect cell.duration(0.0, 0.0) == F64.infinity()
}
