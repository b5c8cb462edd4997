// Cuts the path into short cells, and turns the motors' limits into limits on each cell.
//
// An *energy* is the square of the speed along the path, with time counted in frames. Acceleration
// along the path is constant in a cell, so the energy changes linearly from its entry to its exit,
// and every motor limit is a linear bound on those two. The bounds hold all through the cell, and
// not only at its ends. In a cell that has a lead, all that is so of the lead's travel instead.
import ./lead { Gearing, Lead }
import ./path { Cubic, Segment }

const cells_per_segment = 256
const max_swing = 0.02  // how much of its limit an acceleration may change by across a cell
const max_pieces = 8

pub type Quantity = speed | acceleration

// Names one limit of one motor.
pub data Bound { axis: Size, quantity: Quantity }

// A motor's limits, in ticks and frames.
pub data Motor { speed: F64, acceleration: F64 }

// The most energy that a point may have. It has no bound where the shot itself calls for a stop.
pub data Cap { energy: F64, bound: Bound? }

// The energy at one end of a cell is at most `gain` times that at the other, plus `extra`.
pub data Ramp { gain: F64, extra: F64, bound: Bound }

pub data Cell {
  from: F64,  // as a part of its segment, from 0 to 1
  to: F64,
  length: F64,  // along the path, or the lead's travel if there is one
  entry_cap: Cap,
  exit_cap: Cap,
  lead: Lead? = none,
  forward: List<Ramp> = [],   // bounds on the exit, given the entry
  backward: List<Ramp> = [],  // bounds on the entry, given the exit
}

pub fn Ramp.reach(self, energy: F64) -> F64 { @gain * energy + @extra }

// Returns the least energy from which this ramp reaches `energy`. It may be negative.
pub fn Ramp.need(self, energy: F64) -> F64 { (energy - @extra) / @gain }

fn Cap.holds_acceleration(self, energy: F64) -> Bool {
  energy >= @energy and @bound?.quantity == :acceleration
}

fn Cap.lower(edit self, energy: F64, bound: Bound) {
  if energy < @energy { self = Cap { energy, bound } }
}

pub fn cut(segment: Segment, motors: [Motor]) -> List<Cell> {
  if segment.length == 0.0 { return [] }
  List.filled_by(cells_per_segment, index => Cell(segment, motors, edge(index), edge(index + 1)))
}

// Splits each cell whose length costs `profile` time.
pub fn refine(
  take cells: List<Cell>,
  profile: [F64],
  segment: Segment,
  motors: [Motor],
) -> List<Cell> {
  var refined = List<Cell>()
  for at, cell in take cells {
    pieces = cell.pieces_needed(segment, motors, profile[at], profile[at + 1])
    if pieces == 1 {
      refined.push(cell)
      continue
    }

    edges = List.filled_by(
      pieces,
      piece => cell.from + (cell.to - cell.from) * F64(piece) / F64(pieces),
    ) + [cell.to]
    for piece in 0..pieces {
      refined.push(Cell(segment, motors, edges[piece], edges[piece + 1]))
    }
  }

  refined
}

fn Cell.pieces_needed(self, segment: Segment, motors: [Motor], entry: F64, exit: F64) -> Int {
  // Unlike a cap for speed, one for acceleration can be far lower than a shorter cell's would be.
  if @entry_cap.holds_acceleration(entry) or @exit_cap.holds_acceleration(exit) {
    return max_pieces
  }

  // A motor that's at its limit at one end of the cell falls short of it at the other.
  (first, last) = (entry * @entry_gear(), exit * @exit_gear())
  push = (last - first) / (2.0 * @length)
  var swing = 0.0
  for axis, cubic in segment.axes {
    if cubic.rise == 0.0 { continue }
    for Gearing { slopes, bends } in @gearings(cubic, segment.length) {
      change = (slopes.2 - slopes.0) * push + bends.1 * last - bends.0 * first
      swing = max(swing, change.abs() / motors[axis].acceleration)
    }
  }

  (swing / max_swing).ceil().to_int_clamped(1, max_pieces)
}

fn Cell.new(segment: Segment, motors: [Motor], from: F64, to: F64) -> Cell {
  open = Cap { energy: F64.infinity(), bound: none }
  var cell = Cell {
    from,
    to,
    length: (to - from) * segment.length,
    entry_cap: open,
    exit_cap: open,
  }

  if cell.best_lead(segment, motors) is some(lead) {
    cell.lead = lead
    cell.length *= lead.mean()
  }

  for axis, cubic in segment.axes {
    if cubic.rise == 0.0 { continue }
    for gearing in cell.gearings(cubic, segment.length) {
      cell.limit_speed(gearing, motors[axis].speed, axis)
      cell.limit_acceleration(gearing, motors[axis].acceleration, axis)
    }
  }

  cell.cap_where_ramps_cross()
  cell.forward = needed_ramps(cell.forward, cell.entry_cap, cell.exit_cap)
  cell.backward = needed_ramps(cell.backward, cell.exit_cap, cell.entry_cap)
  cell
}

// Cells are shortest near the keys, where the crane starts, stops and turns back.
fn edge(index: Int) -> F64 {
  even = F64(index) / F64(cells_per_segment)
  even * even * (3.0 - 2.0 * even)
}

// The axis with the most to do leads, if the crane may be going much too fast to stop within the
// segment, and following that axis takes away most of the bend. The rest is the path's real curve.
fn Cell.best_lead(self, segment: Segment, motors: [Motor]) -> Lead? {
  moving = segment.moving_axes()
  busiest = moving.max_by(axis => segment.axes[axis].rise.abs() / motors[axis].acceleration)
    else panic("an axis moves in a segment that has cells")
  cubic = segment.axes[busiest]

  from_rest = (2.0 * cubic.rise.abs() / motors[busiest].acceleration).sqrt()
  if moving.any(axis => segment.axes[axis].rise.abs() / motors[axis].speed > from_rest / 4.0) {
    return none
  }

  lead = try Lead.of(@gearing(cubic, segment.length))
  var plain_bend = 0.0, led_bend = 0.0
  for axis in moving {
    gearing = @gearing(segment.axes[axis], segment.length)
    plain_bend = max(plain_bend, gearing.top_bend() / motors[axis].acceleration)
    for led in lead.follow(gearing, @length * lead.mean()) {
      led_bend = max(led_bend, led.top_bend() / motors[axis].acceleration)
    }
  }

  if led_bend * lead.mean().powi(2) < plain_bend / 4.0 { lead } else { none }
}

// These turn an energy at one end of the cell into the square of the speed along its `length`.
fn Cell.entry_gear(self) -> F64 {
  if @lead is some(lead) { lead.first.powi(2) } else { 1.0 }
}

fn Cell.exit_gear(self) -> F64 {
  if @lead is some(lead) { lead.last.powi(2) } else { 1.0 }
}

// An axis is within its limits if it would be with each of these.
fn Cell.gearings(self, cubic: Cubic, segment_length: F64) -> List<Gearing> {
  gearing = @gearing(cubic, segment_length)
  if @lead is some(lead) { lead.follow(gearing, @length) } else { [gearing] }
}

fn Cell.gearing(self, cubic: Cubic, segment_length: F64) -> Gearing {
  first = cubic.slope(@from) / segment_length
  last = cubic.slope(@to) / segment_length
  squared = segment_length * segment_length
  bends = (cubic.bend(@from) / squared, cubic.bend(@to) / squared)
  middle = first + bends.0 * ((@to - @from) * segment_length) / 2.0
  Gearing { slopes: (first, middle, last), bends }
}

// The axis's speed is slope × √energy. A straight line lies above the slope, and the caps are on a
// tangent to the convex curve of energies that this line allows.
fn Cell.limit_speed(edit self, gearing: Gearing, limit: F64, axis: Size) {
  (first, middle, last) = (gearing.slopes.0.abs(), gearing.slopes.1.abs(), gearing.slopes.2.abs())
  bulge = max(0.0, middle - (first + last) / 2.0) / 2.0
  steepest = max(first, last) + bulge
  energy = (limit / steepest).powi(2)
  bound = Bound { axis, quantity: :speed }
  @entry_cap.lower(energy * (3.0 - 2.0 * (first + bulge) / steepest) / @entry_gear(), bound)
  @exit_cap.lower(energy * (3.0 - 2.0 * (last + bulge) / steepest) / @exit_gear(), bound)
}

// The axis's acceleration is slope × (exit - entry) / (2 × length) + bend × energy. That's a
// quadratic across the cell, so it's enough to limit its three Bernstein coefficients.
fn Cell.limit_acceleration(edit self, gearing: Gearing, limit: F64, axis: Size) {
  span = 2.0 * @length
  (first, middle, last) =
    (gearing.slopes.0 / span, gearing.slopes.1 / span, gearing.slopes.2 / span)
  (entry_bend, exit_bend) = gearing.bends
  bound = Bound { axis, quantity: :acceleration }
  @limit_sum(entry_bend - first, first, limit, bound)
  @limit_sum(exit_bend / 2.0 - middle, entry_bend / 2.0 + middle, limit, bound)
  @limit_sum(-last, exit_bend + last, limit, bound)
}

// Keeps `of_entry` × entry + `of_exit` × exit between -limit and limit.
fn Cell.limit_sum(edit self, of_entry: F64, of_exit: F64, limit: F64, bound: Bound) {
  (entry, exit) = (of_entry.abs() * @entry_gear(), of_exit.abs() * @exit_gear())
  if of_entry * of_exit < 0.0 {
    @forward.push(Ramp { gain: entry / exit, extra: limit / exit, bound })
    @backward.push(Ramp { gain: exit / entry, extra: limit / entry, bound })
  } else {
    // Here one end could go faster if the other went slower. Both get the same cap instead, so
    // that more energy at one point never allows less at another, which the passes rely on.
    @entry_cap.lower(limit / (entry + exit), bound)
    @exit_cap.lower(limit / (entry + exit), bound)
  }
}

// On a curve, above some energy, one motor can't brake as hard as another needs it to.
fn Cell.cap_where_ramps_cross(edit self) {
  for forward in @forward {
    for backward in @backward {
      closing = 1.0 - forward.gain * backward.gain
      if closing < 1e-14 { continue }  // They're parallel, but for rounding, or they draw apart.
      @entry_cap.lower(backward.reach(forward.extra) / closing, backward.bound)
      @exit_cap.lower(forward.reach(backward.extra) / closing, forward.bound)
    }
  }
}

// Leaves out each ramp that the far cap or another ramp makes needless, which is nearly all.
fn needed_ramps(ramps: [Ramp], near: Cap, far: Cap) -> List<Ramp> {
  var needed = List<Ramp>(), lowest = F64.infinity()
  for ramp in ramps.sorted_by(ramp => ramp.extra) {
    if ramp.extra < far.energy and ramp.reach(near.energy) < lowest {
      lowest = ramp.reach(near.energy)
      needed.push(ramp)
    }
  }

  needed
}

// Returns how many frames the cell takes. That's infinite if the crane is at rest at both ends.
pub fn Cell.duration(self, entry: F64, exit: F64) -> F64 {
  2.0 * @length / ((entry * @entry_gear()).sqrt() + (exit * @exit_gear()).sqrt())
}

// Returns how far along its segment the crane is, after the given share of the cell's duration.
pub fn Cell.part_at(self, entry: F64, exit: F64, share: F64) -> F64 {
  (first, last) = ((entry * @entry_gear()).sqrt(), (exit * @exit_gear()).sqrt())
  covered = share * (2.0 * first + (last - first) * share) / (first + last)
  @from + (@to - @from) * if @lead is some(lead) { lead.path_share(covered) } else { covered }
}
