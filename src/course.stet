// The whole path, cut into cells, with the fastest way along it. It stops at each held key.
// The marks' numbers play no part here, so a refusal's offer has the same course as its shot.
import ./cells { Cap, Cell, Motor }
import ./leg { Leg, fastest_under }
import ./path { Segment }
import ./search { nearest }
import ./shot { Axis, Places, Shot, grain, max_frame, max_places }

pub data Course {
  segments: List<Segment>,
  cells: List<Cell>,
  key_boundaries: List<Size>,  // for each key, how many cells come before it
  caps: List<Cap>,             // for each boundary
  fastest: List<F64>,          // the profile of the quickest move
}

// What this axis's limits allow in one frame leaves no room to round its positions.
pub data LimitTooFine { axis: Text }

// How much room a move leaves for its rows to be rounded, from the quickest to the slowest.
pub type Room =
  | usual       // only what nine places need
  | for_limits  // the least that's sure to keep the limits
  | for_turns   // enough to go by way of a turn that has more places, between two rows

// How many times the cells are split where the quickest move needs it.
const refinements = 3

// The share of each limit that's left unused, to cover rounding in the passes.
const headroom = 1e-6

// Returns how many ticks a nine-place row can be from the true path: half a tick, a rounding error
// in the position, and the distance that's covered in a rounding error of the time. It mustn't
// depend on the marks, or frames that were offered could stop working once they're asked for.
fn row_error(travel: F64, motor: Motor) -> F64 {
  if travel == 0.0 { return 0.0 }
  top_speed = min(motor.speed, (2.0 * motor.acceleration * travel).sqrt())
  0.5 + F64.epsilon() * (32.0 * travel + 4.0 * F64(max_frame) * top_speed)
}

// Returns the limits that an axis's nine-place rows have to stay under, to leave that room.
fn limits_before_rounding(shot: Shot, axis: Axis, places: Places, room: Room) -> Motor {
  fps = shot.frames_per_second()
  (speed, acceleration) = (F64(axis.max_speed) / fps, F64(axis.max_acceleration) / (fps * fps))
  if room is :usual or axis.travel() == 0 { return Motor { speed, acceleration } }

  // Rounding adds at most one of the last place to a step, and two to a change of step.
  (rate, unit) = (i128(shot.fps.units), grain(places))
  step = i128(axis.max_speed) * 1000 / (rate * unit)
  change = i128(axis.max_acceleration) * 1_000_000 / (rate * rate * unit)
  match room {
    // Both are then whole numbers. So a step that's under n ends up no more than n, and so does a
    // change that's under n - 1.
    :for_limits if step >= 1 and change >= 2 => Motor {
      speed: F64(step * unit),
      acceleration: F64((change - 1) * unit),
    }
    :for_turns if step >= 2 and change >= 4 => Motor {
      speed: speed - F64(unit),
      acceleration: acceleration - F64(2 * unit),
    }
    else => fail LimitTooFine { axis: axis.name }
  }
}

// Returns the limits to plan with. They're a little under the real ones, so that the rows keep
// within those even after they've been rounded.
fn motor_of(shot: Shot, axis: Axis, places: Places, room: Room) -> Motor {
  limits = limits_before_rounding(shot, axis, places, room)

  // A step is the difference of two positions, and a change of step counts four.
  error = row_error(F64(axis.travel()), limits)
  if 2.0 * error > limits.speed / 2.0 or 4.0 * error > limits.acceleration / 2.0 {
    fail LimitTooFine { axis: axis.name }
  }

  Motor {
    speed: limits.speed * (1.0 - headroom) - 2.0 * error,
    acceleration: limits.acceleration * (1.0 - headroom) - 4.0 * error,
  }
}

pub fn Course.new(shot: Shot, places: Places = max_places, room: Room = :usual) -> Course {
  motors = shot.axes.map(axis => motor_of(shot, axis, places, room))
  segments = path.fit(shot)
  var course = assemble(shot, segments, segments.map(segment => cells.cut(segment, motors)))
  for _ in 0..refinements { course = refined(shot, course, motors) }
  course.leave_room_to_wait(shot)
  course
}

// A shared way may be given any number of frames, so the crane has to start it slowly enough to
// stop a cell short of the hold. That costs it the braking distance of one very short cell.
fn Course.leave_room_to_wait(edit self, shot: Shot) {
  if shot.has_only_frames() { return }

  var caps = @fastest, from = 0
  for key in 1..shot.keys.size {
    if shot.is_way_shared(key) {
      leg = @leg(from, key)
      caps[@key_boundaries[from]] = nearest(
        leg.ceiling[0],
        0.0,
        entry => leg.duration(leg.slowest(entry, 0.0)) == F64.infinity(),
      )
    }

    if shot.is_timed(key) { from = key }
  }

  @fastest = fastest_under(@cells, caps)
}

fn refined(shot: Shot, course: Course, motors: [Motor]) -> Course {
  assemble(shot, course.segments, List.filled_by(course.segments.size, key => {
    leg = course.leg(key, key + 1)
    cells.refine(leg.cells, leg.ceiling, course.segments[key], motors)
  }))
}

fn assemble(shot: Shot, segments: [Segment], take cells_by_segment: List<List<Cell>>) -> Course {
  stop = Cap { energy: 0.0, bound: none }
  var all_cells = List<Cell>(), key_boundaries: List<Size> = [0], caps: List<Cap> = [stop]
  for key, segment_cells in take cells_by_segment {
    is_held = shot.keys[key].hold is not none
    if is_held or (key > 0 and path.stops_between(segments[key - 1], segments[key])) {
      caps[all_cells.size] = stop
    }

    for cell in take segment_cells {
      edit cap = caps[all_cells.size]
      if cell.entry_cap.energy < cap.energy { cap = cell.entry_cap }
      caps.push(cell.exit_cap)
      all_cells.push(cell)
    }

    key_boundaries.push(all_cells.size)
  }

  caps[all_cells.size] = stop
  fastest = fastest_under(all_cells, caps.map(cap => cap.energy))
  Course { segments, cells: all_cells, key_boundaries, caps, fastest }
}

pub fn Course.leg(self, from_key: Int, to_key: Int) -> Leg {
  (from, to) = (@key_boundaries[from_key], @key_boundaries[to_key])
  Leg { cells: @cells[from..to], ceiling: @fastest[from..to + 1] }
}
