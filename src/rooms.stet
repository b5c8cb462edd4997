// Rounding the rows can take a motor over its limits. So a move is planned with lower ones, which
// leave *room* for that. The more room it leaves, the slower it is.
import ./cells { Motor }
import ./fine_keys
import ./shot { Axis, Places, Shot, grain, max_frame, max_places }

// What this axis's limits allow in one frame leaves no room to round its positions.
pub data LimitTooFine { axis: Text }

pub type Room =
  | usual       // only what nine places need, which often does for fewer too
  | for_limits  // the least that's sure to keep the limits
  | for_turns   // enough to go by way of a turn that has more places, between two rows

// The share of each limit that's left unused, to cover rounding in the passes.
const headroom = 1e-6

// Returns the rooms that the shot may need, from the quickest to the slowest.
pub fn to_try(shot: Shot, places: Places) -> List<Room> {
  if places == max_places { return [:usual] }

  has_fine_turn = shot.axes.any(axis => not fine_keys.turns(shot, axis, places).is_empty())
  if has_fine_turn { [:usual, :for_limits, :for_turns] } else { [:usual, :for_limits] }
}

// Returns the limits to plan with, for each axis.
pub fn motors(shot: Shot, places: Places, room: Room) -> List<Motor> {
  shot.axes.map(axis => {
    motor_of(shot, axis, places, room) else fail LimitTooFine { axis: axis.name }
  })
}

// The rows are rounded twice, to nine places and then to `places`, so this leaves room for both.
// It returns none if a limit is too small for either.
fn motor_of(shot: Shot, axis: Axis, places: Places, room: Room) -> Motor? {
  limits = try nine_place_limits(shot, axis, places, room)

  // A step is the difference of two positions, and a change of step counts four.
  error = row_error(F64(axis.travel()), limits)
  if 2.0 * error > limits.speed / 2.0 or 4.0 * error > limits.acceleration / 2.0 { return none }

  Motor {
    speed: limits.speed * (1.0 - headroom) - 2.0 * error,
    acceleration: limits.acceleration * (1.0 - headroom) - 4.0 * error,
  }
}

// Returns the limits that an axis's nine-place rows have to stay under, to leave that room.
fn nine_place_limits(shot: Shot, axis: Axis, places: Places, room: Room) -> Motor? {
  fps = shot.frames_per_second()
  (speed, acceleration) = (F64(axis.max_speed) / fps, F64(axis.max_acceleration) / (fps * fps))
  if room is :usual or axis.travel() == 0 { return Motor { speed, acceleration } }

  // Rounding adds at most one of the last place to a step, and two to a change of step.
  (rate, unit) = (i128(shot.fps.units), grain(places))
  step = i128(axis.max_speed) * 1000 / (rate * unit)
  change = i128(axis.max_acceleration) * 1_000_000 / (rate * rate * unit)
  match room {
    // Both are then whole numbers. So a step that's under n ends up no more than n, and so does a
    // change that's under n - 1.
    :for_limits if step >= 1 and change >= 2 => Motor {
      speed: F64(step * unit),
      acceleration: F64((change - 1) * unit),
    }
    :for_turns if step >= 2 and change >= 4 => Motor {
      speed: speed - F64(unit),
      acceleration: acceleration - F64(2 * unit),
    }
    else => none
  }
}

// Returns how many ticks a nine-place row can be from the true path: half a tick, a rounding error
// in the position, and the distance that's covered in a rounding error of the time. It mustn't
// depend on the marks, or frames that were offered could stop working once they're asked for.
fn row_error(travel: F64, motor: Motor) -> F64 {
  if travel == 0.0 { return 0.0 }
  top_speed = min(motor.speed, (2.0 * motor.acceleration * travel).sqrt())
  0.5 + F64.epsilon() * (32.0 * travel + 4.0 * F64(max_frame) * top_speed)
}
