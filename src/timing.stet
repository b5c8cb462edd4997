// When the crane is where, from one key to a later one.
import ./leg { Leg }
import ./shot { Frame }

// The move would run past the last frame that a shot may have.
pub data TooLong {}

pub data Timing {
  from_key: Size,
  to_key: Size,
  frames: Frame,
  profile: List<F64>,
  times: List<F64>,  // when each boundary is passed, in frames since `from_key`
  is_hold: Bool = false,
}

pub spec fn total_frames(timings: [Timing]) -> Int { timings.sum(timing => timing.frames) }

pub fn as_frame(number: Int) -> Frame { Frame.of(number) else fail TooLong {} }

// Returns the first whole frame at or after `time`.
pub fn frame_after(time: F64) -> Frame {
  time.ceil().to_int(0, shot.max_frame) else fail TooLong {}
}

// Returns when a profile passes each boundary. The sum is compensated (Kahan's), since late in a
// long leg, many short cells would each lose their duration to rounding, and the crane would skip.
pub fn times_along(leg: Leg, profile: [F64]) -> List<F64> {
  var times: List<F64> = [0.0], lost = 0.0
  for at, cell in leg.cells {
    duration = cell.duration(profile[at], profile[at + 1]) + lost
    times.push(times[at] + max(duration, 0.0))
    lost = duration - (times[at + 1] - times[at])
  }

  times
}

// Goes as fast as possible from `entry` to a stop, and rests for what's left of the last frame. If
// the entry was chosen to take `given` frames, it keeps to those despite a rounding error.
pub fn flat_out(
  leg: Leg,
  from_key: Size,
  to_key: Size,
  entry: F64,
  given: Frame? = none,
) -> Timing {
  profile = leg.fastest(entry, 0.0)
  times = times_along(leg, profile)
  frames = given else frame_after(times[leg.cells.size])
  if times[leg.cells.size] > F64(frames) { return exactly(leg, from_key, to_key, profile, frames) }
  Timing { from_key, to_key, frames, profile, times }
}

// The profile has to take `frames`, apart from a rounding error, which this spreads over the leg.
// If the leg has no cells, the crane just waits.
pub fn exactly(
  leg: Leg,
  from_key: Size,
  to_key: Size,
  take profile: List<F64>,
  frames: Frame,
) -> Timing {
  var times = times_along(leg, profile)
  total = times[leg.cells.size]
  for edit time in times[1..] { time = time / total * F64(frames) }
  Timing { from_key, to_key, frames, profile, times }
}

pub fn waiting(key: Size, frames: Frame) -> Timing {
  Timing { from_key: key, to_key: key, frames, profile: [0.0], times: [0.0] }
}

pub fn holding(key: Size, frames: Frame) -> Timing {
  Timing { ..waiting(key, frames), is_hold: true }
}

// Returns the cell that the crane is in at `time`, counted from the leg's first.
pub fn Timing.cell_at(self, time: F64) -> Int {
  require 0.0 <= time < @times[@times.size - 1]

  @times.partition_point(passed => passed <= time) - 1
}
