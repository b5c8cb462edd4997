// Stretches each leg between two beats to take exactly its frames.
//
// A *pace* is a speed as a share of the quickest move's at the same point. At a steady pace, the
// move looks like the quickest one played slowly, so it eases in and out.
import ./beat { Beat }
import ./course { Course }
import ./leg { Leg, fastest_under }
import ./search { nearest }
import ./timing { Timing }
import ./window { Window }

// Returns timings from the first key to the last. The beats come from `sharing.settle`.
pub fn timings(course: Course, beats: [Beat]) -> List<Timing> {
  last = beats[beats.size - 1]
  last_key = course.key_boundaries.size - 1
  var exit = natural_energy(course, beats, beats.size - 1)
  var found: List<Timing> = [
    timing.flat_out(course.leg(last.key, last_key), last.key, last_key, exit),
  ]

  // This goes backward, because every energy in a beat's window can be reached from the one before.
  for at in reverse 1..beats.size {
    (from, to) = (beats[at - 1], beats[at])
    found.push(timing.holding(to.key, to.hold))
    way = time_way(course, from, to, natural_energy(course, beats, at - 1), exit)
    exit = way.profile[0]
    found.push(way)
  }

  found.push(timing.holding(0, beats[0].hold))
  found.push(timing.waiting(0, beats[0].arrival))
  found.reversed()
}

// The way ends with `exit`, and starts with as near to `wanted` as it can.
fn time_way(course: Course, from: Beat, to: Beat, wanted: F64, exit: F64) -> Timing {
  leg = course.leg(from.key, to.key)
  frames = to.arrival - from.departure()
  if to.way is :quickest {
    entry =
      nearest(wanted, from.window().high, entry => is_quick_enough(leg, entry, 0.0, F64(frames)))
    return timing.flat_out(leg, from.key, to.key, entry, given: frames)
  }

  profile = stretch(leg, F64(frames), from.window(), wanted, exit)
  timing.exactly(leg, from.key, to.key, profile, frames)
}

fn is_quick_enough(leg: Leg, entry: F64, exit: F64, frames: F64) -> Bool {
  leg.duration(leg.fastest(entry, exit)) <= frames
}

// Returns how many times longer than in the quickest move the leg up to a beat takes.
fn slowdown(course: Course, beats: [Beat], at: Int) -> F64 {
  if at == 0 or at == beats.size { return 1.0 }
  leg = course.leg(beats[at - 1].key, beats[at].key)
  if leg.cells.is_empty() { return 1.0 }
  F64(beats[at].arrival - beats[at - 1].departure()) / leg.duration(leg.ceiling)
}

// Returns the energy in a beat's window that's nearest to a pace between those on its two sides.
fn natural_energy(course: Course, beats: [Beat], at: Int) -> F64 {
  beat = beats[at]
  pace = 2.0 / (slowdown(course, beats, at) + slowdown(course, beats, at + 1))
  energy = course.fastest[course.key_boundaries[beat.key]] * pace * pace
  energy.clamp(beat.window().low, beat.window().high)
}

// Returns a profile that takes `frames`, ends with `exit`, and starts within `entries`, as near to
// `wanted` as it can.
fn stretch(leg: Leg, frames: F64, entries: Window, wanted: F64, exit: F64) -> List<F64> {
  if leg.cells.is_empty() { return [0.0] }

  entry = choose_entry(leg, frames, entries, wanted, exit)
  floor = leg.slowest(entry, exit)
  ceiling = leg.fastest(min(floor[0], entries.high), exit)
  blend = Blend { leg, floor, ceiling, times: timing.times_along(leg, leg.ceiling) }
  blend.profile(nearest(0.0, 1e30, cruise => leg.duration(blend.profile(cruise)) <= frames))
}

// Raises `wanted` until the leg can be quick enough, then lowers it until it can be slow enough.
// It may end up below what `exit` needs as a run-up, and then the slowest profile starts higher.
fn choose_entry(leg: Leg, frames: F64, entries: Window, wanted: F64, exit: F64) -> F64 {
  most = leg.fastest(entries.high, exit)[0]
  least = min(most, leg.slowest(entries.low, exit)[0])
  quick_enough =
    nearest(wanted.clamp(least, most), most, entry => is_quick_enough(leg, entry, exit, frames))
  nearest(
    quick_enough,
    min(entries.low, most),
    entry => leg.duration(leg.slowest(entry, exit)) >= frames,
  )
}

// The profiles between a leg's slowest and its fastest, which have the same two ends.
data Blend { leg: Leg, floor: [F64], ceiling: [F64], times: List<F64> }

// The share of a leg over which the pace at a mark gives way to the leg's own. Changing it at once
// would be within the limits, but would show as a jolt.
const easing = 1.0 / 3.0

// Aims for `cruise` times the quickest move's energy. As that goes up from 0, the result goes from
// the floor to the ceiling.
fn Blend.profile(self, cruise: F64) -> List<F64> {
  last = @leg.cells.size
  (entry, exit) = (@share_at_end(0, cruise), @share_at_end(last, cruise))
  aims = List.filled_by(last + 1, at => {
    progress = @times[at] / @times[last]
    (end, distance) = if progress < 0.5 { (entry, progress) } else { (exit, 1.0 - progress) }
    weight = min(1.0, distance / easing)
    min(@ceiling[at], @leg.ceiling[at] * (weight * cruise + (1.0 - weight) * end))
  })

  var profile = fastest_under(@leg.cells, aims)
  for at, edit energy in profile { energy = min(max(energy, @floor[at]), @ceiling[at]) }
  profile
}

// Easing starts from at most ten times the cruising pace, so that a cruise of 0 gives the floor.
fn Blend.share_at_end(self, at: Int, cruise: F64) -> F64 {
  if @leg.ceiling[at] == 0.0 {
    cruise
  } else {
    min(@ceiling[at] / @leg.ceiling[at], 100.0 * cruise)
  }
}
