// Stretches each leg between two marks to take exactly its frames.
//
// A *pace* is a speed as a share of the quickest move's at the same point. At a steady pace, the
// move looks like the quickest one played slowly, so it eases in and out.
import ./course { Course }
import ./leg { Leg }
import ./schedule { Mark, Window }
import ./search { nearest }
import ./timing { Timing }

// Returns timings from the first key to the last. The marks are `schedule.workable_marks`.
pub fn timings(course: Course, marks: [Mark]) -> List<Timing> {
  last = marks[marks.size - 1]
  last_key = course.key_boundaries.size - 1
  var exit = natural_energy(course, marks, marks.size - 1)
  var found: List<Timing> = [
    timing.flat_out(course.leg(last.key, last_key), last.key, last_key, exit),
  ]

  // This goes backward, because every energy in a mark's window can be reached from the one before.
  for at in reverse 1..marks.size {
    (from, to) = (marks[at - 1], marks[at])
    leg = course.leg(from.key, to.key)
    frames = to.frame - from.frame
    profile = stretch(leg, F64(frames), from.window, natural_energy(course, marks, at - 1), exit)
    exit = profile[0]
    found.push(timing.exactly(leg, from.key, to.key, profile, frames))
  }

  found.reversed()
}

// Returns how many times longer than in the quickest move the leg up to a mark takes.
fn slowdown(course: Course, marks: [Mark], at: Int) -> F64 {
  if at == 0 or at == marks.size { return 1.0 }
  leg = course.leg(marks[at - 1].key, marks[at].key)
  if leg.cells.is_empty() { return 1.0 }
  F64(marks[at].frame - marks[at - 1].frame) / leg.duration(leg.ceiling)
}

// Returns the energy in a mark's window that's nearest to a pace between those on its two sides.
fn natural_energy(course: Course, marks: [Mark], at: Int) -> F64 {
  mark = marks[at]
  pace = 2.0 / (slowdown(course, marks, at) + slowdown(course, marks, at + 1))
  energy = course.fastest[course.key_boundaries[mark.key]] * pace * pace
  energy.clamp(mark.window.low, mark.window.high)
}

// Returns a profile that takes `frames`, ends with `exit`, and starts within `entries`, as near to
// `wanted` as it can.
fn stretch(leg: Leg, frames: F64, entries: Window, wanted: F64, exit: F64) -> List<F64> {
  if leg.cells.is_empty() { return [0.0] }

  entry = choose_entry(leg, frames, entries, wanted, exit)
  floor = leg.slowest(entry, exit)
  ceiling = leg.fastest(min(floor[0], entries.high), exit)
  cruise = nearest(0.0, 1.0, pace => leg.duration(paced(leg, floor, ceiling, pace)) <= frames)
  paced(leg, floor, ceiling, cruise)
}

fn choose_entry(leg: Leg, frames: F64, entries: Window, wanted: F64, exit: F64) -> F64 {
  most = leg.fastest(entries.high, exit)[0]
  least = min(most, leg.slowest(entries.low, exit)[0])
  quick_enough = nearest(
    wanted.clamp(least, most),
    most,
    entry => leg.duration(leg.fastest(entry, exit)) <= frames,
  )
  nearest(
    quick_enough,
    min(entries.low, most),
    entry => leg.duration(leg.slowest(entry, exit)) >= frames,
  )
}

// Returns the profile between `floor` and `ceiling` that's nearest to a steady pace.
fn paced(leg: Leg, floor: [F64], ceiling: [F64], cruise: F64) -> List<F64> {
  List.filled_by(
    floor.size,
    at => min(ceiling[at], max(floor[at], leg.ceiling[at] * cruise * cruise)),
  )
}
