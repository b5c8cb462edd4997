// Splits a move into stretches, each held back by one limit of one motor, or by a mark.
import ./cells { Bound, Cap, Ramp }
import ./course { Course }
import ./timing { Timing, total_frames }

pub type Cause = motor(Bound) | mark(key: Size)

// It covers the steps from frame `from` to frame `to`.
pub data Stretch { from: Size, to: Size, cause: Cause }

// Each step up to `last_frame` is in exactly one stretch, and they're in order.
pub spec fn cover(all: [Stretch], last_frame: Int) -> Bool {
  (if all.size == 0 {
    last_frame == 0
  } else {
    all[0].from == 0 and all[all.size - 1].to == last_frame
  })
    and (every stretch in all { stretch.from < stretch.to })
    and every at in 1..all.size { all[at - 1].to == all[at].from }
}

pub fn find(course: Course, timings: [Timing]) -> List<Stretch> {
  claim cover(result, total_frames(timings))

  var found = List<Stretch>(), frame = 0
  for index, timing in timings {
    invariant frame == total_frames(timings[..index]) and cover(found, frame)

    leg = course.leg(timing.from_key, timing.to_key)
    quickest = leg.fastest(timing.profile[0], timing.profile[leg.cells.size])
    for step in 0..timing.frames {
      cause = cause_of_step(course, timing, quickest, F64(step))
      if edit found.last() is some(stretch) and stretch.cause == cause {
        stretch.to += 1
      } else {
        found.push(Stretch { from: frame, to: frame + 1, cause })
      }

      frame += 1
    }
  }

  found
}

// A step is judged by its middle. The move's last step may end early. `quickest` is the fastest
// profile that has the same two ends as the timing's.
fn cause_of_step(course: Course, timing: Timing, quickest: [F64], start: F64) -> Cause {
  cell_count = timing.times.size - 1
  if cell_count == 0 { return :mark(timing.to_key) }

  at = timing.cell_at((start + min(start + 1.0, timing.times[cell_count])) / 2.0)
  if reached_bound(course, timing, at) is some(bound) { return :motor(bound) }

  // The crane may do all its waiting in one cell, between braking hard and speeding up again.
  cell = course.cells[course.key_boundaries[timing.from_key] + at]
  wait = timing.times[at + 1] - timing.times[at] - cell.duration(quickest[at], quickest[at + 1])
  if wait > 1.0 { return :mark(timing.to_key) }

  // In the cell where one limit hands over to another, neither is reached, so its neighbors count.
  for neighbor in [at + 1, at - 1] {
    if 0 <= neighbor < cell_count and reached_bound(course, timing, neighbor) is some(bound) {
      return :motor(bound)
    }
  }

  :mark(timing.to_key)
}

fn reached_bound(course: Course, timing: Timing, at: Int) -> Bound? {
  index = course.key_boundaries[timing.from_key] + at
  cell = course.cells[index]
  (entry, exit) = (timing.profile[at], timing.profile[at + 1])
  reached_ramp(cell.forward, entry, exit)
    else reached_ramp(cell.backward, exit, entry)
    else reached_cap(course.caps[index], entry)
    else reached_cap(course.caps[index + 1], exit)
}

fn reached_ramp(ramps: [Ramp], near: F64, far: F64) -> Bound? {
  ramps.first_where(ramp => is_at(far, ramp.reach(near)))?.bound
}

fn reached_cap(cap: Cap, energy: F64) -> Bound? {
  if is_at(energy, cap.energy) { cap.bound } else { none }
}

fn is_at(energy: F64, most: F64) -> Bool { energy >= most * (1.0 - 1e-12) }
