// Splits a move into stretches, each held back by one limit of one motor, a mark or a hold.
import ./cells { Bound, Cap, Ramp }
import ./course { Course }
import ./shot { Shot }
import ./timing { Timing, total_frames }

pub type Cause = motor(Bound) | mark(key: Size) | hold(key: Size)

// It covers the steps from frame `from` to frame `to`.
pub data Stretch { from: Size, to: Size, cause: Cause }

// Each step up to `last_frame` is in exactly one stretch, and they're in order.
pub spec fn cover(all: [Stretch], last_frame: Int) -> Bool {
  (if all.size == 0 {
    last_frame == 0
  } else {
    all[0].from == 0 and all[all.size - 1].to == last_frame
  })
    and (every stretch in all { stretch.from < stretch.to })
    and every at in 1..all.size { all[at - 1].to == all[at].from }
}

pub fn find(shot: Shot, course: Course, timings: [Timing]) -> List<Stretch> {
  claim cover(result, total_frames(timings))

  noisy = noisy_axes(shot)
  var found = List<Stretch>(), frame = 0
  for index, timing in timings {
    invariant frame == total_frames(timings[..index]) and cover(found, frame)

    leg = course.leg(timing.from_key, timing.to_key)
    quickest = leg.fastest(timing.profile[0], timing.profile[leg.cells.size])
    mark = shot.mark_for(timing.to_key) else timing.to_key
    for step in 0..timing.frames {
      var cause = cause_of_step(course, timing, quickest, mark, F64(step))
      if cause is :motor(bound) and not noisy.has(bound.axis) {
        if brief_bound(course, timing, F64(step), noisy) is some(brief) { cause = :motor(brief) }
      }

      if edit found.last() is some(stretch) and stretch.cause == cause {
        stretch.to += 1
      } else {
        found.push(Stretch { from: frame, to: frame + 1, cause })
      }

      frame += 1
    }
  }

  found
}

// Returns the nearly still axes that move at all, if there are others for them to hold back.
fn noisy_axes(shot: Shot) -> List<Int> {
  if shot.really_moving_axes().is_empty() { return [] }
  List
    .filled_by(shot.axes.size, axis => axis)
    .filter(axis => shot.axes[axis].is_nearly_still() and shot.axes[axis].travel() > 0)
}

// A nearly still axis may be at its limit for an instant, and make the others brake for many
// frames. So this looks for one of `axes` in every cell that begins during the step.
fn brief_bound(course: Course, timing: Timing, start: F64, axes: [Int]) -> Bound? {
  if axes.is_empty() { return none }

  starts = timing.times[..timing.times.size - 1]
  from = starts.partition_point(time => time < start)
  to = starts.partition_point(time => time < start + 1.0)
  for at in from..to {
    if reached_bound(course, timing, at, bound => axes.has(bound.axis)) is some(bound) {
      return bound
    }
  }

  none
}

// A step is judged by its middle. The move's last step may end early. `quickest` is the fastest
// profile that has the same two ends as the timing's, and `mark` is the one that it's slowed for.
fn cause_of_step(course: Course, timing: Timing, quickest: [F64], mark: Size, start: F64) -> Cause {
  if timing.is_hold { return :hold(timing.to_key) }

  cell_count = timing.times.size - 1
  if cell_count == 0 { return :mark(mark) }

  at = timing.cell_at((start + min(start + 1.0, timing.times[cell_count])) / 2.0)
  if reached_bound(course, timing, at, _ => true) is some(bound) { return :motor(bound) }

  // The crane may do all its waiting in one cell, between braking hard and speeding up again.
  cell = course.cells[course.key_boundaries[timing.from_key] + at]
  wait = timing.times[at + 1] - timing.times[at] - cell.duration(quickest[at], quickest[at + 1])
  if wait > 1.0 { return :mark(mark) }

  // In the cell where one limit hands over to another, neither is reached, so its neighbors count.
  for neighbor in [at + 1, at - 1] {
    if 0 <= neighbor < cell_count
        and reached_bound(course, timing, neighbor, _ => true) is some(bound) {
      return :motor(bound)
    }
  }

  :mark(mark)
}

fn reached_bound(course: Course, timing: Timing, at: Int, counts: fn(Bound) -> Bool) -> Bound? {
  index = course.key_boundaries[timing.from_key] + at
  cell = course.cells[index]
  (entry, exit) = (timing.profile[at], timing.profile[at + 1])
  reached_ramp(cell.forward, entry, exit, counts)
    else reached_ramp(cell.backward, exit, entry, counts)
    else reached_cap(course.caps[index], entry, counts)
    else reached_cap(course.caps[index + 1], exit, counts)
}

fn reached_ramp(ramps: [Ramp], near: F64, far: F64, counts: fn(Bound) -> Bool) -> Bound? {
  ramps.first_where(ramp => counts(ramp.bound) and is_at(far, ramp.reach(near)))?.bound
}

fn reached_cap(cap: Cap, energy: F64, counts: fn(Bound) -> Bool) -> Bound? {
  bound = try cap.bound
  if counts(bound) and is_at(energy, cap.energy) { bound } else { none }
}

fn is_at(energy: F64, most: F64) -> Bool { energy >= most * (1.0 - 1e-12) }
