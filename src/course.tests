import math
import random
import ./rooms { LimitTooFine }
import ./samples { axis_of, near_miss_shot, noisy_shot, random_shot, shot_of, ticks }
import ./shot { Axis }

fn quickest_seconds(shot: Shot) -> F64 {
  course = Course(shot)
  course.leg(0, shot.keys.size - 1).duration(course.fastest) / shot.frames_per_second()
}

// The solver errs on the slow side, and only slightly.
fn takes(axes: [Axis], seconds: F64) -> Bool {
  seconds <= quickest_seconds(shot_of(axes)) <= seconds * 1.0005
}

test "straight moves take as long as the textbook says" {
  expect takes([axis_of("track", 9.0, 1.0, [0.0, 4.0])], 4.0)  // It never reaches full speed.
  expect takes([axis_of("track", 2.0, 1.0, [0.0, 10.0])], 7.0)
  expect takes([axis_of("track", 1.0, 1000.0, [0.0, -100.0])], 100.001)
  expect takes([axis_of("track", 2.0, 1.0, [0.0, 5.0, 5.000001, 10.0])], 7.0)
  expect takes([axis_of("track", 2.0, 1.0, [3.0])], 0.0)
}

test "one motor can limit the speed, and another the acceleration" {
  expect takes(
    [axis_of("track", 2.0, 9.0, [0.0, 10.0]), axis_of("pan", 90.0, 10.0, [0.0, 100.0])],
    7.0,
  )
}

test "the crane stops where it turns back, and at a repeated key" {
  expect takes([axis_of("track", 9.0, 1.0, [0.0, 4.0, 4.0, 8.0])], 8.0)
  expect 8.0 <= quickest_seconds(shot_of([axis_of("track", 9.0, 1.0, [0.0, 4.0, 0.0])])) <= 8.02
}

test "the track stops and waits while a nearly still roll goes through two keys in one sweep" {
  axes = [
    axis_of("track", 9.0, 1.0, [0.0, 4.0, 4.0, 4.0, 8.0]),
    axis_of("roll", 9.0, 0.004, [0.0, 0.0, 0.0003, 0.001, 0.001]),
  ]

  expect takes(axes, 4.0 + 1.0 + 4.0)
}

test "limits that nine decimal places can't show are refused, unless the axis stays still" {
  expect Course(shot_of([axis_of("track", 1.0, 1e-6, [0.0, 1.0])])) fails LimitTooFine {
    axis: "track",
  }

  expect takes([axis_of("track", 1.0, 1e-6, [1.0, 1.0])], 0.0)
}

test "the slowest profile brakes at once, and can wait if there's room to stop" {
  course = Course(shot_of([axis_of("track", 2.0, 1.0, [0.0, 4.0, 5.0, 15.0, 20.0])], fps: 1))
  (short, long) = (course.leg(1, 2), course.leg(2, 3))
  full = short.ceiling[0]

  // From 2 m/s, braking at 1 m/s² covers a meter in 2 - √2 seconds.
  expect (short.duration(short.slowest(full, 0.0)) - (2.0 - 2.0.sqrt())).abs() < 1e-3
  expect long.duration(long.slowest(full, full)) == F64.infinity()
}

// A plain version, from the physics alone: at each of many points, it finds the range of
// accelerations along the path that every motor allows.
fn allowed_push(shot: Shot, segment: Segment, part: F64, energy: F64) -> (F64, F64)? {
  var low = -1e300, high = 1e300
  for index, axis in shot.axes {
    slope = segment.axes[index].slope(part) / segment.length
    turning = segment.axes[index].bend(part) / segment.length.powi(2) * energy
    if slope.abs() * energy.sqrt() > F64(axis.max_speed) { return none }
    if slope == 0.0 { continue }
    limit = F64(axis.max_acceleration)
    (one, other) = ((-limit - turning) / slope, (limit - turning) / slope)
    low = max(low, min(one, other))
    high = min(high, max(one, other))
  }

  if low <= high { (low, high) } else { none }
}

fn plain_cap(shot: Shot, segment: Segment, part: F64) -> F64 {
  var low = 1e-20, high = 1e20
  for _ in 0..24 {
    middle = (low * high).sqrt()
    if allowed_push(shot, segment, part, middle) is none { high = middle } else { low = middle }
  }

  low
}

fn really_moves(shot: Shot, segment: Int) -> Bool {
  shot.axes.any(
    axis => axis.travel() > ticks(0.001) and axis.keys[segment] != axis.keys[segment + 1]
  )
}

fn plain_seconds(shot: Shot) -> F64 {
  segments = path.fit(shot)
  var steps = List<(Int, F64, F64)>(), energies: List<F64> = [0.0]
  for index, segment in segments {
    if segment.length == 0.0 {
      energies[steps.size] = 0.0
      continue
    }

    // The axes that really move stop and wait while only nearly still ones move.
    if index > 0 and really_moves(shot, index - 1) != really_moves(shot, index) {
      energies[steps.size] = 0.0
    }

    for step in 0..4000 {
      from = 0.5 - 0.5 * (math.pi * F64(step) / 4000.0).cos()
      to = 0.5 - 0.5 * (math.pi * F64(step + 1) / 4000.0).cos()
      cap = plain_cap(shot, segment, (from + to) / 2.0)
      energies[steps.size] = min(energies[steps.size], cap)
      energies.push(cap)
      steps.push((index, (from + to) / 2.0, (to - from) * segment.length))
    }
  }

  energies[steps.size] = 0.0
  for at, (index, part, length) in steps {
    (_, high) = allowed_push(shot, segments[index], part, energies[at]) else panic("it's capped")
    energies[at + 1] = min(energies[at + 1], max(energies[at] + 2.0 * length * high, 0.0))
  }

  var seconds = 0.0
  for at, (index, part, length) in reverse steps {
    (low, _) = allowed_push(shot, segments[index], part, energies[at + 1]) else panic("it's capped")
    energies[at] = min(energies[at], max(energies[at + 1] - 2.0 * length * low, 0.0))
    seconds += 2.0 * length / (energies[at].sqrt() + energies[at + 1].sqrt())
  }

  seconds
}

test "the quickest move is within 0.5% of a plain version's on a much finer grid" {
  var rng = random.new(each(0..40))
  shot = random_shot(edit rng)
  plain = plain_seconds(shot)
  expect (quickest_seconds(shot) - plain).abs() <= 0.005 * plain
}

test "the quickest move matches the plain version's, however near its keys are" {
  var rng = random.new(each(0..40))
  shot = near_miss_shot(edit rng)
  plain = plain_seconds(shot)
  expect (quickest_seconds(shot) - plain).abs() <= 0.005 * plain
}

test "the quickest move matches the plain version's with noise on its still axes" {
  var rng = random.new(each(0..40))
  shot = Shot { ..noisy_shot(edit rng), fps: 1 }  // Rounding would use up more of a weak motor.
  plain = plain_seconds(shot)
  expect (quickest_seconds(shot) - plain).abs() <= 0.005 * plain
}

// Nearly all of the program's memory is cells.
test "a shot has at most a few thousand cells for each key, however near its keys are" {
  var rng = random.new(each(0..200))
  shot = near_miss_shot(edit rng)
  expect Course(shot).cells.size <= 3000 * shot.keys.size
}

test "the crane keeps its speed through a key beyond which the track's slope grows a hundredfold" {
  axes = [
    axis_of("track", 99.0, 1.0, [0.0, 0.04, 4.0]),
    axis_of("focus", 9.0, 9.0, [0.0, 0.0001, 0.0001]),
  ]
  expect 4.0 <= quickest_seconds(shot_of(axes)) <= 4.02
}

test "an axis with no speed limit to speak of doesn't make another's cost more" {
  axes = [
    axis_of("track", 1e9, 0.9, [-3.0, -4.0, -2.0]),
    axis_of("pan", 10.5, 1e9, [-400.0, -200.0, 0.0]),
  ]

  expect takes(axes, plain_seconds(shot_of(axes)) * 0.9999)
}

// The pan pauses while the track goes on by `gap`. It's so quick that it holds nothing back.
fn axes_with_gap(gap: F64) -> List<Axis> {
  [
    axis_of("track", 9.0, 1.0, [0.0, 4.0, 4.0 + gap, 9.0]),
    axis_of("pan", 400.0, 600.0, [0.0, 10.0, 10.0, 20.0]),
  ]
}

test "the crane keeps its speed through two keys that nearly touch" {
  expect takes(axes_with_gap(each(1e-3, 1e-5, 1e-6, 1e-9)), 6.0)
}

test "two keys that nearly touch don't need more cells than any others" {
  expect Course(shot_of(axes_with_gap(each(1e-3, 1e-6)))).cells.size <= 3 * 1024
}
