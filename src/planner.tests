import random
import ./cells { Bound }
import ./path { Cubic }
import ./plans { check_met_or_offered, move_for, move_or_offer }
import ./samples { axis_of, coarse_shot, near_miss_shot, noisy_shot, random_shot, shot_of, ticks }
import ./samples { with_random_beats, with_random_marks }
import ./search { nearest }
import ./shot { Axis }

test "a straight move follows the textbook's parabolas, and ends on the next whole frame" {
  move = move_for(shot_of([axis_of("track", 9.0, 1.0, [0.0, 3.9])], fps: 2))
  seconds = 2.0 * 3.9.sqrt()
  expect move.last_frame() == 8
  for frame, position in move.rows.tracks[0] {
    time = min(F64(frame) / 2.0, seconds)
    exact = if time < seconds / 2.0 {
      time * time / 2.0
    } else {
      3.9 - (seconds - time).powi(2) / 2.0
    }

    expect (position - ticks(exact)).abs() < ticks(0.001)
  }
}

test "a shot that goes nowhere has one row" {
  keys: List<F64> = List.filled(each(1, 3), 2.5)
  expect move_for(shot_of([axis_of("track", 1.0, 1.0, keys)])).rows.tracks == [[ticks(2.5)]]
}

test "the crane really reaches a key at which it turns back" {
  track = move_for(shot_of([axis_of("track", 1.0, 1.0, [0.0, 2.0, 1.0])])).rows.tracks[0]
  expect (track.max() else 0) > ticks(1.999)
}

test "any shot without marks has a safe move" (seed: u32) {
  var rng = random.new(seed)
  expect plan(random_shot(edit rng)) succeeds
}

test "the largest and the smallest distances are planned" {
  expect plan(shot_of([axis_of("steps", 1e9, 1e9, [-1e9, 1e9, 0.0, 1e-9, 2e-9, 5e8])])) succeeds
  expect move_for(shot_of([axis_of("focus", 1e9, 1e9, [0.0, 1e-9, 0.0])])).last_frame() == 1
}

test "a move of more than ten million frames is refused" {
  expect plan(shot_of([axis_of("track", 0.001, 1.0, [0.0, 1000.0])])) fails TooLong {}
}

test "neither a `takes` nor a hold can carry a move past frame ten million" {
  axes = [axis_of("track", 1.0, 1.0, [0.0, 1.0, 2.0])]
  expect plan(shot_of(axes, [(0, 9_999_900)], takes: [(each(1, 2), 101)])) fails TooLong {}
  expect plan(shot_of(axes, holds: [(each(0, 1, 2), 9_999_950)])) fails TooLong {}
}

test "nor can the way after the last mark, in a move or in an offer" {
  axes = [axis_of("track", 1.0, 1.0, [0.0, 1.0, 2.0])]
  expect plan(shot_of(axes, [(each(0, 1), 9_999_990)])) fails TooLong {}
  expect plan(shot_of(axes, [(0, 9_999_950), (1, 9_999_951)])) fails TooLong {}
}

test "keys are passed however few or coarse the rows are" (seed: u32) {
  set_time_limit(120s)
  var rng = random.new(seed)
  shot = coarse_shot(edit rng)
  check_met_or_offered(with_random_marks(edit rng, shot))
}

test "keys that nearly touch are passed safely, with marks or without" (seed: u32) {
  set_time_limit(120s)
  var rng = random.new(seed)
  shot = near_miss_shot(edit rng)
  check_met_or_offered(with_random_marks(edit rng, shot))
}

// Returns the first and the last part of its segment at which a cubic is within a tick of `offset`.
fn parts_near(cubic: Cubic, offset: F64) -> (F64, F64) {
  way = if cubic.rise < 0.0 { -1.0 } else { 1.0 }
  (
    nearest(0.0, 1.0, part => way * (cubic.offset(part) - offset) >= -1.0),
    nearest(1.0, 0.0, part => way * (cubic.offset(part) - offset) <= 1.0),
  )
}

// On each row, these axes of the move are at one point on the path that they'd have by themselves.
fn check_on_path(move: SafeMove, axes: [Axis]) {
  other_crane = axes.map(axis => Axis { ..axis, max_speed: 1, max_acceleration: 1 })
  columns = axes.map(axis => move.shot.axes.find(axis) else panic("it's one of the move's"))
  for key, segment in path.fit(shot_of(other_crane, fps: 1)) {
    for frame in move.rows.arrivals[key]..move.rows.arrivals[key + 1] by 3 {
      var first = 0.0, last = 1.0
      for axis, cubic in segment.axes {
        offset = move.rows.tracks[columns[axis]][frame] - axes[axis].keys[key]
        (from, to) = parts_near(cubic, F64(offset))
        (first, last) = (max(first, from), min(last, to))
      }

      expect first <= last
    }
  }
}

// The exact check looks at each axis alone, so it would let one lag behind the others between keys.
test "whatever the marks and the limits, each row is one point on the path through the keys" {
  var rng = random.new(each(0..30))
  drawn = if rng.chance(0.5) { near_miss_shot(edit rng) } else { random_shot(edit rng) }
  check_on_path(move_or_offer(with_random_marks(edit rng, drawn)), drawn.axes)
}

test "holds and `takes` never change the path" {
  var rng = random.new(each(0..30))
  drawn = if rng.chance(0.5) { near_miss_shot(edit rng) } else { random_shot(edit rng) }
  check_on_path(move_or_offer(with_random_beats(edit rng, drawn)), drawn.axes)
}

test "the axes that really move follow the path that they would without the nearly still ones" {
  var rng = random.new(each(0..30))
  drawn = noisy_shot(edit rng)
  move = move_or_offer(with_random_marks(edit rng, drawn))
  check_on_path(move, drawn.axes)

  moving = drawn.axes.filter(axis => axis.travel() > ticks(0.001))
  if not moving.is_empty() { check_on_path(move, moving) }
}

// Returns the share of a limit that's used around the step that starts at `frame`.
fn load_at(move: SafeMove, bound: Bound, frame: Int) -> F64 {
  (axis, track) = (move.shot.axes[bound.axis], move.rows.tracks[bound.axis])
  fps = move.shot.frames_per_second()
  step = track[frame + 1] - track[frame]
  match bound.quantity {
    :speed => F64(step.abs()) * fps / F64(axis.max_speed)
    :acceleration => F64((track[frame + 2] - track[frame + 1] - step).abs()) * fps * fps
      / F64(axis.max_acceleration)
  }
}

test "without marks, every stretch names a motor, and the rows show it at its limit" {
  var rng = random.new(each(0..40))
  shot = Shot { ..random_shot(edit rng), fps: 240 }
  :ready(move, found) = plan(shot) else panic("it has no marks")
  var next = 0
  for stretch in found {
    expect stretch.from == next and stretch.to > next
    next = stretch.to
    :motor(bound) = stretch.cause else panic("it has no marks")
    if stretch.to - stretch.from >= 10 {
      // Speeding up turns to braking within one stretch, so one of the two samples may fall there.
      third = (stretch.to - stretch.from) / 3
      expect [stretch.from + third, stretch.to - third].any(
        frame => load_at(move, bound, frame) > 0.97
      )
    }
  }

  expect next == move.last_frame()
}

// This once failed the safety check, as the tiny segments' time was lost to rounding.
test "keys that nearly touch are passed at speed, late in a very long leg" {
  set_time_limit(120s)
  keys = [0.0, 4673925.244662651, 4673925.2447250215, 4673925.244728795, 9965200.25008386]
  axis = axis_of("track", 1e9, 6.640657045, keys)
  expect plan(shot_of([axis], [(2, 3910420), (4, 3910420)])) is :too_soon(_)
}
