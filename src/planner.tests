import random
import server/scenarios
import ./main { is_refused, json_of, with_tool }
import ./plans { check_met_or_offered, move_for }
import ./samples { axis_of, coarse_shot, door_and_balcony, near_miss_shot, on_track, random_shot }
import ./samples { shot_of, ticks, with_names, with_random_marks }

test "a straight move follows the textbook's parabolas, and ends on the next whole frame" {
  move = move_for(shot_of([axis_of("track", 9.0, 1.0, [0.0, 3.9])], fps: 2))
  seconds = 2.0 * 3.9.sqrt()
  expect move.last_frame() == 8
  for frame, position in move.rows.tracks[0] {
    time = min(F64(frame) / 2.0, seconds)
    exact = if time < seconds / 2.0 {
      time * time / 2.0
    } else {
      3.9 - (seconds - time).powi(2) / 2.0
    }

    expect (position - ticks(exact)).abs() < ticks(0.001)
  }
}

test "a shot that goes nowhere has one row" {
  keys: List<F64> = List.filled(each(1, 3), 2.5)
  expect move_for(shot_of([axis_of("track", 1.0, 1.0, keys)])).rows.tracks == [[ticks(2.5)]]
}

test "the crane really reaches a key at which it turns back" {
  track = move_for(shot_of([axis_of("track", 1.0, 1.0, [0.0, 2.0, 1.0])])).rows.tracks[0]
  expect (track.max() else 0) > ticks(1.999)
}

test "any shot without marks has a safe move" (seed: u32) {
  var rng = random.new(seed)
  expect plan(random_shot(edit rng)) succeeds
}

test "the largest and the smallest distances are planned" {
  expect plan(shot_of([axis_of("steps", 1e9, 1e9, [-1e9, 1e9, 0.0, 1e-9, 2e-9, 5e8])])) succeeds
  expect move_for(shot_of([axis_of("focus", 1e9, 1e9, [0.0, 1e-9, 0.0])])).last_frame() == 1
}

test "keys are passed however few or coarse the rows are" (seed: u32) {
  set_time_limit(120s)
  var rng = random.new(seed)
  shot = coarse_shot(edit rng)
  check_met_or_offered(with_random_marks(edit rng, shot))
}

test "keys that nearly touch are passed safely, with marks or without" (seed: u32) {
  set_time_limit(120s)
  var rng = random.new(seed)
  shot = near_miss_shot(edit rng)
  check_met_or_offered(with_random_marks(edit rng, shot))
}

// This once failed the safety check, as the tiny segments' time was lost to rounding.
test "keys that nearly touch are passed at speed, late in a very long leg" {
  set_time_limit(120s)
  keys = [0.0, 4673925.244662651, 4673925.2447250215, 4673925.244728795, 9965200.25008386]
  axis = axis_of("track", 1e9, 6.640657045, keys)
  expect plan(shot_of([axis], [(2, 3910420), (4, 3910420)])) is :too_soon(_)
}

test "a move of more than ten million frames is refused" {
  expect plan(shot_of([axis_of("track", 0.001, 1.0, [0.0, 1000.0])])) fails TooLong {}
}

test "neither a `takes` nor a hold can carry a move past frame ten million" {
  axes = [axis_of("track", 1.0, 1.0, [0.0, 1.0, 2.0])]
  expect plan(shot_of(axes, [(0, 9_999_900)], takes: [(each(1, 2), 101)])) fails TooLong {}
  expect plan(shot_of(axes, holds: [(each(0, 1, 2), 9_999_950)])) fails TooLong {}
}

test "the way after the last mark can't carry a move or an offer past frame ten million" {
  axes = [axis_of("track", 1.0, 1.0, [0.0, 1.0, 2.0])]
  expect plan(shot_of(axes, [(each(0, 1), 9_999_990)])) fails TooLong {}
  expect plan(shot_of(axes, [(0, 9_999_950), (1, 9_999_951)])) fails TooLong {}
}

test "a move that would run on past frame ten million after its last mark is bad input"
    with scenarios {
  asked = with_names(on_track(:ordinary, [0.0, 1.1, 3.5], [(1, 10_000_000)]), door_and_balcony)
  with_tool(() => {
    expect is_refused("-", json_of(asked), "the move would run past frame 10000000")
  })
}
