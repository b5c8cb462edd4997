import random
import ./samples { axis_of, random_shot, shot_of, ticks }
import ./timing { TooLong }

// `plan` checks its own rows against the limits, the marks and the keys, and panics if they fail.
// So a test that only calls it still tests those rules.

test "a straight move follows the textbook's parabolas, and ends on the next whole frame" {
  move = plan(shot_of([axis_of("track", 9.0, 1.0, [0.0, 3.9])], fps: 2)).move
  seconds = 2.0 * 3.9.sqrt()
  expect move.last_frame() == 8
  for frame, position in move.rows.tracks[0] {
    time = min(F64(frame) / 2.0, seconds)
    exact = if time < seconds / 2.0 {
      time * time / 2.0
    } else {
      3.9 - (seconds - time).powi(2) / 2.0
    }

    expect (position - ticks(exact)).abs() < ticks(0.001)
  }
}

test "a shot that goes nowhere has one row" {
  keys: List<F64> = List.filled(each(1, 3), 2.5)
  expect plan(shot_of([axis_of("track", 1.0, 1.0, keys)])).move.rows.tracks == [[ticks(2.5)]]
}

test "the crane really reaches a key at which it turns back" {
  track = plan(shot_of([axis_of("track", 1.0, 1.0, [0.0, 2.0, 1.0])])).move.rows.tracks[0]
  expect (track.max() else 0) > ticks(1.999)
}

test "any shot without marks has a safe move" (seed: u32) {
  var rng = random.new(seed)
  expect plan(random_shot(edit rng)) succeeds
}

test "the largest and the smallest distances are planned" {
  expect plan(shot_of([axis_of("steps", 1e9, 1e9, [-1e9, 1e9, 0.0, 1e-9, 2e-9, 5e8])])) succeeds
  expect plan(shot_of([axis_of("focus", 1e9, 1e9, [0.0, 1e-9, 0.0])])).move.last_frame() == 1
}

test "a move of more than ten million frames is refused" {
  expect plan(shot_of([axis_of("track", 0.001, 1.0, [0.0, 1000.0])])) fails TooLong {}
}
