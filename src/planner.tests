import random
import ./cells { Bound }
import ./path { Cubic }
import ./plans { check_met_or_offered, move_for, move_or_offer }
import ./samples { any_kind_of_shot, axis_of, coarse_shot, crowded_shot, near_miss_shot }
import ./samples { noisy_shot, on_track, random_shot, shot_of, ticks, with_random_beats }
import ./samples { with_random_marks }
import ./search { nearest }
import ./shot { Axis, Frame, Key }

fn positions_in(shot: Shot) -> List<Int> { move_for(shot).rows.tracks[0].map(at => Int(at)) }

test "a straight move follows the textbook's parabolas, and ends on the next whole frame" {
  move = move_for(shot_of([axis_of("track", 9.0, 1.0, [0.0, 3.9])], fps: 2))
  seconds = 2.0 * 3.9.sqrt()
  expect move.last_frame() == 8
  for frame, position in move.rows.tracks[0] {
    time = min(F64(frame) / 2.0, seconds)
    exact = if time < seconds / 2.0 {
      time * time / 2.0
    } else {
      3.9 - (seconds - time).powi(2) / 2.0
    }

    expect (position - ticks(exact)).abs() < ticks(0.001)
  }
}

test "a shot that goes nowhere has one row" {
  keys: List<F64> = List.filled(each(1, 3), 2.5)
  expect move_for(shot_of([axis_of("track", 1.0, 1.0, keys)])).rows.tracks == [[ticks(2.5)]]
}

test "the crane really reaches a key at which it turns back" {
  track = move_for(shot_of([axis_of("track", 1.0, 1.0, [0.0, 2.0, 1.0])])).rows.tracks[0]
  expect (track.max() else 0) > ticks(1.999)
}

test "any shot without marks has a safe move" (seed: u32) {
  var rng = random.new(seed)
  expect plan(random_shot(edit rng)) succeeds
}

test "the largest and the smallest distances are planned" {
  expect plan(shot_of([axis_of("steps", 1e9, 1e9, [-1e9, 1e9, 0.0, 1e-9, 2e-9, 5e8])])) succeeds
  expect move_for(shot_of([axis_of("focus", 1e9, 1e9, [0.0, 1e-9, 0.0])])).last_frame() == 1
}

test "a move of more than ten million frames is refused" {
  expect plan(shot_of([axis_of("track", 0.001, 1.0, [0.0, 1000.0])])) fails TooLong {}
}

test "neither a `takes` nor a hold can carry a move past frame ten million" {
  axes = [axis_of("track", 1.0, 1.0, [0.0, 1.0, 2.0])]
  expect plan(shot_of(axes, [(0, 9_999_900)], takes: [(each(1, 2), 101)])) fails TooLong {}
  expect plan(shot_of(axes, holds: [(each(0, 1, 2), 9_999_950)])) fails TooLong {}
}

test "nor can the way after the last mark, in a move or in an offer" {
  axes = [axis_of("track", 1.0, 1.0, [0.0, 1.0, 2.0])]
  expect plan(shot_of(axes, [(each(0, 1), 9_999_990)])) fails TooLong {}
  expect plan(shot_of(axes, [(0, 9_999_950), (1, 9_999_951)])) fails TooLong {}
}

test "a `takes` gives the same rows as the frame that it comes to" {
  var rng = random.new(each(0..20))
  drawn = random_shot(edit rng)
  move = move_or_offer(with_random_marks(edit rng, drawn))
  var keys = move.shot.keys, left = keys[0].frame else 0
  for edit key in keys[1..] {
    frame = key.frame else continue
    if rng.chance(0.7) { key = Key { ..key, frame: none, takes: frame - left } }
    left = frame
  }

  expect move_for(Shot { ..move.shot, keys }).rows == move.rows
}

test "a mark on the last key plays the quickest move slowly" {
  slow = positions_in(on_track(:fast, [0.0, 3.0], [(1, 100)]))
  slower = positions_in(on_track(:fast, [0.0, 3.0], [(1, 300)]))
  expect (slow.size, slower.size) == (101, 301)
  expect (slow[25] - ticks(0.375)).abs() < 1000
  for frame, position in slow { expect (position - slower[3 * frame]).abs() <= 1 }
}

test "the crane holds still until a mark on the first key, and between marks on a repeated key" {
  track = positions_in(on_track(:fast, [1.0, 2.0, 2.0, 0.0], [(0, 10), (1, 70), (2, 100)]))
  expect track[..11].all(at => at == ticks(1.0)) and track[11] > ticks(1.0)
  expect track[70..101].all(at => at == ticks(2.0)) and track[101] < ticks(2.0)
}

test "the crane doesn't stop at a mark that it can pass" {
  track = positions_in(on_track(:fast, [0.0, 3.0, 6.0], [(1, 120), (2, 240)]))
  expect track[121] - track[120] > ticks(3.0 / 120.0)
}

test "any marks are met, or refused with later frames that are then accepted" (seed: u32) {
  set_time_limit(120s)
  var rng = random.new(seed)
  shot = random_shot(edit rng)
  check_met_or_offered(with_random_marks(edit rng, shot))
}

test "keys are passed however few or coarse the rows are" (seed: u32) {
  set_time_limit(120s)
  var rng = random.new(seed)
  shot = coarse_shot(edit rng)
  check_met_or_offered(with_random_marks(edit rng, shot))
}

test "keys that nearly touch are passed safely, with marks or without" (seed: u32) {
  set_time_limit(120s)
  var rng = random.new(seed)
  shot = near_miss_shot(edit rng)
  check_met_or_offered(with_random_marks(edit rng, shot))
}

test "nearly still axes pass their keys safely, with marks or without" (seed: u32) {
  set_time_limit(120s)
  var rng = random.new(seed)
  shot = noisy_shot(edit rng)
  check_met_or_offered(with_random_marks(edit rng, shot))
}

test "any holds and `takes` are met, or refused with numbers that are then accepted" (seed: u32) {
  set_time_limit(120s)
  var rng = random.new(seed)
  shot = any_kind_of_shot(edit rng)
  check_met_or_offered(with_random_beats(edit rng, shot))
}

// Returns a drawn shot with holds or `takes` that can be met, or else none.
fn met_move(edit rng: random.Rng) -> SafeMove? {
  drawn = if rng.chance(0.6) { crowded_shot(edit rng) } else { random_shot(edit rng) }
  move = move_or_offer(with_random_beats(edit rng, drawn))
  if move.shot.has_only_frames() { none } else { move }
}

fn with_number(shot: Shot, key: Int, number: Frame) -> Shot {
  var keys = shot.keys
  if keys[key].takes is none { keys[key].frame = number } else { keys[key].takes = number }
  Shot { ..shot, keys }
}

test "if one mark of a shot that works is made too soon, it alone is offered, at its least" {
  set_time_limit(120s)
  var rng = random.new(each(0..100))
  shot = (met_move(edit rng) else return).shot
  for index in 1..shot.keys.size {
    worked = shot.keys[index].frame else shot.keys[index].takes else continue
    :too_soon(offer) = plan(with_number(shot, index, 0)) else continue
    offered =
      offer.shot.keys[index].frame else offer.shot.keys[index].takes else panic("it's a mark")
    expect offered <= worked and offer.shot == with_number(shot, index, offered)
    expect plan(with_number(shot, index, offered - 1)) is :too_soon(_)
  }
}

test "a shot that works with its holds' arrivals fixed also works with them free" {
  set_time_limit(120s)
  var rng = random.new(each(0..150))
  shot = (met_move(edit rng) else return).shot
  var keys = shot.keys
  for edit key in keys[1..] {
    if key.hold is not none and rng.chance(0.8) { key = Key { ..key, frame: none, takes: none } }
  }

  expect plan(Shot { ..shot, keys }) is :ready(_, _)
}

test "a lone mark is offered the frame on which the quickest move passes it, and no earlier one works" {
  var rng = random.new(each(0..20))
  shot = random_shot(edit rng)
  key = rng.between(1, shot.keys.size - 1)
  quickest = move_for(shot).rows.arrivals[key]
  if quickest == 0 { return }

  var keys = shot.keys
  keys[key].frame = quickest - 1
  expect plan(Shot { ..shot, keys }) is :too_soon(offer) and offer.shot.keys[key].frame == quickest
}

test "marks are accepted if a weaker crane, which is never quicker, can meet them" {
  var rng = random.new(each(0..20))
  shot = random_shot(edit rng)
  axes = shot.axes.map(axis => Axis {
    ..axis,
    max_speed: axis.max_speed * 9 / 10,
    max_acceleration: axis.max_acceleration * 9 / 10,
  })

  met = move_or_offer(with_random_marks(edit rng, Shot { ..shot, axes })).shot.keys

  expect plan(Shot { ..shot, keys: met }) is :ready(_, _)
}

// Returns the first and the last part of its segment at which a cubic is within a tick of `offset`.
fn parts_near(cubic: Cubic, offset: F64) -> (F64, F64) {
  way = if cubic.rise < 0.0 { -1.0 } else { 1.0 }
  (
    nearest(0.0, 1.0, part => way * (cubic.offset(part) - offset) >= -1.0),
    nearest(1.0, 0.0, part => way * (cubic.offset(part) - offset) <= 1.0),
  )
}

// On each row, these axes of the move are at one point on the path that they'd have by themselves.
fn check_on_path(move: SafeMove, axes: [Axis]) {
  other_crane = axes.map(axis => Axis { ..axis, max_speed: 1, max_acceleration: 1 })
  columns = axes.map(axis => move.shot.axes.find(axis) else panic("it's one of the move's"))
  for key, segment in path.fit(shot_of(other_crane, fps: 1)) {
    for frame in move.rows.arrivals[key]..move.rows.arrivals[key + 1] by 3 {
      var first = 0.0, last = 1.0
      for axis, cubic in segment.axes {
        offset = move.rows.tracks[columns[axis]][frame] - axes[axis].keys[key]
        (from, to) = parts_near(cubic, F64(offset))
        (first, last) = (max(first, from), min(last, to))
      }

      expect first <= last
    }
  }
}

// The exact check looks at each axis alone, so it would let one lag behind the others between keys.
test "whatever the marks and the limits, each row is one point on the path through the keys" {
  var rng = random.new(each(0..30))
  drawn = if rng.chance(0.5) { near_miss_shot(edit rng) } else { random_shot(edit rng) }
  check_on_path(move_or_offer(with_random_marks(edit rng, drawn)), drawn.axes)
}

test "holds and `takes` never change the path" {
  var rng = random.new(each(0..30))
  drawn = if rng.chance(0.5) { near_miss_shot(edit rng) } else { random_shot(edit rng) }
  check_on_path(move_or_offer(with_random_beats(edit rng, drawn)), drawn.axes)
}

test "the axes that really move follow the path that they would without the nearly still ones" {
  var rng = random.new(each(0..30))
  drawn = noisy_shot(edit rng)
  move = move_or_offer(with_random_marks(edit rng, drawn))
  check_on_path(move, drawn.axes)

  moving = drawn.axes.filter(axis => axis.travel() > ticks(0.001))
  if not moving.is_empty() { check_on_path(move, moving) }
}

// Returns the share of a limit that's used around the step that starts at `frame`.
fn load_at(move: SafeMove, bound: Bound, frame: Int) -> F64 {
  (axis, track) = (move.shot.axes[bound.axis], move.rows.tracks[bound.axis])
  fps = move.shot.frames_per_second()
  step = track[frame + 1] - track[frame]
  match bound.quantity {
    :speed => F64(step.abs()) * fps / F64(axis.max_speed)
    :acceleration => F64((track[frame + 2] - track[frame + 1] - step).abs()) * fps * fps
      / F64(axis.max_acceleration)
  }
}

test "without marks, every stretch names a motor, and the rows show it at its limit" {
  var rng = random.new(each(0..40))
  shot = Shot { ..random_shot(edit rng), fps: 240 }
  :ready(move, found) = plan(shot) else panic("it has no marks")
  var next = 0
  for stretch in found {
    expect stretch.from == next and stretch.to > next
    next = stretch.to
    :motor(bound) = stretch.cause else panic("it has no marks")
    if stretch.to - stretch.from >= 10 {
      // Speeding up turns to braking within one stretch, so one of the two samples may fall there.
      third = (stretch.to - stretch.from) / 3
      expect [stretch.from + third, stretch.to - third].any(
        frame => load_at(move, bound, frame) > 0.97
      )
    }
  }

  expect next == move.last_frame()
}

test "a change of pace at a mark is gentle when there's time" {
  track = positions_in(on_track(:fast, [0.0, 3.0, 9.0], [(1, 240), (2, 480)]))
  for frame in 1..480 {
    change = track[frame + 1] - 2 * track[frame] + track[frame - 1]
    expect change.abs() * 24 * 24 < ticks(0.3)
  }
}

// This once failed the safety check, as the tiny segments' time was lost to rounding.
test "keys that nearly touch are passed at speed, late in a very long leg" {
  set_time_limit(120s)
  keys = [0.0, 4673925.244662651, 4673925.2447250215, 4673925.244728795, 9965200.25008386]
  axis = axis_of("track", 1e9, 6.640657045, keys)
  expect plan(shot_of([axis], [(2, 3910420), (4, 3910420)])) is :too_soon(_)
}
