import random
import ./planner
import ./plans { move_for, move_or_offer }
import ./samples { crowded_shot, on_track, random_shot }
import ./search { nearest_int }
import ./shot { Frame, Key, Shot }

test in_proportion {
  252, [51, 75] => [102, 150]
  10, [1, 1, 1] => [4, 3, 3]
  11, [3, 0, 4] => [5, 0, 6]
  9, [0, 0, 0]  => [0, 0, 9]
}

test "shares add up, and each is its exact proportion rounded up or down" (
  given: List<u16>,
  spare: Frame,
) {
  needs = given.map(need => Int(need)) + [1]
  frames = needs.sum() + spare
  shares = in_proportion(frames, needs)
  expect shares.sum() == frames
  for way, need in needs {
    expect shares[way] >= need and (shares[way] * needs.sum() - frames * need).abs() < needs.sum()
  }
}

// On the textbook track, 0.9 m from rest to rest needs 19 frames, 3.9 m needs 40 and 8.9 m 60.
fn arrivals_in(shot: Shot) -> List<Int> { move_for(shot).rows.arrivals.map(frame => Int(frame)) }

test "free ways share what the holds and `takes` leave" {
  keys = [0.0, 3.9, 4.8, 13.7]
  expect arrivals_in(on_track(:textbook, keys, [(3, 268)], holds: [(0, 10), (1, 5), (2, 15)]))
    == [0, 90, 133, 268]
  with_takes = on_track(:textbook, keys, [(3, 330)], takes: [(2, 25)], holds: [(1, 5), (2, 0)])
  expect arrivals_in(with_takes) == [0, 120, 150, 330]
}

test "each frame has its own sharing, and after the last a hold begins as soon as it can" {
  keys = [0.0, 3.9, 12.8, 16.7, 20.6, 21.5]
  holds: List<(Int, Frame)> = [(1, 0), (2, 0), (3, 0), (4, 0), (5, 0)]
  expect arrivals_in(on_track(:textbook, keys, [(2, 200), (4, 500)], holds: holds))
    == [0, 80, 200, 350, 500, 519]
}

test "a way that goes nowhere gets no frames, unless no other can take them" {
  expect arrivals_in(on_track(:textbook, [0.0, 0.0, 3.9], [(2, 100)], holds: [(1, 10)]))
    == [0, 0, 100]
  expect arrivals_in(on_track(:textbook, [0.0, 0.0, 0.0], [(2, 100)], holds: [(1, 10)]))
    == [0, 0, 100]

  // After 25 frames it passes 3 m at 2 m/s or more, so 0.4 m more can't take over 2.
  keys = [0.0, 0.0, 3.0, 3.4, 30.0]
  shot = on_track(:textbook, keys, [(3, 100)], takes: [(2, 25)], holds: [(1, 0)])
  expect arrivals_in(shot)[..4] == [0, 73, 98, 100]
}

test "a way needs more frames if a later mark makes the crane pass its end slowly" {
  // To wait before 7 m, it takes 31 frames and not 25 to get to 6.9 m.
  shot = on_track(:textbook, [0.0, 3.9, 6.9, 7.0, 30.0], [(2, 142), (3, 900)], holds: [(1, 0)])
  expect arrivals_in(shot)[..2] == [0, 80]
}

test "a way gets less than its share if a later mark needs the speed" {
  // It can pass 43 m at any speed. To get from 43.1 m to 44.1 m in a second without a run-up, it
  // has to take the 0.1 m before that in one frame or two, and not in its share of three.
  keys = [0.0, 38.0, 43.0, 43.1, 44.1, 60.0]
  free = on_track(:textbook, keys, [(3, 475)], takes: [(2, 100)], holds: [(1, 0)])
  hurried = on_track(:textbook, keys, [(3, 475), (4, 485)], takes: [(2, 100)], holds: [(1, 0)])
  expect arrivals_in(free)[..4] == [0, 372, 472, 475]
  expect arrivals_in(hurried)[..4] == [0, 373, 473, 475]
}

// The rest is a plain model of two free ways, which finds what's possible by giving the hold a
// frame.

fn arrivals_of(shot: Shot) -> List<Size>? {
  :ready(move, _) = planner.plan(shot) else return none
  move.rows.arrivals
}

fn works_with_frame(shot: Shot, key: Int, frame: Frame) -> Bool {
  var keys = shot.keys
  keys[key].frame = frame
  arrivals_of(Shot { ..shot, keys }) is not none
}

// Returns a shot that works, with one hold, one later frame, and a `takes` on many other keys.
fn shot_with_two_free_ways(edit rng: random.Rng, drawn: Shot, held: Int, mark: Int) -> Shot {
  var keys = drawn.keys
  for index in 1..keys.size {
    if index != held and index != mark and rng.chance(0.6) {
      keys[index].takes = if rng.chance(0.7) { 0 } else { rng.below(60) }
    }
  }

  keys[held].hold = rng.below(20)
  keys[mark].frame = rng.below(1500)
  move_or_offer(Shot { ..drawn, keys }).shot
}

test "a hold begins at its share of the frames, or as near to that as any frame for it would work" {
  set_time_limit(120s)
  var rng = random.new(each(0..80))
  drawn = if rng.chance(0.7) { crowded_shot(edit rng) } else { random_shot(edit rng) }
  if drawn.keys.size < 3 { return }
  held = rng.between(1, drawn.keys.size - 2)
  mark = rng.between(held + 1, drawn.keys.size - 1)
  shot = shot_with_two_free_ways(edit rng, drawn, held, mark)
  arrivals = arrivals_of(shot) else panic("it works")

  var unhurried = shot.keys
  for edit key in unhurried[held + 1..] { key = Key { name: none, frame: none } }
  earliest = (arrivals_of(Shot { ..shot, keys: unhurried }) else panic("it asks for less"))[held]
  latest = nearest_int(arrivals[mark], arrivals[held], frame => works_with_frame(shot, held, frame))

  start = shot.keys[..held].sum(key => key.takes else 0)
  end = arrivals[mark] - shot.keys[held..mark].sum(key => (key.takes else key.hold) else 0)
  (first_need, second_need) = (earliest - start, end - latest)
  if first_need + second_need == 0 { return }
  share = F64(end - start) * F64(first_need) / F64(first_need + second_need)
  fair = start + (share.round().to_int() else panic("it's a frame"))
  expect works_with_frame(shot, held, arrivals[held])
  expect arrivals[held]
    == nearest_int(fair, arrivals[held], frame => works_with_frame(shot, held, frame))
}
