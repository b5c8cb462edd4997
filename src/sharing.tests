import ./planner
import ./samples { axis_of, shot_of }
import ./shot { Frame }

test in_proportion {
  252, [51, 75] => [102, 150]
  10, [1, 1, 1] => [4, 3, 3]
  11, [3, 0, 4] => [5, 0, 6]
  9, [0, 0, 0]  => [0, 0, 9]
}

test "shares add up, and each is its exact proportion rounded up or down" (
  given: List<u16>,
  spare: Frame,
) {
  needs = given.map(need => Int(need)) + [1]
  frames = needs.sum() + spare
  shares = in_proportion(frames, needs)
  expect shares.sum() == frames
  for way, need in needs {
    expect shares[way] >= need and (shares[way] * needs.sum() - frames * need).abs() < needs.sum()
  }
}

// A straight track with limits of 9 m/s and 1 m/s², filmed at 10 frames a second. From rest to
// rest, 0.9 m needs 19 frames, 3.9 m needs 40 and 8.9 m needs 60.
fn arrivals_for(
  keys: [F64],
  marks: [(Int, Frame)],
  holds: [(Int, Frame)],
  takes: [(Int, Frame)] = [],
) -> List<Int> {
  shot = shot_of([axis_of("track", 9.0, 1.0, keys)], marks, fps: 10, takes: takes, holds: holds)
  :ready(move, _) = planner.plan(shot) else panic("the shot was refused")
  move.rows.arrivals.map(frame => Int(frame))
}

test "free ways share what the holds and `takes` leave" {
  keys = [0.0, 3.9, 4.8, 13.7]
  expect arrivals_for(keys, [(3, 268)], [(0, 10), (1, 5), (2, 15)]) == [0, 90, 133, 268]
  expect arrivals_for(keys, [(3, 330)], [(1, 5), (2, 0)], takes: [(2, 25)]) == [0, 120, 150, 330]
}

test "each frame has its own sharing, and after the last a hold begins as soon as it can" {
  keys = [0.0, 3.9, 12.8, 16.7, 20.6, 21.5]
  holds: List<(Int, Frame)> = [(1, 0), (2, 0), (3, 0), (4, 0), (5, 0)]
  expect arrivals_for(keys, [(2, 200), (4, 500)], holds) == [0, 80, 200, 350, 500, 519]
}

test "a way that goes nowhere gets no frames, unless no other can take them" {
  expect arrivals_for([0.0, 0.0, 3.9], [(2, 100)], [(1, 10)]) == [0, 0, 100]
  expect arrivals_for([0.0, 0.0, 0.0], [(2, 100)], [(1, 10)]) == [0, 0, 100]

  // After 25 frames it passes 3 m at 2 m/s or more, so 0.4 m more can't take over 2.
  expect arrivals_for([0.0, 0.0, 3.0, 3.4, 30.0], [(3, 100)], [(1, 0)], takes: [(2, 25)])[..4]
    == [0, 73, 98, 100]
}

test "a way needs more frames if a later mark makes the crane pass its end slowly" {
  // To wait before 7 m, it takes 31 frames and not 25 to get to 6.9 m.
  expect arrivals_for([0.0, 3.9, 6.9, 7.0, 30.0], [(2, 142), (3, 900)], [(1, 0)])[..2] == [0, 80]
}

test "a way gets less than its share if a later mark needs the speed" {
  // It can pass 43 m at any speed. To get from 43.1 m to 44.1 m in a second without a run-up, it
  // has to take the 0.1 m before that in one frame or two, and not in its share of three.
  keys = [0.0, 38.0, 43.0, 43.1, 44.1, 60.0]
  (holds, takes): (List<(Int, Frame)>, List<(Int, Frame)>) = ([(1, 0)], [(2, 100)])
  expect arrivals_for(keys, [(3, 475)], holds, takes)[..4] == [0, 372, 472, 475]
  expect arrivals_for(keys, [(3, 475), (4, 485)], holds, takes)[..4] == [0, 373, 473, 475]
}
