import ./planner
import ./samples { axis_of, shot_of }
import ./shot { Frame }

fn arrivals_for(keys: [F64], marks: [(Int, Frame)]) -> List<Int> {
  shot = shot_of([axis_of("track", 9.0, 1.0, keys)], marks, fps: 10)
  :ready(move, _) = planner.plan(shot) else panic("the shot was refused")
  find(move).map(cue => Int(cue.arrives))
}

test "a key is cued on the first frame on which the crane has passed it" {
  // It passes 3 m after √6 = 2.45 s, and stops at 20 m after 2√20 = 8.94 s.
  expect arrivals_for([0.0, 3.0, 20.0], []) == [0, 25, 90]
}

test "a key that a row is exactly on is cued on that row" {
  half = each(50..70)
  expect arrivals_for([0.0, 1.5, 3.0], [(2, 2 * half)]) == [0, half, 2 * half]
}

test "a repeated key is reached at once, unless it's a mark" {
  expect arrivals_for([0.0, 0.0, 0.0, 3.0], [(2, 50), (3, 90)]) == [0, 0, 50, 90]
  expect arrivals_for([0.0, 3.0, 3.0, 3.0], [(0, 5), (1, 70), (3, 100)]) == [5, 70, 70, 100]
}
