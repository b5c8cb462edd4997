import ./plans { move_for }
import ./samples { on_track, ticks }
import ./shot { Shot }

fn positions_in(shot: Shot) -> List<Int> { move_for(shot).rows.tracks[0].map(at => Int(at)) }

test "a mark on the last key plays the quickest move slowly" {
  slow = positions_in(on_track(:fast, [0.0, 3.0], [(1, 100)]))
  slower = positions_in(on_track(:fast, [0.0, 3.0], [(1, 300)]))
  expect (slow.size, slower.size) == (101, 301)
  expect (slow[25] - ticks(0.375)).abs() < 1000
  for frame, position in slow { expect (position - slower[3 * frame]).abs() <= 1 }
}

test "the crane holds still until a mark on the first key, and between marks on a repeated key" {
  track = positions_in(on_track(:fast, [1.0, 2.0, 2.0, 0.0], [(0, 10), (1, 70), (2, 100)]))
  expect track[..11].all(at => at == ticks(1.0)) and track[11] > ticks(1.0)
  expect track[70..101].all(at => at == ticks(2.0)) and track[101] < ticks(2.0)
}

test "the crane doesn't stop at a mark that it can pass" {
  track = positions_in(on_track(:fast, [0.0, 3.0, 6.0], [(1, 120), (2, 240)]))
  expect track[121] - track[120] > ticks(3.0 / 120.0)
}

test "a change of pace at a mark is gentle when there's time" {
  track = positions_in(on_track(:fast, [0.0, 3.0, 9.0], [(1, 240), (2, 480)]))
  for frame in 1..480 {
    change = track[frame + 1] - 2 * track[frame] + track[frame - 1]
    expect change.abs() * 24 * 24 < ticks(0.3)
  }
}
