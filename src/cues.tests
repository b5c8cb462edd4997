import random
import ./plans { move_for, move_or_offer }
import ./samples { crowded_shot, on_track, slow_slide, with_places, with_random_beats }
import ./shot { Places, Shot }

fn cued_frames(shot: Shot) -> List<Int> { find(move_for(shot)).map(cue => Int(cue.arrives)) }

test "a key is cued on the first frame on which the crane has passed it" {
  // It passes 3 m after √6 = 2.45 s, and stops at 20 m after 2√20 = 8.94 s.
  expect cued_frames(on_track(:textbook, [0.0, 3.0, 20.0])) == [0, 25, 90]
}

test "a key that a row is exactly on is cued on that row" {
  half = each(50..70)
  expect cued_frames(on_track(:textbook, [0.0, 1.5, 3.0], [(2, 2 * half)])) == [0, half, 2 * half]
}

test "a repeated key is reached at once, unless it's a mark" {
  expect cued_frames(on_track(:textbook, [0.0, 0.0, 0.0, 3.0], [(2, 50), (3, 90)]))
    == [0, 0, 50, 90]
  expect cued_frames(on_track(:textbook, [0.0, 3.0, 3.0, 3.0], [(0, 5), (1, 70), (3, 100)]))
    == [5, 70, 70, 100]
}

test "a key that repeats a held one is reached when the hold ends" {
  shot = on_track(:textbook, [0.0, 3.0, 3.0], holds: [(1, 20)])
  expect find(move_for(shot))[1..]
    == [Cue { arrives: 35, leaves: 55 }, Cue { arrives: 55, leaves: 55 }]
}

test "on a track that only goes forward, the cues can be read off the rows" (seed: u32) {
  var rng = random.new(seed)
  check_cues(edit rng, 9)
}

test "cues can be read off rows with four places, on a track that only goes forward" (seed: u32) {
  var rng = random.new(seed)
  check_cues(edit rng, 4)
}

fn check_cues(edit rng: random.Rng, places: Places) {
  drawn = with_places(crowded_shot(edit rng), places)
  move = move_or_offer(with_random_beats(edit rng, drawn), places)

  track = move.rows.tracks[0]
  for index, cue in find(move) {
    (key, goal) = (move.shot.keys[index], drawn.axes[0].keys[index])
    expect cue.leaves == cue.arrives + (key.hold else 0)
    if index == 0 or (key.frame else key.takes else key.hold) is not none {
      expect track[cue.arrives..cue.leaves + 1].all(at => at == goal)
    } else {
      expect track.find_where(at => at >= goal) == cue.arrives
    }
  }
}

test "a key with more places than the rows is cued on the first that every axis has reached it by" (
  seed: u32,
) {
  var rng = random.new(seed)
  shot = slow_slide(edit rng)
  move = move_or_offer(shot, 4)

  for key, cue in find(move) {
    reached = List.filled_by(shot.axes.size, axis => {
      move.rows.tracks[axis].find_where(at => at.abs() >= shot.axes[axis].keys[key].abs())
        else panic("every key is reached")
    })

    if not shot.is_timed(key) {
      expect cue.arrives == cue.leaves and cue.arrives == reached.max()
    }
  }
}
