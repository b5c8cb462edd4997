import random
import ./plans { move_or_offer }
import ./safety { SafeMove }
import ./samples { near_miss_shot, noisy_shot, random_shot, shot_of, ticks, with_random_beats }
import ./samples { with_random_marks }
import ./search { nearest }

// Returns the first and the last part of its segment at which a cubic is within a tick of `offset`.
fn parts_near(cubic: Cubic, offset: F64) -> (F64, F64) {
  way = if cubic.rise < 0.0 { -1.0 } else { 1.0 }
  (
    nearest(0.0, 1.0, part => way * (cubic.offset(part) - offset) >= -1.0),
    nearest(1.0, 0.0, part => way * (cubic.offset(part) - offset) <= 1.0),
  )
}

// On each row, these axes of the move are at one point on the path that they'd have by themselves.
fn check_on_path(move: SafeMove, axes: [Axis]) {
  other_crane = axes.map(axis => Axis { ..axis, max_speed: 1, max_acceleration: 1 })
  columns = axes.map(axis => move.shot.axes.find(axis) else panic("it's one of the move's"))
  for key, segment in path.fit(shot_of(other_crane, fps: 1)) {
    for frame in move.rows.arrivals[key]..move.rows.arrivals[key + 1] by 3 {
      var first = 0.0, last = 1.0
      for axis, cubic in segment.axes {
        offset = move.rows.tracks[columns[axis]][frame] - axes[axis].keys[key]
        (from, to) = parts_near(cubic, F64(offset))
        (first, last) = (max(first, from), min(last, to))
      }

      expect first <= last
    }
  }
}

// The exact check looks at each axis alone, so it would let one lag behind the others between keys.
test "whatever the marks and the limits, each row is one point on the path through the keys" {
  var rng = random.new(each(0..30))
  drawn = if rng.chance(0.5) { near_miss_shot(edit rng) } else { random_shot(edit rng) }
  check_on_path(move_or_offer(with_random_marks(edit rng, drawn)), drawn.axes)
}

test "holds and `takes` never change the path" {
  var rng = random.new(each(0..30))
  drawn = if rng.chance(0.5) { near_miss_shot(edit rng) } else { random_shot(edit rng) }
  check_on_path(move_or_offer(with_random_beats(edit rng, drawn)), drawn.axes)
}

test "the axes that really move follow the path that they would without the nearly still ones" {
  var rng = random.new(each(0..30))
  drawn = noisy_shot(edit rng)
  move = move_or_offer(with_random_marks(edit rng, drawn))
  check_on_path(move, drawn.axes)

  moving = drawn.axes.filter(axis => axis.travel() > ticks(0.001))
  if not moving.is_empty() { check_on_path(move, moving) }
}
