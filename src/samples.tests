// Shots for the tests of every module.
import random
import ./plans { move_for }
import ./shot { Axis, Frame, FrameRate, Key, Places, Position, Shot }

pub fn ticks(units: F64) -> Int { (units * 1e9).round().to_int() else panic("it's in range") }

pub fn axis_of(name: Str, speed: F64, acceleration: F64, keys: [F64]) -> Axis {
  Axis {
    name,
    max_speed: ticks(speed),
    max_acceleration: ticks(acceleration),
    keys: keys.map(key => ticks(key)),
  }
}

// Returns the axes of an ordinary crane, with these keys.
pub fn crane_axes(track: [F64], pan: [F64], roll: [F64]) -> List<Axis> {
  [
    axis_of("track", 1.5, 1.0, track),
    axis_of("pan", 40.0, 60.0, pan),
    axis_of("roll", 40.0, 60.0, roll),
  ]
}

// Each pair is a key's index and its number.
pub fn shot_of(
  axes: [Axis],
  marks: [(Int, Frame)] = [],
  fps: FrameRate = 24,
  takes: [(Int, Frame)] = [],
  holds: [(Int, Frame)] = [],
) -> Shot {
  var keys = axes[0].keys.map(_ => Key { name: none, frame: none })
  for (key, frame) in marks { keys[key].frame = frame }
  for (key, frames) in takes { keys[key].takes = frames }
  for (key, frames) in holds { keys[key].hold = frames }
  Shot { fps, axes, keys }
}

// Straight tracks, with their limits in m/s and m/s².
pub table Track | speed: F64 | acceleration: F64 | fps: FrameRate {
  ordinary      | 1.5        | 1.0               | 24
  brisk         | 1.5        | 2.0               | 24  // Its step can change by 3.47 mm in a frame.
  fast          | 2.0        | 1.0               | 24
  textbook      | 9.0        | 1.0               | 10  // Its times are easy to work out by hand.
}

pub fn on_track(
  track: Track,
  keys: [F64],
  marks: [(Int, Frame)] = [],
  takes: [(Int, Frame)] = [],
  holds: [(Int, Frame)] = [],
) -> Shot {
  axis = axis_of("track", track.speed, track.acceleration, keys)
  shot_of([axis], marks, track.fps, takes, holds)
}

pub const door_and_balcony: [Str] = ["door", "balcony"]

// Names the keys from the second on.
pub fn with_names(shot: Shot, names: [Str]) -> Shot {
  var keys = shot.keys
  for index, name in names { keys[index + 1].name = name }
  Shot { ..shot, keys }
}

// Returns a shot without marks. Its axes often pause, turn back or barely move, and some of its
// keys are repeated.
pub fn random_shot(edit rng: random.Rng) -> Shot {
  repeats = List.filled_by(rng.between(1, 6), _ => rng.chance(0.1))
  var axes = List<Axis>()
  for index in 0..rng.between(1, 4) {
    scale = 10.0.powi(rng.between(-1, 3))
    var keys: List<F64> = [scale * rng.normal()]
    for is_repeat in repeats {
      step = if is_repeat or rng.chance(0.15) { 0.0 } else { scale * (rng.float() - 0.3) }
      keys.push(keys[keys.size - 1] + if rng.chance(0.15) { step / 1000.0 } else { step })
    }

    speed = scale * (0.2 + 2.0 * rng.float())
    axes.push(axis_of("axis{index}", speed, speed * 10.0.pow(2.0 * rng.float() - 1.0), keys))
  }

  shot_of(axes, fps: if rng.chance(0.5) { 24 } else { 59.94 })
}

// Returns a shot without marks whose rows say little about its path. It may pass several keys in a
// frame, and an axis may travel a few ticks, where rounding uses up much of a limit, or millions of
// units, where floats are coarser than a tick.
pub fn coarse_shot(edit rng: random.Rng) -> Shot {
  (steps, frames_per_key) = (rng.between(1, 8), 10.0.pow(3.0 * rng.float() - 1.5))
  var axes = List<Axis>()
  for index in 0..rng.between(1, 3) {
    scale = [1e-8, 1e-7, 1.0, 1e7][rng.below(4)]
    var keys: List<F64> = [0.0]
    for step in 0..steps { keys.push(keys[step] + scale * (2.0 * rng.float() - 1.0)) }

    speed = scale / frames_per_key
    acceleration = speed / frames_per_key * 10.0.pow(3.0 * rng.float() - 1.0)

    // These are the least and the greatest limits that the program accepts.
    axes.push(axis_of("axis{index}", speed.clamp(3e-9, 1e9), acceleration.clamp(5e-9, 1e9), keys))
  }

  shot_of(axes, fps: 1)
}

// Returns a shot without marks in which many keys are followed by one that nearly touches them. One
// axis or several may differ there, by anything from a tick to a hundredth of a unit.
pub fn near_miss_shot(edit rng: random.Rng) -> Shot {
  drawn = random_shot(edit rng)
  var axes = drawn.axes
  for key in reverse 0..drawn.keys.size {
    if rng.chance(0.4) { continue }
    drifter = rng.below(axes.size)
    for index, edit axis in axes {
      size = if index == drifter or rng.chance(0.2) {
        10.0.pow(7.0 * rng.float() - 9.0)
      } else {
        0.0
      }

      axis.keys.insert(key + 1, axis.keys[key] + ticks(if rng.chance(0.8) { size } else { -size }))
    }
  }

  shot_of(axes, fps: drawn.fps)
}

// Returns a shot without marks that has one or two axes which travel 0.001 or less, anywhere among
// the others. Some have an ordinary motor, and some one so weak that it holds the crane back.
pub fn noisy_shot(edit rng: random.Rng) -> Shot {
  shot = if rng.chance(0.5) { near_miss_shot(edit rng) } else { random_shot(edit rng) }
  var axes = shot.axes
  for index in 0..rng.between(1, 2) {
    (level, spread) = (ticks(100.0 * rng.normal()), 10.pow(rng.between(0, 6)))
    keys: List<Position> = shot.keys.map(
      _ => level + if rng.chance(0.5) { spread * rng.below(2) } else { rng.between(0, spread) }
    )

    speed = if rng.chance(0.5) { 40.0 } else { max(F64(spread) * 1e-9, 1e-4) * (0.5 + rng.float()) }
    motor = axis_of("noise{index}", speed, speed * (0.5 + rng.float()), [])
    axes.insert(rng.between(0, axes.size), Axis { ..motor, keys })
  }

  Shot { ..shot, axes }
}

// Returns a shot without marks whose keys are often too close for the crane to stop between them.
pub fn crowded_shot(edit rng: random.Rng) -> Shot {
  var keys: List<F64> = [0.0]
  for step in 0..rng.between(2, 7) { keys.push(keys[step] + 10.0.pow(2.2 * rng.float() - 1.7)) }
  shot_of([axis_of("track", 0.5 + 2.0 * rng.float(), 0.3 + 2.0 * rng.float(), keys)], fps: 10)
}

pub fn any_kind_of_shot(edit rng: random.Rng) -> Shot {
  match rng.below(5) {
    0 => coarse_shot(edit rng)
    1 => near_miss_shot(edit rng)
    2 => noisy_shot(edit rng)
    3 => crowded_shot(edit rng)
    else => random_shot(edit rng)
  }
}

// Cuts every key down to that many places.
pub fn with_places(shot: Shot, places: Places) -> Shot {
  var axes = shot.axes
  for edit axis in axes {
    for edit key in axis.keys { key -= key % 10.pow(9 - places) }
  }

  Shot { ..shot, axes }
}

// Like `with_places`, but an untimed key keeps its places on an axis that goes straight through it.
pub fn with_places_where_needed(shot: Shot, places: Places) -> Shot {
  var axes = shot.axes
  for edit axis in axes {
    // Cutting one key can make the axis turn or stop at its neighbor.
    for _ in shot.keys {
      for key in 0..shot.keys.size {
        is_straight = 0 < key < shot.keys.size - 1
          and (axis.keys[key] - axis.keys[key - 1]).sign()
              * (axis.keys[key + 1] - axis.keys[key]).sign()
            == 1
        if shot.is_timed(key) or not is_straight {
          axis.keys[key] -= axis.keys[key] % 10.pow(9 - places)
        }
      }
    }
  }

  Shot { ..shot, axes }
}

// Returns a slow shot in which no axis turns or stops. Only its two ends fit in three places, and
// an axis may take many frames to move a thousandth.
pub fn slow_slide(edit rng: random.Rng) -> Shot {
  between = rng.between(1, 5)
  var axes = List<Axis>()
  for index in 0..rng.between(1, 3) {
    end = rng.between(1, 10.pow(rng.between(1, 3))) * 1_000_000
    way = if rng.chance(0.5) { 1 } else { -1 }
    var keys = [0] + List.filled_by(between, _ => rng.between(1, end - 1)).sorted() + [end]
    keys.dedup()
    if keys.size < between + 2 { return slow_slide(edit rng) }
    motor = axis_of("axis{index}", 1.5, if rng.chance(0.5) { 1.0 } else { 2.0 }, [])
    axes.push(Axis { ..motor, keys: keys.map(key => way * key) })
  }

  shot_of(axes, [(between + 1, rng.between(600, 1500))])
}

// Returns a shot without marks whose keys fit in the places, and whose motors count only a few of
// the last place: from one in a frame's step, and from two in a change of step.
pub fn stepping_shot(edit rng: random.Rng, places: Places) -> Shot {
  (unit, fps, count) = (10.pow(9 - places), [1, 24, 60][rng.below(3)], rng.between(2, 5))
  var axes = List<Axis>()
  for index in 0..rng.between(1, 3) {
    travel = [3, 30, 300][rng.below(3)]
    axes.push(Axis {
      name: "axis{index}",
      max_speed: at_least(edit rng, unit * fps, 1),
      max_acceleration: at_least(edit rng, unit * fps * fps, 2),
      keys: List.filled_by(count, _ => unit * rng.between(-travel, travel)),
    })
  }

  shot_of(axes, fps: shot.Thousandths.units(1000 * fps))
}

// It's often a whole number of units, or just short of one.
fn at_least(edit rng: random.Rng, unit: Int, least: Int) -> Int {
  whole = least + rng.below([1, 4, 40][rng.below(3)])
  whole * unit + [0, unit - 1, rng.below(unit)][rng.below(3)]
}

// Marks some keys at about the frames of the quickest move, so that many are only just possible.
pub fn with_random_marks(edit rng: random.Rng, shot: Shot) -> Shot {
  arrivals = move_for(shot).rows.arrivals
  var keys = shot.keys, delay = 0
  for index, edit key in keys {
    if rng.chance(0.3) {
      delay += rng.below(if rng.chance(0.5) { 10 } else { 300 })
    }

    if rng.chance(0.6) {
      key.frame = max(0, arrivals[index] + delay + rng.between(-2, 2))
    }
  }

  Shot { ..shot, keys }
}

// Holds some keys, and gives some a frame or a length. Many of those are only just possible.
pub fn with_random_beats(edit rng: random.Rng, shot: Shot) -> Shot {
  var keys = shot.keys
  for edit key in keys {
    if rng.chance(0.35) {
      key.hold = if rng.chance(0.3) { 0 } else { rng.below(40) }
    }
  }

  arrivals = move_for(Shot { ..shot, keys }).rows.arrivals
  var delay = 0, left = 0
  for index, edit key in keys {
    extra = if rng.chance(0.3) {
      rng.below(if rng.chance(0.5) { 10 } else { 300 })
    } else {
      0
    }

    delay += extra
    if rng.chance(0.3) {
      key.frame = max(0, arrivals[index] + delay + rng.between(-2, 4))
    } else if index > 0 and rng.chance(0.4) {
      key.takes = max(0, arrivals[index] - left + extra + rng.between(-2, 4))
    }

    if (key.frame else key.takes else key.hold) is not none {
      left = arrivals[index] + key.frames_held()
    }
  }

  Shot { ..shot, keys }
}
