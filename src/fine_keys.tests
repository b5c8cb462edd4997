// Keys with more places than the rows: which are allowed, and which is named if not.
import random
import server/scenarios { read_file, run_command }
import ./main { is_refused, json_of, with_tool }
import ./planner { plan }
import ./rooms { LimitTooFine }
import ./samples { axis_of, on_track, shot_of, stepping_shot, with_random_beats }
import ./shot { Position }

test "a key that a row has to be on is refused if it has too many places" {
  keys = [0.0, 0.50001, 1.00001, 2.0]
  expect plan(on_track(:ordinary, keys, [(2, 90)]), 4) fails KeyTooFine { key: 2, axis: "track" }
  held = on_track(:ordinary, keys, holds: [(2, 0)])
  expect plan(held, 4) fails KeyTooFine { key: 2, axis: "track" }
  expect plan(on_track(:ordinary, keys[1..]), 4) fails KeyTooFine { key: 0, axis: "track" }
  expect plan(on_track(:ordinary, keys[..3]), 4) fails KeyTooFine { key: 2, axis: "track" }
  expect plan(on_track(:ordinary, keys, [(2, 90)]), 5) is :ready(_, _)
}

test "a key that no row has to be on may have more places, unless a row would go beyond it" {
  expect plan(on_track(:ordinary, [0.0, 0.50001, 1.00001, 2.0]), 4) is :ready(_, _)
  expect plan(on_track(:ordinary, [0.0, 1.00001, 0.0], [(2, 2000)]), 4) is :ready(_, _)
  overshot = on_track(:ordinary, [0.0, 0.99999, 0.0], [(2, 2000)])
  expect plan(overshot, 4) fails KeyTooFine { key: 1, axis: "track" }
}

test "a slow move goes straight through a key that has more places than its rows" with scenarios {
  input = json_of(on_track(:brisk, [0.0, 0.6667, 1.0], [(2, 120)]))
  with_tool(() => {
    ran = run_command("- --places 3 --cues --out rows.csv", input: input)
    expect ran.exit_code == 0 and ran.stderr.contains("ends on frame 120,")
    expect ran.stdout == "key,name,arrives,leaves\n1,,0,0\n2,,71,71\n3,,120,120\n"
    saved = read_file("rows.csv") else panic("it was written")
    expect saved.contains("\n70,0.653\n71,0.667\n72,0.680\n")
  })
}

test "if rounding puts one axis past a key before another, it's cued once both have reached it"
    with scenarios {
  axes = [
    axis_of("track", 1.5, 2.0, [0.0, 0.0667, 0.1]),
    axis_of("boom", 1.5, 2.0, [0.0, 0.0333, 0.05]),
  ]

  input = json_of(shot_of(axes, [(2, 240)]))
  with_tool(() => {
    ran = run_command("- --places 3 --cues --out rows.csv", input: input)
    expect ran.exit_code == 0 and ran.stderr.contains("ends on frame 240,")
    expect ran.stdout == "key,name,arrives,leaves\n1,,0,0\n2,,143,143\n3,,240,240\n"
    saved = read_file("rows.csv") else panic("it was written")
    expect saved.contains("\n141,0.066,0.033\n142,0.067,0.033\n143,0.067,0.034\n")
    expect saved.starts_with("frame,track,boom\n0,0.000,0.000\n")
    expect saved.ends_with("\n240,0.100,0.050\n") and saved.lines().size == 242
  })
}

test "a quick motor is slowed if it would otherwise turn back too far short of a fine key" {
  // At two steps a frame, the rows on both sides of the turn can be over a step short of it.
  turn = F64(each(100..120)) + each(0.1, 0.4)
  axes = [axis_of("track", 50.0, 50_000.0, [0.0, turn, 0.0])]
  expect plan(shot_of(axes), 0) is :ready(_, _)
  :too_soon(offer) = plan(shot_of(axes, [(2, 10)]), 0) else panic("it was accepted")
  expect plan(offer.shot, 0) is :ready(_, _)
}

test "a turn that whole steps would miss is made by a slower move" with scenarios {
  input = json_of(shot_of([axis_of("track", 50.0, 50_000.0, [0.0, 101.1, 0.0])]))
  with_tool(() => {
    ran = run_command("- --places 0 --out rows.csv", input: input)
    expect ran.exit_code == 0 and ran.stdout == "" and ran.stderr.contains("ends on frame 187,")
  })
}

// The rest is about which key is named.

test "the key that's named for rounding is the one that the rows would go beyond" with scenarios {
  input = json_of(on_track(:ordinary, [0.0, 1.23456, 3.01009, 0.0], [(3, 2400)]))
  with_tool(() => {
    expect is_refused(
      "- --places 4",
      input,
      `key 3: "track" has more decimal places than the rows, with --places 4`,
    )
    expect run_command("- --places 4", input: input.replace("3.01009", "3.0101")).exit_code == 0
  })
}

test "a key that the rows would turn back too far short of is named" {
  // The track can turn back from 3/16 of 2.08 thousandths, which is 0.00039.
  keys = [0.0, 0.0103, 0.005, 0.02045, 0.0]
  expect plan(shot_of([axis_of("track", 1.5, 1.2, keys)], [(4, 2400)]), 3) fails KeyTooFine {
    key: 3,
    axis: "track",
  }
}

test "a limit isn't blamed if the rounded rows keep it, and only a key is at fault" {
  overshot = on_track(:ordinary, [0.0, 0.0109, 0.0], [(2, 2400)])
  expect plan(overshot, 3) fails KeyTooFine { key: 1, axis: "track" }
  expect plan(on_track(:ordinary, [0.0, 0.011, 0.0], [(2, 2400)]), 3) is :ready(_, _)
  expect plan(on_track(:ordinary, [0.0, 1.0109, 0.0]), 3) fails LimitTooFine { axis: "track" }
}

test "a key at fault is named, though a limit is too small to plan again" with scenarios {
  asked = on_track(:ordinary, [0.0, 0.0109, 0.0], [(2, 2400)])
  with_tool(() => {
    expect is_refused(
      "- --places 3",
      json_of(asked),
      `key 2: "track" has more decimal places than the rows, with --places 3`,
    )
  })
}

// Returns a slow shot whose inner keys are all a little above or below a multiple of 0.0001.
fn slow_zigzag(edit rng: random.Rng) -> Shot {
  between = rng.between(2, 6)
  var axes = List<Axis>()
  for index in 0..rng.between(1, 3) {
    var keys: List<Position> = [0]
    for key in 0..between {
      drawn = 100_000 * rng.between(1, 500) + rng.between(10_000, 40_000) * [1, -1][rng.below(2)]
      keys.push(if rng.chance(0.05) { keys[key] } else { drawn })
    }

    keys.push(0)
    axes.push(Axis { ..axis_of("axis{index}", 1.5, 1.0, []), keys })
  }

  shot_of(axes, [(between + 1, 2400)])
}

// In a slow move, the rows come to the nearest number to each key. That does harm if the axis stops
// there, or if the number is beyond a turn.
fn is_at_fault(axis: Axis, key: Int) -> Bool {
  at = axis.keys[key]
  if at % 100_000 == 0 { return false }

  outward = if at % 100_000 > 50_000 { 1 } else { -1 }
  sides = [(at - axis.keys[key - 1]).sign(), (at - axis.keys[key + 1]).sign()]
  sides.has(0) or sides == [outward, outward]
}

test "a shot is only refused for a key and an axis that are really at fault" (seed: u32) {
  var rng = random.new(seed)
  shot = slow_zigzag(edit rng)
  outcome = plan(shot, 4) catch KeyTooFine(fine) {
    expect shot.axes.any(axis => axis.name == fine.axis and is_at_fault(axis, fine.key))
    return
  }

  expect outcome is :ready(_, _)
}

test "any shot is planned, once the keys that are named have been rounded" (seed: u32) {
  set_time_limit(120s)
  var rng = random.new(seed)
  places: Places = rng.between(0, 7)
  unit = 10.pow(9 - places)
  var shot = stepping_shot(edit rng, places)
  for edit axis in shot.axes {
    for edit key in axis.keys { key += rng.below(unit) }
  }

  shot = with_random_beats(edit rng, shot)
  loop {
    _ = plan(shot, places) catch KeyTooFine(fine) {
      index = shot.axes.find_where(axis => axis.name == fine.axis) else panic("it's the shot's")
      (keys, key) = (shot.axes[index].keys, fine.key)
      expect keys[key] % unit != 0
      expect shot.is_timed(key)
        or key == keys.size - 1
        or (keys[key] - keys[key - 1]).sign() * (keys[key + 1] - keys[key]).sign() < 1
      shot.axes[index].keys[key] -= keys[key] % unit
      continue
    }

    break
  }
}
