// Marks are met, or else refused with numbers that work. schedule.tests has the search itself.
import random
import server/scenarios { CommandResult, run_command }
import ./main { json_of, with_tool }
import ./planner { plan }
import ./plans { check_met_or_offered, move_for, move_or_offer }
import ./safety { SafeMove }
import ./samples { any_kind_of_shot, crowded_shot, door_and_balcony, on_track, random_shot }
import ./samples { with_names, with_random_beats, with_random_marks }
import ./shot { Axis, Frame, Key, Shot }

test "any marks are met, or refused with later frames that are then accepted" (seed: u32) {
  set_time_limit(120s)
  var rng = random.new(seed)
  shot = random_shot(edit rng)
  check_met_or_offered(with_random_marks(edit rng, shot))
}

test "any holds and `takes` are met, or refused with numbers that are then accepted" (seed: u32) {
  set_time_limit(120s)
  var rng = random.new(seed)
  shot = any_kind_of_shot(edit rng)
  check_met_or_offered(with_random_beats(edit rng, shot))
}

test "marks are accepted if a weaker crane, which is never quicker, can meet them" {
  var rng = random.new(each(0..20))
  shot = random_shot(edit rng)
  axes = shot.axes.map(axis => Axis {
    ..axis,
    max_speed: axis.max_speed * 9 / 10,
    max_acceleration: axis.max_acceleration * 9 / 10,
  })

  met = move_or_offer(with_random_marks(edit rng, Shot { ..shot, axes })).shot.keys

  expect plan(Shot { ..shot, keys: met }) is :ready(_, _)
}

test "a lone mark is offered the frame on which the quickest move passes it, and no earlier one works" {
  var rng = random.new(each(0..20))
  shot = random_shot(edit rng)
  key = rng.between(1, shot.keys.size - 1)
  quickest = move_for(shot).rows.arrivals[key]
  if quickest == 0 { return }

  var keys = shot.keys
  keys[key].frame = quickest - 1
  expect plan(Shot { ..shot, keys }) is :too_soon(offer) and offer.shot.keys[key].frame == quickest
}

test "a mark after a hold is refused with the least number that works" with scenarios {
  keys = [0.0, 1.1, 3.5]
  (shot, line) = each(
    (on_track(:ordinary, keys, [(2, 149)], holds: [(1, 24)]), "at frame 149; frame 150"),
    (on_track(:ordinary, keys, takes: [(2, 40)], holds: [(1, 24)]), "after 40 frames; 75 frames"),
  )
  asked = with_names(shot, door_and_balcony)
  with_tool(() => {
    expect run_command(each("-", "- --cues"), input: json_of(asked)) == CommandResult {
      exit_code: 1,
      stderr: "crane: key 3 \"balcony\" comes too soon {line} would work\n",
    }
  })
}

test "only a shot with a hold or a `takes` has one mark moved further to spare the others"
    with scenarios {
  keys = [0.0, 3.0, 3.1, 3.6, 30.0]
  by_frames = on_track(:textbook, keys, [(1, 0), (2, 100), (3, 105)])
  with_takes = on_track(:textbook, keys, [(1, 0), (2, 100)], takes: [(3, 5)])
  with_tool(() => {
    expect run_command("-", input: json_of(by_frames)) == CommandResult {
      exit_code: 1,
      stderr: `
        crane: key 2 comes too soon at frame 0; frame 31 would work
        crane: key 4 comes too soon at frame 105; frame 109 would work
        crane: use all of these frames together

        `,
    }

    expect run_command("-", input: json_of(with_takes)) == CommandResult {
      exit_code: 1,
      stderr: "crane: key 2 comes too soon at frame 0; frame 99 would work\n",
    }
  })
}

// Returns a drawn shot with holds or `takes` that can be met, or else none.
fn met_move(edit rng: random.Rng) -> SafeMove? {
  drawn = if rng.chance(0.6) { crowded_shot(edit rng) } else { random_shot(edit rng) }
  move = move_or_offer(with_random_beats(edit rng, drawn))
  if move.shot.has_only_frames() { none } else { move }
}

fn with_number(shot: Shot, key: Int, number: Frame) -> Shot {
  var keys = shot.keys
  if keys[key].takes is none { keys[key].frame = number } else { keys[key].takes = number }
  Shot { ..shot, keys }
}

test "if one mark of a shot that works is made too soon, it alone is offered, at its least" {
  set_time_limit(120s)
  var rng = random.new(each(0..100))
  shot = (met_move(edit rng) else return).shot
  for index in 1..shot.keys.size {
    worked = shot.keys[index].frame else shot.keys[index].takes else continue
    :too_soon(offer) = plan(with_number(shot, index, 0)) else continue
    offered =
      offer.shot.keys[index].frame else offer.shot.keys[index].takes else panic("it's a mark")
    expect offered <= worked and offer.shot == with_number(shot, index, offered)
    expect plan(with_number(shot, index, offered - 1)) is :too_soon(_)
  }
}

test "a shot that works with its holds' arrivals fixed also works with them free" {
  set_time_limit(120s)
  var rng = random.new(each(0..150))
  shot = (met_move(edit rng) else return).shot
  var keys = shot.keys
  for edit key in keys[1..] {
    if key.hold is not none and rng.chance(0.8) { key = Key { ..key, frame: none, takes: none } }
  }

  expect plan(Shot { ..shot, keys }) is :ready(_, _)
}
