// Moves and offers that are planned again with room for rounding, and limits that leave none.
import random
import server/scenarios { CommandResult, read_file, run_command }
import ./course { Course }
import ./main { is_refused, json_of, with_offered_frames, with_tool }
import ./planner { plan }
import ./plans { check_any_offer, check_met_or_offered, move_for }
import ./samples { any_kind_of_shot, axis_of, door_and_balcony, on_track, shot_of, stepping_shot }
import ./samples { with_names, with_places, with_places_where_needed, with_random_beats }

test "a move that rounding would take over a limit is slowed" {
  // A step may change by 17.4 of the fourth place. With 16, 1.1 m takes 2√(11,000 / 16) = 52.4.
  (places, last_frame) = each((9, 51), (6, 51), (4, 53))
  expect plan(on_track(:ordinary, [0.0, 1.1]), places) is :ready(move, _)
    and move.last_frame() == last_frame
}

test "a mark that rounding would take over a limit is refused with a frame that works" {
  expect plan(on_track(:ordinary, [0.0, 1.1], [(1, 51)])) is :ready(_, _)
  asked = on_track(:ordinary, [0.0, 1.1], [(1, each(40, 51))])
  :too_soon(offer) = plan(asked, 4) else panic("it was accepted")
  expect offer.shot.keys[1].frame == 53
  expect plan(offer.shot, 4) is :ready(move, _) and move.rows == offer.rows
}

test "a refusal offers a frame that works with the same places" with scenarios {
  asked = with_names(on_track(:ordinary, [0.0, 1.1], [(1, 40)]), ["door"])
  (places, frame) = each((7, 51), (4, 53))
  with_tool(() => {
    ran = run_command("- --places {places}", input: json_of(asked))
    expect ran == CommandResult {
      exit_code: 1,
      stderr: "crane: key 2 \"door\" comes too soon at frame 40; frame {frame} would work\n",
    }

    offered = json_of(with_offered_frames(asked, ran.stderr))
    expect run_command("- --places {places}", input: offered).exit_code == 0
  })
}

test "whole steps cost a motor only the part of its top speed that's beyond a whole step"
    with scenarios {
  // The top speed is 2.08 steps a frame, so at two a frame the move takes a little over 500.
  axes = [axis_of("track", 50.0, 5000.0, [0.0, 1000.0])]
  with_tool(() => {
    ran = run_command("- --places 0 --out rows.csv", input: json_of(shot_of(axes)))
    expect ran.exit_code == 0 and ran.stderr.contains("ends on frame 501,")
    expect run_command("- --places 0", input: json_of(shot_of(axes, [(1, 490)]))) == CommandResult {
      exit_code: 1,
      stderr: "crane: key 2 comes too soon at frame 490; frame 501 would work\n",
    }
  })
}

test "rounding costs a top speed only what's beyond a whole number of the last place" (seed: u32) {
  var rng = random.new(seed)
  places: Places = rng.between(0, 5)
  drawn = stepping_shot(edit rng, places)
  fps = drawn.fps.units / 1000
  (step, change) = (10.pow(9 - places) * fps, 10.pow(9 - places) * fps * fps)

  // Rounding takes up to two of the last place from a change of step, so it gets those on top.
  axes =
    drawn.axes.map(axis => Axis { ..axis, max_acceleration: axis.max_acceleration + 2 * change })
  whole = drawn.axes.map(axis => Axis { ..axis, max_speed: axis.max_speed / step * step })
  move = move_for(Shot { ..drawn, axes }, places)
  expect move.last_frame() <= move_for(Shot { ..drawn, axes: whole }).last_frame() + 1
}

// The rest is about which limits are too small.

test "places that are too few for a limit are refused, unless the rounded rows keep it anyway" {
  expect plan(on_track(:ordinary, [0.0, 1.0]), each(0..=3)) fails LimitTooFine { axis: "track" }
  expect plan(on_track(:ordinary, [0.0, 0.01], [(1, 240)]), 3) is :ready(_, _)
  expect plan(on_track(:ordinary, [0.0, 0.001], [(1, 0)]), 3) is :too_soon(_)
}

test "places that are too few for a limit or a mark are bad input" with scenarios {
  input = json_of(with_names(on_track(:ordinary, [0.0, 1.12345, 3.5], [(1, 60)]), door_and_balcony))
  with_tool(() => {
    expect is_refused(
      "- --places 4 --out old.csv",
      input,
      `key 2 "door": "track" has more decimal places than the rows, with --places 4`,
    )
    expect is_refused(
      "- --places 2 --out old.csv",
      input.replace("1.12345", "1.1"),
      `axis "track": a limit is too small for the rows' precision at this frame rate, with --places 2`,
    )
    expect read_file("old.csv") == "old"
  })
}

test "a motor that can change its step by only three of the last place gets an offer"
    with scenarios {
  asked = on_track(:brisk, [0.0, 1.1], [(1, 30)])
  with_tool(() => {
    ran = run_command("- --places 3", input: json_of(asked))
    expect ran == CommandResult {
      exit_code: 1,
      stderr: "crane: key 2 comes too soon at frame 30; frame 47 would work\n",
    }

    offered = json_of(with_offered_frames(asked, ran.stderr))
    expect run_command("- --places 3", input: offered).exit_code == 0
  })
}

test "an ordinary track gets its rows with four places at 60 fps" with scenarios {
  // It can change its step by 2.78 of the last place, and plans with 1: 2√30,000 = 346.4 frames.
  input = json_of(shot_of([axis_of("track", 1.5, 1.0, [0.0, 3.0])], fps: 60))
  with_tool(() => {
    ran = run_command("- --places 4 --out rows.csv", input: input)
    expect ran.exit_code == 0 and ran.stdout == "" and ran.stderr.contains("ends on frame 347,")
  })
}

test "a motor that can step one of the last place, and change that by two, gets rows or an offer" (
  seed: u32,
) {
  set_time_limit(120s)
  var rng = random.new(seed)
  places: Places = rng.between(0, 8)
  drawn = stepping_shot(edit rng, places)
  check_met_or_offered(with_random_beats(edit rng, drawn), places)
}

test "no room is sure for a step under one of the last place, or a change of step under two" {
  places = each(0..=8)
  unit = 10.pow(9 - places)
  axis = Axis {
    name: "track",
    max_speed: unit * 24,
    max_acceleration: 2 * unit * 24 * 24,
    keys: [0, 500 * unit],
  }

  expect Course(shot_of([axis]), places, :for_limits) succeeds
  expect Course(
    shot_of([Axis { ..axis, max_speed: axis.max_speed - 1 }]),
    places,
    :for_limits,
  ) fails LimitTooFine { axis: "track" }
  expect Course(
    shot_of([Axis { ..axis, max_acceleration: axis.max_acceleration - 1 }]),
    places,
    :for_limits,
  ) fails LimitTooFine { axis: "track" }
}

fn check_places(drawn: Shot, places: Places) {
  outcome = plan(drawn, places) catch LimitTooFine(fine) {
    // This is only for a motor that can't step one of the last place or change its step by two, or
    // that travels so far that floats are too coarse for it.
    axis = drawn.axes.first_where(axis => axis.name == fine.axis) else panic("it's the shot's")
    (fps, last_place) = (drawn.frames_per_second(), 10.0.powi(9 - places))
    expect axis.travel() > 0
    expect F64(axis.max_acceleration) / (fps * fps) < 2.0 * last_place + 1e-13 * F64(axis.travel())
      or F64(axis.max_speed) / fps < last_place
    return
  }

  check_any_offer(drawn, outcome)
}

test "with any places that the keys fit, marks are met or their offers are" (seed: u32) {
  set_time_limit(120s)
  var rng = random.new(seed)
  places: Places = rng.between(0, 8)
  drawn = with_places(any_kind_of_shot(edit rng), places)
  check_places(with_random_beats(edit rng, drawn), places)
}

test "marks or their offers are met when only keys that are passed straight have more places" (
  seed: u32,
) {
  set_time_limit(120s)
  var rng = random.new(seed)
  places: Places = rng.between(0, 8)
  drawn = any_kind_of_shot(edit rng)
  check_places(with_places_where_needed(with_random_beats(edit rng, drawn), places), places)
}
