// What `--places` writes. The rest of that option is in rooms.tests and fine_keys.tests.
import random
import server/scenarios { CommandResult, read_file, run_command }
import ./main { json_of, slide_summary, with_tool }
import ./planner { plan }
import ./plans { move_for, rounded_tracks }
import ./samples { axis_of, door_and_balcony, on_track, shot_of, slow_slide, with_names }
import ./shot { Axis, Position, Shot }

fn expect_rows(asked: Shot, places: Int, rows: Str, reported: Str) {
  ran = run_command("- --places {places}", input: json_of(asked))
  expect ran.exit_code == 0 and ran.stdout == rows and ran.stderr.contains(reported)
}

test "every position has exactly the places that were asked for" with scenarios {
  axes = [
    axis_of("track", 100.0, 1e4, [0.0, 0.125, 0.25]),
    axis_of("pan", 1000.0, 1e5, [-5.0, -4.5, -4.0]),
  ]
  rows = "frame,track,pan\n0,0.000,-5.000\n1,0.125,-4.500\n2,0.250,-4.000\n3,0.250,-4.000\n"
  asked = shot_of(axes, [(1, 1), (2, 2)], holds: [(2, 1)])
  with_tool(() => expect_rows(asked, 3, rows, "ends on frame 3,"))
}

test "fewer places change neither the header nor the report" with scenarios {
  rows = `
    frame,track,"pan, left"
    0,0.00,5.00
    1,0.25,3.00
    2,1.00,-3.00
    3,1.75,-9.00
    4,2.00,-11.00

    `
  with_tool(() => {
    expect run_command("slide.json --places 2")
      == CommandResult { stdout: rows, stderr: slide_summary }
  })
}

test "positions are rounded, and not cut off" with scenarios {
  axes = [axis_of("track", 1e5, 1e6, [0.0, 1.0]), axis_of("pan", 1e5, 1e6, [0.0, -2.0])]
  rows = "frame,track,pan\n0,0.00,0.00\n1,0.22,-0.44\n2,0.78,-1.56\n3,1.00,-2.00\n"
  with_tool(() => expect_rows(shot_of(axes, [(1, 3)], fps: 1), 2, rows, "ends on frame 3,"))
}

test "with no places there's no point, and zero has no minus sign" with scenarios {
  asked = shot_of([axis_of("pan", 1e5, 1e8, [-4.0, 13.0])], [(1, 3)], fps: 1)
  with_tool(() => expect_rows(asked, 0, "frame,pan\n0,-4\n1,0\n2,9\n3,13\n", "ends on frame 3,"))
}

test "nine places are the same as none given" with scenarios {
  asked = on_track(:ordinary, [-1.123456789], holds: [(0, 1)])
  with_tool(() => {
    expect_rows(asked, 9, "frame,track\n0,-1.123456789\n1,-1.123456789\n", "the hold at key 1")
    expect run_command("slide.json --places 9") == run_command("slide.json")
  })
}

test "--places goes with --out and --cues" with scenarios {
  shot = on_track(:ordinary, [0.0, 1.1, 3.5], takes: [(1, 72), (2, 120)], holds: [(1, 24)])
  input = json_of(with_names(shot, door_and_balcony))
  with_tool(() => {
    ran = run_command("- --places 6 --cues --out rows.csv", input: input)
    expect ran.exit_code == 0 and ran.stderr.contains("ends on frame 216,")
    expect ran.stdout == "key,name,arrives,leaves\n1,,0,0\n2,door,72,96\n3,balcony,216,216\n"
    saved = read_file("rows.csv") else panic("it was written")
    expect saved == run_command("- --places 6", input: input).stdout
    expect saved.starts_with("frame,track\n0,0.000000\n") and saved.ends_with("\n216,3.500000\n")
  })
}

test "a number of places that isn't 0 to 9 is bad input, and nothing is written" with scenarios {
  places = each("10", "-1", "2.5", "six", "99999999999999999999", "")
  with_tool(() => {
    ran = run_command("slide.json --out old.csv --cues --places {places}".trim())
    expect ran.exit_code == 2 and ran.stdout == "" and ran.stderr.contains("--places")
    expect read_file("old.csv") == "old"
  })
}

test "a move with time to spare is the one for nine places, rounded" {
  (shot, places) = (on_track(:ordinary, [0.0, 1.1, -3.5], [(1, 100), (2, 400)]), each(4..9))
  move = move_for(shot, places)
  exact = move_for(shot).rows.tracks[0]
  expect move.rows.tracks[0].size == exact.size
  for frame, position in move.rows.tracks[0] {
    expect 2 * (position - exact[frame]).abs() <= 10.pow(9 - places)
  }
}

fn keeps_limits_at_24_fps(axis: Axis, track: [Position]) -> Bool {
  padded = [track[0]] + track + [track[track.size - 1]]
  steps = List.filled_by(padded.size - 1, at => padded[at + 1] - padded[at])
  changes = List.filled_by(steps.size - 1, at => steps[at + 1] - steps[at])
  steps.all(step => step.abs() * 24 <= axis.max_speed)
    and changes.all(change => change.abs() * 24 * 24 <= axis.max_acceleration)
}

test "a slide gets its nine-place rows, rounded, whenever those keep the limits" (seed: u32) {
  var rng = random.new(seed)
  (shot, places) = (slow_slide(edit rng), rng.between(3, 5))
  :ready(exact, _) = plan(shot) else return

  wanted = rounded_tracks(exact, places)
  for index, axis in shot.axes {
    if not keeps_limits_at_24_fps(axis, wanted[index]) { return }
  }

  expect plan(shot, places) is :ready(move, _) and move.rows.tracks == wanted
}
