// These tests run the real main on a simulated machine, for what it reads and writes. The tests of
// other subjects do so too, with the helpers here.
import csv
import random
import server/scenarios { CommandResult, check_all_or_nothing, read_file, run_command, write_file }
import ./plans { move_for }
import ./samples { axis_of, random_shot, shot_of, with_random_marks }
import ./shot { Units }

const slide = `
  {"fps": 1,
   "axes": [{"name": "track", "max_speed": 9, "max_acceleration": 1},
            {"name": "pan, left", "max_speed": 90, "max_acceleration": 90}],
   "keys": [{"at": {"track": 0, "pan, left": 5}},
            {"name": "door", "at": {"track": 2, "pan, left": -11}, "frame": 4}]}
  `

const slide_rows = `
  frame,track,"pan, left"
  0,0.000000000,5.000000000
  1,0.250000000,3.000000000
  2,1.000000000,-3.000000000
  3,1.750000000,-9.000000000
  4,2.000000000,-11.000000000

  `

pub const slide_summary = `
  The move ends on frame 4, after 4.00 s at 1 fps.
  frames  held back by
  0-4     the mark at key 2 "door" (track acceleration peaks at 50%)

  `

pub fn with_tool(scene: fn()) {
  scenarios.run(main, autostart: false, files: [("slide.json", slide), ("old.csv", "old")], scene)
}

test "the rows go to standard output, or to a file" with scenarios {
  with_tool(() => {
    expect run_command("slide.json") == CommandResult { stdout: slide_rows, stderr: slide_summary }
    expect run_command("-", input: slide).stdout == slide_rows
    expect run_command("slide.json --out old.csv") == CommandResult { stderr: slide_summary }
    expect read_file("old.csv") == slide_rows
  })
}

test "the cue sheet takes the place of the rows on standard output, but not in a file"
    with scenarios {
  with_tool(() => {
    cued = CommandResult {
      stdout: "key,name,arrives,leaves\n1,,0,0\n2,door,4,4\n",
      stderr: slide_summary,
    }

    expect run_command("slide.json --cues") == cued
    expect run_command("slide.json --cues --out old.csv") == cued
    expect read_file("old.csv") == slide_rows
    expect run_command("- --cues", input: slide.replace("door", `the \"door\", left`)).stdout
      .ends_with("\n2,\"the \"\"door\"\", left\",4,4\n")
  })
}

test "the report goes with the cue sheet, and names each motor in its turn" with scenarios {
  axes = [axis_of("track", 2.0, 9.0, [0.0, 9.96]), axis_of("pan", 90.0, 10.0, [0.0, 99.6])]
  with_tool(() => {
    ran = run_command("- --cues", input: json_of(shot_of(axes, fps: 10)))
    expect ran.exit_code == 0 and ran.stdout == "key,name,arrives,leaves\n1,,0,0\n2,,70,70\n"
    expect ran.stderr.lines()[2..]
      == ["0-20    pan acceleration", "20-50   track speed", "50-70   pan acceleration"]
  })
}

test "a mark that comes too soon is refused with a frame that works, and nothing is written"
    with scenarios {
  with_tool(() => {
    write_file("soon.json", slide.replace(`"frame": 4`, `"frame": 2`))
    refusal = CommandResult {
      exit_code: 1,
      stderr: "crane: key 2 \"door\" comes too soon at frame 2; frame 3 would work\n",
    }

    expect run_command("soon.json") == refusal
    expect run_command("soon.json --cues") == refusal
    expect run_command("soon.json --out old.csv") == refusal
    expect read_file("old.csv") == "old"
    expect run_command("-", input: slide.replace(`"frame": 4`, `"frame": 3`)).exit_code == 0
  })
}

pub fn is_refused(arguments: Str, input: Str, message: Str) -> Bool {
  run_command(arguments, input: input)
    == CommandResult { exit_code: 2, stderr: "crane: {message}\n" }
}

test "input that can't be used exits with 2" with scenarios {
  with_tool(() => {
    expect is_refused("x", "", `"x": no such file or folder`)
    expect is_refused("slide.json -o ./slide.json", "", "--out is the shot itself")
    expect is_refused("slide.json --out ./slide.json", "", "--out is the shot itself")
    expect is_refused("-", slide.replace(`"track": 0, `, ""), `key 1: "track" has no position`)
    expect is_refused(
      "-",
      slide.replace(": 9,", ": 1e-7,"),
      "the move would run past frame 10000000",
    )
    expect is_refused(
      "-",
      slide.replace(": 9,", ": 1e-9,"),
      `axis "track": a limit is too small for the rows' precision at this frame rate`,
    )
    expect run_command("-", input: "").exit_code == 2
  })
}

test "rows that can't be written exit with 3" with scenarios {
  with_tool(() => {
    expect run_command("slide.json -o missing/rows.csv").exit_code == 3
    cued = run_command("slide.json --cues -o missing/rows.csv")
    expect cued.exit_code == 3 and cued.stdout == ""
    expect cued.stderr.contains("couldn't write the rows")
  })
}

test "whatever fails, the output file is the old one or the whole new one" with scenarios {
  with_tool(() => check_all_or_nothing("slide.json --out old.csv"))
}

pub fn json_of(asked: Shot) -> Text {
  axes = asked.axes.map(axis => {
    speed = Units.units(axis.max_speed)
    acceleration = Units.units(axis.max_acceleration)
    "\{\"name\": \"{axis.name}\", \"max_speed\": {speed}, \"max_acceleration\": {acceleration}}"
  })

  keys = List.filled_by(asked.keys.size, key => {
    at = asked.axes.map(axis => "\"{axis.name}\": {Units.units(axis.keys[key])}").join(", ")
    given = asked.keys[key]
    var fields = ""
    if given.name is some(name) { fields.add(", \"name\": \"{name}\"") }
    if given.frame is some(frame) { fields.add(", \"frame\": {frame}") }
    if given.takes is some(frames) { fields.add(", \"takes\": {frames}") }
    if given.hold is some(frames) { fields.add(", \"hold\": {frames}") }
    "\{\"at\": \{{at}}{fields}}"
  })

  "\{\"fps\": {asked.fps}, \"axes\": [{axes.join(", ")}], \"keys\": [{keys.join(", ")}]}"
}

// Does what a refusal tells the operator to do.
pub fn with_offered_frames(asked: Shot, refusal: Str) -> Shot {
  var keys = asked.keys
  for line in refusal.lines() {
    if line.words().list() is [_, "key", number, .., "frame", frame, "would", "work"] {
      key = number.to_int() else panic("a key has a number")
      keys[key - 1].frame = frame.to_int() else panic("a frame is a number")
    }
  }

  Shot { ..asked, keys }
}

test "a drawn shot's file has a row for each frame, at once or with the frames that a refusal names"
    with scenarios {
  var rng = random.new(each(0..16))
  drawn = Shot { ..random_shot(edit rng), fps: 240 }  // Many such files outgrow the write buffer.
  var asked = with_random_marks(edit rng, drawn)
  with_tool(() => {
    first = run_command("- --out old.csv", input: json_of(asked))
    if first.exit_code != 0 {
      expect first.exit_code == 1 and first.stdout == "" and read_file("old.csv") == "old"
      asked = with_offered_frames(asked, first.stderr)
      expect run_command("- --out old.csv", input: json_of(asked)).exit_code == 0
    }

    saved = read_file("old.csv") else panic("the file was there before")
    expect saved == run_command("-", input: json_of(asked)).stdout

    move = move_for(asked)
    rows = csv.rows(saved, ',')
    expect rows[0] == ["frame"] + asked.axes.map(axis => axis.name)
    expect rows.size == move.last_frame() + 2
    for frame, cells in rows[1..] {
      expect cells[0] == "{frame}" and cells.size == asked.axes.size + 1
      for axis, cell in cells[1..] {
        expect Units.read(cell)?.units == move.rows.tracks[axis][frame]
      }
    }
  })
}
