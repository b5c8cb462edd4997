// Nearly still axes.
import random
import server/scenarios { CommandResult, read_file, run_command }
import ./main { json_of, with_tool }
import ./plans { check_met_or_offered, move_for }
import ./samples { axis_of, crane_axes, noisy_shot, shot_of, ticks, with_random_marks }
import ./shot { Shot }

fn expect_last_frame(asked: Shot, frame: Int) {
  ran = run_command("- --out rows.csv", input: json_of(asked))
  expect ran.exit_code == 0 and ran.stdout == ""
  expect ran.stderr.contains("ends on frame {frame},")
  expect read_file("rows.csv") == run_command("-", input: json_of(asked)).stdout
}

test "noise on a still roll changes neither the framing nor the timing" with scenarios {
  axes = crane_axes([0.0, 2.0, 3.0, 8.0], [0.0, 0.0, 90.0, 80.0], [0.0, each(0.0, 1e-6), 0.0, 0.0])
  move = move_for(shot_of(axes))
  (track, pan) = (move.rows.tracks[0], move.rows.tracks[1])
  frame = track.find_where(at => at >= ticks(2.46)) else panic("the track goes on to 8")
  expect pan[frame - 1] < ticks(29.0) < pan[frame]
  with_tool(() => expect_last_frame(shot_of(axes), 230))
}

test "noise on a still roll doesn't get a mark refused" with scenarios {
  axes = crane_axes([0.0, 3.0, 4.0, 7.0], [0.0, 30.0, 30.0, 80.0], [0.0, each(0.0, 1e-6), 0.0, 0.0])
  with_tool(() => expect_last_frame(shot_of(axes, [(3, 150)]), 150))
}

test "a roll of 0.001 is nearly still, and one tick more shapes the path" with scenarios {
  (roll, last_frame) = each((5.001, 149), (5.001000001, 161))
  axes = crane_axes([0.0, 3.0, 4.0, 7.0], [0.0, 30.0, 30.0, 80.0], [5.0, roll, 5.0, 5.0])
  with_tool(() => expect_last_frame(shot_of(axes), last_frame))
}

test "keys that differ only in a nearly still roll are a repeated key to the other axes"
    with scenarios {
  axes = crane_axes(
    [0.0, 1.0, 3.0, 3.0, 6.0],
    [0.0, 60.0, 70.0, 70.0, 0.0],
    [0.0, 0.0, 0.0, 0.001, 0.001],
  )
  with_tool(() => expect_last_frame(shot_of(axes), 189))
}

test "marks on keys that differ only in a nearly still roll can't share a frame" with scenarios {
  axes = crane_axes([0.0, 3.0, 3.0, 7.0], [0.0, 30.0, 30.0, 80.0], [0.0, 0.0, 1e-6, 1e-6])
  with_tool(() => {
    expect run_command("-", input: json_of(shot_of(axes, [(1, 100), (2, 100)]))) == CommandResult {
      exit_code: 1,
      stderr: "crane: key 3 comes too soon at frame 100; frame 101 would work\n",
    }
  })
}

test "if every axis is nearly still, they all shape the path" with scenarios {
  axes = [
    axis_of("track", 0.00015, 0.0001, [0.0, 0.0003, 0.0004, 0.0007]),
    axis_of("pan", 0.0004, 0.0006, [0.0, 0.0003, 0.0003, 0.0008]),
    axis_of("roll", 40.0, 60.0, [0.0, 1e-6, 0.0, 0.0]),
  ]
  with_tool(() => expect_last_frame(shot_of(axes, fps: 5), 34))
}

test "a nearly still roll is exactly on each of its marks" with scenarios {
  axes = [
    axis_of("track", 100.0, 1000.0, [0.0, 1.0, 2.0, 3.0]),
    axis_of("pan", 100.0, 1000.0, [0.0, 10.0, 15.0, 30.0]),
    axis_of("roll", 100.0, 1000.0, [0.0, 2e-6, -1e-6, 0.0]),
  ]
  with_tool(() => {
    ran = run_command("-", input: json_of(shot_of(axes, [(1, 1), (2, 2), (3, 3)], fps: 1)))
    expect ran.exit_code == 0
    expect ran.stdout == `
      frame,track,pan,roll
      0,0.000000000,0.000000000,0.000000000
      1,1.000000000,10.000000000,0.000002000
      2,2.000000000,15.000000000,-0.000001000
      3,3.000000000,30.000000000,0.000000000

      `
  })
}

test "nearly still axes pass their keys safely, with marks or without" (seed: u32) {
  set_time_limit(120s)
  var rng = random.new(seed)
  shot = noisy_shot(edit rng)
  check_met_or_offered(with_random_marks(edit rng, shot))
}
