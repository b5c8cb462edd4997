// Holds and `takes`, mostly as the command shows them. sharing.tests has more on the free ways.
import random
import server/scenarios { read_file, run_command }
import ./main { json_of, with_tool }
import ./plans { move_for, move_or_offer }
import ./samples { axis_of, crane_axes, door_and_balcony, on_track, random_shot, shot_of }
import ./samples { with_names, with_random_marks }
import ./shot { Key, Shot }

fn expect_cues(asked: Shot, lines: Str, last_frame: Int) {
  ran = run_command("- --cues", input: json_of(asked))
  expect ran.exit_code == 0 and ran.stdout == "key,name,arrives,leaves\n{lines}"
  expect ran.stderr.contains("ends on frame {last_frame},")
  expect run_command("- --cues --out cued.csv", input: json_of(asked)) == ran
  expect read_file("cued.csv") == run_command("-", input: json_of(asked)).stdout
}

test "with no frame to meet, each hold begins as soon as it can" with scenarios {
  shot = on_track(:ordinary, [0.0, 0.3, 1.1, 3.5], holds: [(0, 12), (2, 24), (3, 6)])
  asked = with_names(shot, ["post, left", "door"])
  with_tool(() => {
    expect_cues(asked, "1,,0,12\n2,\"post, left\",31,31\n3,door,63,87\n4,,162,168\n", 168)
  })
}

test "a hold stops the crane on the path that it would take without one" with scenarios {
  axes = crane_axes([0.0, 2.4, 3.5], [0.0, 0.0, 60.0], [0.0; 3])
  asked = with_names(shot_of(axes[..2], holds: [(1, 24)]), ["door"])
  with_tool(() => expect_cues(asked, "1,,0,0\n2,door,75,99\n3,,162,162\n", 162))
}

test "every row of a hold is exactly on its key" with scenarios {
  axes = [axis_of("track", 10.0, 100.0, [0.0, 1.0, 3.0])]
  asked = shot_of(axes, [(0, 1)], fps: 1, takes: [(1, 1), (2, 1)], holds: [(0, 1), (1, 2), (2, 1)])
  with_tool(() => {
    ran = run_command("-", input: json_of(asked))
    expect ran.exit_code == 0 and ran.stderr.contains("ends on frame 7,")
    expect ran.stdout == `
      frame,track
      0,0.000000000
      1,0.000000000
      2,0.000000000
      3,1.000000000
      4,1.000000000
      5,1.000000000
      6,3.000000000
      7,3.000000000

      `
  })
}

test "a `takes` counts from when the crane leaves the timed key before it" with scenarios {
  shot =
    on_track(:ordinary, [0.0, 1.1, 3.5, 4.6], takes: [(2, 96), (3, 60)], holds: [(1, 24), (3, 12)])
  asked = with_names(shot, door_and_balcony)
  with_tool(() => {
    expect_cues(asked, "1,,0,0\n2,door,51,75\n3,balcony,171,171\n4,,231,243\n", 243)
    expect run_command("-", input: json_of(asked)).stderr.contains(`the hold at key 2 "door"`)
  })
}

test "a `takes` gives the same rows as the frame that it comes to" {
  var rng = random.new(each(0..20))
  drawn = random_shot(edit rng)
  move = move_or_offer(with_random_marks(edit rng, drawn))
  var keys = move.shot.keys, left = keys[0].frame else 0
  for edit key in keys[1..] {
    frame = key.frame else continue
    if rng.chance(0.7) { key = Key { ..key, frame: none, takes: frame - left } }
    left = frame
  }

  expect move_for(Shot { ..move.shot, keys }).rows == move.rows
}

test "the free ways before a frame share its spare frames in proportion" with scenarios {
  shot = on_track(:ordinary, [0.0, 1.1, 3.5], [(2, 276)], holds: [(1, 24)])
  asked = with_names(shot, door_and_balcony)
  with_tool(() => {
    expect_cues(asked, "1,,0,0\n2,door,102,126\n3,balcony,276,276\n", 276)
    expect run_command("-", input: json_of(asked)).stderr.lines()[2..] == [
      `0-102    the mark at key 3 "balcony" (track speed peaks at 34%)`,
      `102-126  the hold at key 2 "door"`,
      `126-276  the mark at key 3 "balcony" (track speed peaks at 50%)`,
    ]
  })
}

test "a shot isn't refused because its even sharing can't be met" with scenarios {
  // The crane passes the balcony at 1.23 m/s or more, so the next 0.4 m can take only 9 frames.
  keys = [0.0, 1.1, 3.5, 3.9, 8.0]
  shot = on_track(:ordinary, keys, [(3, 300)], takes: [(2, 57), (4, 120)], holds: [(1, 0)])
  asked = with_names(shot, door_and_balcony)
  with_tool(() => {
    expect_cues(asked, "1,,0,0\n2,door,234,234\n3,balcony,291,291\n4,,300,300\n5,,420,420\n", 420)
  })
}
