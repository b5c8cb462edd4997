import ./planner
import ./samples { axis_of, shot_of }

fn lines_for(shot: Shot) -> List<Text> {
  text = match planner.plan(shot) {
    :ready(move, found) => summary(move, found)
    :too_soon(offer) => refusal(shot, offer.shot).join("\n")
  }

  text.lines().map(line => "{line}")
}

test "each stretch names its motor and its limit" {
  axes = [axis_of("track", 2.0, 9.0, [0.0, 9.9]), axis_of("pan", 90.0, 10.0, [0.0, 99.0])]
  expect lines_for(shot_of(axes, fps: 10)) == [
    "The move ends on frame 70, after 7.00 s at 10 fps.",
    "frames  held back by",
    "0-20    pan acceleration",
    "20-50   track speed",
    "50-70   pan acceleration",
  ]
}

test "a stretch that waits for a mark says so" {
  axes = [axis_of("track", 9.0, 1.0, [0.0, 4.0, 4.0])]
  expect lines_for(shot_of(axes, [(1, 80), (2, 100)], fps: 10))[2..] == [
    "0-80    the mark at key 2 (track acceleration peaks at 25%)",
    "80-100  the mark at key 3 (holding still)",
  ]
}

test "a shot that goes nowhere has no stretches" {
  expect lines_for(shot_of([axis_of("track", 1.0, 1.0, [0.0])], fps: 29.97))
    == ["The move ends on frame 0, after 0.00 s at 29.97 fps."]
}

test "a refusal lists every mark that has to move, and no other" {
  axes = [axis_of("track", 9.0, 1.0, [0.0, 3.0, 8.0, 30.0])]
  expect lines_for(shot_of(axes, [(1, 20), (2, 30), (3, 900)], fps: 10)) == [
    "crane: key 2 comes too soon at frame 20; frame 25 would work",
    "crane: key 3 comes too soon at frame 30; frame 41 would work",
    "crane: use all of these frames together",
  ]
}
