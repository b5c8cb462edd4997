import random
import ./planner
import ./plans { move_for, move_or_offer }
import ./samples { axis_of, coarse_shot, crane_axes, noisy_shot, random_shot, shot_of, ticks }
import ./samples { with_random_beats, with_random_marks }

fn lines_for(shot: Shot) -> List<Text> {
  text = match planner.plan(shot) {
    :ready(move, found) => summary(move, found)
    :too_soon(offer) => refusal(shot, offer.shot).join("\n")
  }

  text.lines().map(line => "{line}")
}

test "each stretch names its motor and its limit" {
  axes = [axis_of("track", 2.0, 9.0, [0.0, 9.9]), axis_of("pan", 90.0, 10.0, [0.0, 99.0])]
  expect lines_for(shot_of(axes, fps: 10)) == [
    "The move ends on frame 70, after 7.00 s at 10 fps.",
    "frames  held back by",
    "0-20    pan acceleration",
    "20-50   track speed",
    "50-70   pan acceleration",
  ]
}

test "a stretch that waits for a mark says so" {
  axes = [axis_of("track", 9.0, 1.0, [0.0, 4.0, 4.0])]
  expect lines_for(shot_of(axes, [(1, 80), (2, 100)], fps: 10))[2..] == [
    "0-80    the mark at key 2 (track acceleration peaks at 25%)",
    "80-100  the mark at key 3 (holding still)",
  ]
}

test "a hold of a frame or more has its own line, and the motors are named on the way to it" {
  axes = [axis_of("track", 9.0, 1.0, [0.0, 3.0, 6.0, 9.0])]
  expect lines_for(shot_of(axes, [(0, 5)], fps: 10, holds: [(0, 1), (1, 0), (2, 20), (3, 4)]))[2..]
    == [
      "0-5      the mark at key 1 (holding still)",
      "5-6      the hold at key 1",
      "6-76     track acceleration",
      "76-96    the hold at key 3",
      "96-131   track acceleration",
      "131-135  the hold at key 4",
    ]
}

test "a wait is put down to the mark, and the run-up after it to the motor" {
  // It creeps part of the way, so its run-up is a little under √6 = 2.45 s.
  axes = [axis_of("track", 9.0, 1.0, [0.0, 3.0, 8.0, 30.0])]
  expect lines_for(shot_of(axes, [(1, 300), (2, 316)], fps: 10))[2..] == [
    "0-277    the mark at key 2 (track acceleration peaks at 11%)",
    "277-386  track acceleration",
  ]
}

test "a nearly still axis is named while the others wait for it" {
  axes = [
    axis_of("track", 9.0, 1.0, [0.0, 3.9, 3.9]),
    axis_of("roll", 9.0, 0.004, [0.0, 0.0, 0.001]),
  ]
  expect lines_for(shot_of(axes, fps: 10))[2..]
    == ["0-39    track acceleration", "39-50   roll acceleration"]
}

test "a nearly still axis that makes the crane brake is named, though it takes under a frame" {
  axes = crane_axes([0.0, 4.0, 4.000001, 8.0], [0.0; 4], [0.0, 0.0, 1e-6, 1e-6])
  expect lines_for(shot_of(axes))[2..] == [
    "0-36     track acceleration",
    "36-64    track speed",
    "64-99    track acceleration",
    "99-100   roll acceleration",
    "100-136  track acceleration",
    "136-164  track speed",
    "164-200  track acceleration",
  ]
}

test "a nearly still axis is named if the move would be shorter without it" {
  set_time_limit(120s)
  var rng = random.new(each(0..60))
  drawn = noisy_shot(edit rng)
  moving = drawn.axes.filter(axis => axis.travel() > ticks(0.001))
  if moving.is_empty() { return }

  // A quick motor is the hard one to name, as it's only at its limit for an instant.
  quick = drawn.axes.filter(axis => moving.has(axis) or axis.max_speed >= ticks(1.0))
  noisy = Shot { ..drawn, axes: each(drawn.axes, quick) }

  :ready(move, found) = planner.plan(noisy) else panic("it has no marks")
  alone = move_for(Shot { ..noisy, axes: moving })
  if move.last_frame() > alone.last_frame() + 1 {
    expect found.any(
      stretch => stretch.cause is :motor(bound) and not moving.has(noisy.axes[bound.axis])
    )
  }
}

test "a shot that goes nowhere has no stretches" {
  expect lines_for(shot_of([axis_of("track", 1.0, 1.0, [0.0])], fps: 29.97))
    == ["The move ends on frame 0, after 0.00 s at 29.97 fps."]
}

test "a refusal lists every mark that has to move, and no other" {
  axes = [axis_of("track", 9.0, 1.0, [0.0, 3.0, 8.0, 30.0])]
  expect lines_for(shot_of(axes, [(1, 20), (2, 30), (3, 900)], fps: 10)) == [
    "crane: key 2 comes too soon at frame 20; frame 25 would work",
    "crane: key 3 comes too soon at frame 30; frame 41 would work",
    "crane: use all of these frames together",
  ]
}

test "a refusal lists a `takes` with the frame that it pushes back" {
  axes = [axis_of("track", 9.0, 1.0, [0.0, 3.0, 8.0, 30.0])]
  expect lines_for(shot_of(axes, [(2, 30)], fps: 10, takes: [(1, 20)])) == [
    "crane: key 2 comes too soon after 20 frames; 25 frames would work",
    "crane: key 3 comes too soon at frame 30; frame 41 would work",
    "crane: use all of these frames together",
  ]
}

// The rest compares the printed report with the rows, and knows nothing of how either was made.

// What the rows ask of one limit within a stretch, as shares of that limit.
data Usage { name: Text, loads: List<F64>, one_tick: F64 }

fn differences(values: [Int]) -> List<Int> {
  List.filled_by(values.size - 1, at => values[at + 1] - values[at])
}

fn usage_of(name: Str, amounts: [Int], limit: F64) -> Usage {
  Usage { name, loads: amounts.map(ticks => F64(ticks.abs()) / limit), one_tick: 1.0 / limit }
}

fn Usage.peak(self) -> F64 { @loads.max_by(load => load) else 0.0 }

fn usages_in(move: SafeMove, from: Int, to: Int) -> List<Usage> {
  fps = F64(move.shot.fps.units) / 1000.0
  var usages = List<Usage>()
  for index, axis in move.shot.axes {
    steps = differences(move.rows.tracks[index][from..to + 1].map(at => Int(at)))
    (speed, acceleration) = (F64(axis.max_speed) / fps, F64(axis.max_acceleration) / fps / fps)
    usages.push(usage_of("{axis.name} speed", steps, speed))
    usages.push(usage_of("{axis.name} acceleration", differences(steps), acceleration))
  }

  usages
}

// The motor is at its limit all along, but for the frames in which it turns back, or from speeding
// up to braking, or hands over. Those are a few on the way to each key, and more if the way is
// long.
fn check_motor(cause: Str, usages: [Usage], keys_passed: Int) {
  usage = usages.first_where(usage => usage.name == cause) else panic("no such limit: {cause}")
  slack_frames = usage.loads.count(load => load + 4.0 * usage.one_tick < 0.97)
  expect slack_frames <= 3 * (keys_passed + 1) + usage.loads.size / 50
}

// A stretch is slowed for the next timed key if that has `takes`, and otherwise for the next frame.
fn check_mark(cause: Str, usages: [Usage], move: SafeMove, from: Int, to: Int) {
  (keys, arrivals) = (move.shot.keys, move.rows.arrivals)
  ahead = List.filled_by(keys.size, key => key).filter(key => arrivals[key] > from)
  timed =
    ahead.first_where(key => (keys[key].frame else keys[key].takes else keys[key].hold) is not none)
  next = if timed is some(key) and keys[key].takes is not none {
    key
  } else {
    ahead.first_where(key => keys[key].frame is not none)
      else panic("no mark is left to hold back frame {from}")
  }

  expect to <= arrivals[next]

  top = usages.map(usage => usage.peak()).max_by(peak => peak) else panic("a shot has an axis")
  var details: List<Text> = ["holding still"]
  if top > 0.0 {
    details = usages
      .filter(usage => usage.peak() >= top * (1.0 - 1e-12))
      .map(usage => "{usage.name} peaks at {(100.0 * top).to_fixed(0)}%")
  }

  expect details.map(detail => "the mark at key {next + 1} ({detail})").has(cause)

  // A motor that stays flat out should have been named instead.
  for usage in usages {
    expect usage.loads.count(load => load - 2.0 * usage.one_tick > 0.99999) <= 2
  }
}

fn check_report(drawn: Shot) {
  asked = move_or_offer(drawn).shot
  :ready(move, found) = planner.plan(asked) else panic("offered frames work")
  lines = summary(move, found).lines().map(line => "{line}")
  last_frame = move.rows.tracks[0].size - 1
  expect lines[0].starts_with("The move ends on frame {last_frame}, ")

  var from = 0, holds = List<(Text, Int, Int)>()
  for line in lines[min(2, lines.size)..] {
    (frames, some(cause)) = line.cut(' ') else panic("a stretch has a cause")
    to = frames.strip_prefix("{from}-")?.to_int() else panic("{frames} should start at {from}")
    expect from < to <= last_frame

    usages = usages_in(move, from, to)
    if cause.contains("the mark") {
      check_mark(cause.trim(), usages, move, from, to)
    } else if cause.contains("the hold") {
      holds.push((cause.trim(), from, to))
    } else {
      check_motor(cause.trim(), usages, move.rows.arrivals.count(frame => from < frame <= to))
    }

    from = to
  }

  expect from == last_frame

  var asked_holds = List<(Text, Int, Int)>()
  for index, key in asked.keys {
    if key.hold is some(frames) and frames > 0 {
      arrival = move.rows.arrivals[index]
      asked_holds.push(("the hold at key {index + 1}", arrival, arrival + frames))
    }
  }

  expect holds == asked_holds
}

fn check_drawn_reports(seed: u32) {
  var rng = random.new(seed)
  drawn = if rng.chance(0.25) { coarse_shot(edit rng) } else { random_shot(edit rng) }
  check_report(drawn)
  check_report(with_random_marks(edit rng, drawn))
}

test "the rows bear out the report, with marks or without" (seed: u32) {
  set_time_limit(120s)
  check_drawn_reports(seed)
}

test "the rows bear out the report when there's noise on a still axis" {
  set_time_limit(120s)
  var rng = random.new(each(0..40))
  drawn = noisy_shot(edit rng)
  check_report(drawn)
  check_report(with_random_marks(edit rng, drawn))
}

test "the rows bear out the report when there are holds and `takes`" (seed: u32) {
  set_time_limit(120s)
  var rng = random.new(seed)
  drawn = if rng.chance(0.25) { coarse_shot(edit rng) } else { random_shot(edit rng) }
  check_report(with_random_beats(edit rng, drawn))
}

test "no motor is blamed for a wait, in the drawn shots where one once was" {
  check_drawn_reports(each(1353, 3710, 5647, 5739))
}
