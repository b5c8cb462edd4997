// The last word on a move. The solver works in floats and only proposes rows. This module checks
// them in exact integers, and is the only one that can make a SafeMove.
import ./fine_keys { is_passed_between_rows }
import ./rows { Rows, own_arrivals }
import ./shot { Axis, Places, Position, Shot, fits, grain }

pub type SafeMove { pub readonly shot: Shot, pub readonly rows: Rows }
  claim is_safe_move(@shot, @rows)

// The crane reaches the keys in order, and none before it has left the one before.
spec fn is_in_order(shot: Shot, arrivals: [Size]) -> Bool {
  arrivals.size == shot.keys.size
    and (every key in 1..arrivals.size {
      arrivals[key - 1] + shot.keys[key - 1].frames_held() <= arrivals[key]
    })
    and every arrival in arrivals { arrival <= arrivals[arrivals.size - 1] }
}

// Returns the frame on which the crane leaves the nearest timed key before `key`.
spec fn left_before(shot: Shot, arrivals: [Size], key: Int) -> Int {
  if not (1 <= key <= arrivals.size and key <= shot.keys.size) { return 0 }
  if shot.is_timed(key - 1) {
    arrivals[key - 1] + shot.keys[key - 1].frames_held()
  } else {
    left_before(shot, arrivals, key - 1)
  }
}

// The crane arrives at the first key, and at each mark, on the frame that the shot says.
pub spec fn is_on_time(shot: Shot, arrivals: [Size]) -> Bool {
  arrivals.size == shot.keys.size
    and arrivals[0] == (shot.keys[0].frame else 0)
    and every index, key in shot.keys {
      (if key.frame is some(frame) { arrivals[index] == frame })
        and if key.takes is some(frames) {
          arrivals[index] == left_before(shot, arrivals, index) + frames
        }
    }
}

// The crane stands still before the first frame and after the last.
spec fn position(track: [Position], frame: Int) -> Int {
  if track.size == 0 { 0 } else { track[max(0, min(frame, track.size - 1))] }
}

// `rate` is in thousandths of a frame per second.
spec fn is_within_limits_at(axis: Axis, rate: Int, track: [Position], frame: Int) -> Bool {
  opaque
  step_in = position(track, frame) - position(track, frame - 1)
  step_out = position(track, frame + 1) - position(track, frame)
  step_out.abs() * rate <= axis.max_speed * 1000
    and (step_out - step_in).abs() * rate * rate <= axis.max_acceleration * 1_000_000
}

spec fn is_between(from: Int, point: Int, to: Int) -> Bool {
  from <= point <= to or to <= point <= from
}

// On its way to a key, an axis is always between where it last was and that key.
spec fn approaches(axis: Axis, arrivals: [Size], track: [Position], key: Int) -> Bool {
  opaque
  0 <= key < arrivals.size and key < axis.keys.size and {
    start = if key == 0 { 0 } else { arrivals[key - 1] }
    every frame in start..arrivals[key] {
      last = if frame == start { axis.keys[max(key - 1, 0)] } else { position(track, frame - 1) }
      is_between(last, position(track, frame), axis.keys[key])
    }
  }
}

// Returns how far an axis travels from the last row before a key to that key, by way of any other
// keys that it passes in the same frame.
spec fn way_to(axis: Axis, arrivals: [Size], track: [Position], key: Int) -> Int {
  claim if 0 <= key < arrivals.size and key < axis.keys.size {
    result >= (axis.keys[key] - position(track, arrivals[key] - 1)).abs()
  }

  if not (0 <= key < arrivals.size and key < axis.keys.size) { return 0 }
  if key > 0 and arrivals[key - 1] == arrivals[key] {
    way_to(axis, arrivals, track, key - 1) + (axis.keys[key] - axis.keys[key - 1]).abs()
  } else {
    (axis.keys[key] - position(track, arrivals[key] - 1)).abs()
  }
}

// Most keys are passed between two rows, so those have to leave the motor time to go by way of it.
// - The whole way from one row to the other is no more than the axis can travel in a frame.
// - A key that's beyond both rows is near enough to turn back from. A motor can turn back from 1/8
//   of a frame's acceleration, and the rounding that src/rooms.stet allows adds up to 1/16.
spec fn passes(axis: Axis, rate: Int, arrivals: [Size], track: [Position], key: Int) -> Bool {
  opaque
  0 <= key < arrivals.size and key < axis.keys.size and {
    (before, after) = (position(track, arrivals[key] - 1), position(track, arrivals[key]))
    goal = axis.keys[key]
    way = way_to(axis, arrivals, track, key) + (after - goal).abs()
    beyond = max(goal - max(before, after), min(before, after) - goal)
    (arrivals[key] > 0 or goal == after)
      and way * rate <= axis.max_speed * 1000
      and 16 * beyond * rate * rate <= 3 * axis.max_acceleration * 1_000_000
  }
}

// Every row of a hold is on its key. The steps into it and out of it are at most half of a frame's
// acceleration, as they are for a motor that's at rest on those frames.
spec fn holds(axis: Axis, rate: Int, track: [Position], key: Int, from: Int, to: Int) -> Bool {
  opaque
  0 <= key < axis.keys.size and {
    goal = axis.keys[key]
    step = max((position(track, from - 1) - goal).abs(), (position(track, to + 1) - goal).abs())
    2 * step * rate * rate <= axis.max_acceleration * 1_000_000
      and every frame in from..to + 1 { position(track, frame) == goal }
  }
}

spec fn is_safe_track(shot: Shot, arrivals: [Size], axis: Axis, track: [Position]) -> Bool {
  is_in_order(shot, arrivals)
    and axis.keys.size == shot.keys.size
    and track.size == arrivals[arrivals.size - 1] + shot.keys[arrivals.size - 1].frames_held() + 1
    and track[0] == axis.keys[0]
    and track[track.size - 1] == axis.keys[axis.keys.size - 1]
    and (every frame in 0..track.size { is_within_limits_at(axis, shot.fps.units, track, frame) })
    and (every key in 0..arrivals.size { approaches(axis, arrivals, track, key) })
    and (every key in 0..arrivals.size { passes(axis, shot.fps.units, arrivals, track, key) })
    and (every key in 0..arrivals.size {
      if shot.is_timed(key) { position(track, arrivals[key]) == axis.keys[key] }
    })
    and every key in 0..arrivals.size {
      if shot.keys[key].hold is some(frames) {
        holds(axis, shot.fps.units, track, key, arrivals[key], arrivals[key] + frames)
      }
    }
}

pub fn all_fit(tracks: [List<Position>], places: Places) -> Bool {
  tracks.all(track => track.all(at => fits(at, places)))
}

// An axis reaches each key when the crane does, but for one that it passes between rows. That one
// it may reach sooner or later, if only rounding keeps it on the other side in the meantime.
spec fn is_in_step(shot: Shot, rows: Rows, index: Int, key: Int, own: Int) -> Bool {
  shot.axes.get(index) is some(axis)
    and rows.tracks.get(index) is some(track)
    and rows.arrivals.get(key) is some(arrival)
    and if own != arrival {
      is_passed_between_rows(shot, axis, key, rows.places)
        and track.get(if own < arrival { arrival - 1 } else { arrival }) is some(furthest)
        and 2 * (furthest - axis.keys[key]).abs() <= grain(rows.places)
    }
}

pub spec fn is_safe_move(shot: Shot, rows: Rows) -> Bool {
  is_in_order(shot, rows.arrivals)
    and is_on_time(shot, rows.arrivals)
    and all_fit(rows.tracks, rows.places)
    and rows.tracks.size == shot.axes.size
    and every index, axis in shot.axes {
      own = own_arrivals(shot, rows, index)
      is_safe_track(shot, own, axis, rows.tracks[index])
        and every key in 0..shot.keys.size { is_in_step(shot, rows, index, key, own[key]) }
    }
}

pub fn approve(take shot: Shot, take rows: Rows) -> SafeMove? {
  claim (result is not none) == is_safe_move(old shot, old rows)
  claim if result is some(move) { move.shot == old shot and move.rows == old rows }

  if not check_order(shot, rows.arrivals) or rows.tracks.size != shot.axes.size { return none }
  if not check_times(shot, rows.arrivals) or not all_fit(rows.tracks, rows.places) { return none }
  for index, axis in shot.axes {
    own = rows.arrivals_of(shot, index)
    if not check_order(shot, own) or not check_track(shot, own, axis, rows.tracks[index]) {
      return none
    }

    for key in 0..shot.keys.size {
      if not check_step(shot, rows, index, key, own[key]) { return none }
    }
  }

  SafeMove { shot, rows }
}

// No key is skipped: every axis has a row within half a frame's travel of each of its keys.
pub proof fn no_key_is_skipped(move: SafeMove, index: Size, key: Size) {
  require index < move.shot.axes.size, key < move.shot.keys.size

  spec axis = move.shot.axes[index]
  claim any row in move.rows.tracks[index] {
    2 * (row - axis.keys[key]).abs() * move.shot.fps.units <= axis.max_speed * 1000
  }

  spec track = move.rows.tracks[index]
  spec own = own_arrivals(move.shot, move.rows, index)
  spec arrival = own[key]
  prove passes(axis, move.shot.fps.units, own, track, key)

  // The way from one row to the next through the key is a frame's travel at most, so one is near.
  prove 2 * (track[arrival] - axis.keys[key]).abs() * move.shot.fps.units <= axis.max_speed * 1000
    or 2 * (track[max(arrival - 1, 0)] - axis.keys[key]).abs() * move.shot.fps.units
      <= axis.max_speed * 1000
}

// Rounding never moves a mark: every axis is exactly on a timed key when the crane arrives at it.
pub proof fn no_mark_is_missed(move: SafeMove, index: Size, key: Size) {
  require index < move.shot.axes.size, key < move.shot.keys.size, move.shot.is_timed(key)

  claim move.rows.tracks[index][move.rows.arrivals[key]] == move.shot.axes[index].keys[key]
}

// Whoever counts on a hold gets it: the move lasts through it, and no axis stirs from the key.
pub proof fn no_hold_is_cut_short(move: SafeMove, index: Size, key: Size, since: Size) {
  require index < move.shot.axes.size, key < move.shot.keys.size
  require move.shot.keys[key].hold is some(frames) and since <= frames

  spec frame = move.rows.arrivals[key] + since
  claim frame < move.rows.tracks[index].size
  claim move.rows.tracks[index][frame] == move.shot.axes[index].keys[key]

  prove position(move.rows.tracks[index], frame) == move.shot.axes[index].keys[key]
}

pub fn SafeMove.last_frame(self) -> Size { @rows.tracks[0].size - 1 }

fn check_order(shot: Shot, arrivals: [Size]) -> Bool {
  claim result == is_in_order(shot, arrivals)

  if arrivals.size != shot.keys.size or not arrivals.is_sorted() { return false }
  for key in 1..arrivals.size {
    if arrivals[key - 1] + shot.keys[key - 1].frames_held() > arrivals[key] { return false }
  }

  true
}

fn check_times(shot: Shot, arrivals: [Size]) -> Bool {
  require arrivals.size == shot.keys.size
  claim result == is_on_time(shot, arrivals)

  var left = 0
  for index, key in shot.keys {
    invariant left == left_before(shot, arrivals, index)

    if key.frame is some(frame) and arrivals[index] != frame { return false }
    if key.takes is some(frames) and arrivals[index] != left + frames { return false }
    if shot.is_timed(index) { left = arrivals[index] + key.frames_held() }
  }

  arrivals[0] == (shot.keys[0].frame else 0)
}

fn check_track(shot: Shot, arrivals: [Size], axis: Axis, track: [Position]) -> Bool {
  proved require is_in_order(shot, arrivals), axis.keys.size == shot.keys.size
  claim result == is_safe_track(shot, arrivals, axis, track)

  last_key = arrivals.size - 1
  if track.size - 1 != arrivals[last_key] + shot.keys[last_key].frames_held() { return false }
  if track[0] != axis.keys[0] or track[track.size - 1] != axis.keys[last_key] { return false }
  if not check_limits(axis, shot.fps.units, track) { return false }

  for key in 0..arrivals.size {
    if not check_approach(axis, arrivals, track, key) { return false }
    if shot.is_timed(key) and track[arrivals[key]] != axis.keys[key] { return false }
    if shot.keys[key].hold is some(frames)
        and not check_hold(
          axis,
          shot.fps.units,
          track,
          key,
          arrivals[key],
          arrivals[key] + frames,
        ) {
      return false
    }
  }

  first_unpassed(axis, shot.fps.units, arrivals, track) is none
}

pub fn keeps_limits(shot: Shot, rows: Rows) -> Bool {
  for index, axis in shot.axes {
    if not check_limits(axis, shot.fps.units, rows.tracks[index]) { return false }
  }

  true
}

fn check_limits(axis: Axis, rate: Int, track: [Position]) -> Bool {
  require 0 < rate <= 1_000_000_000
  claim result == every frame in 0..track.size { is_within_limits_at(axis, rate, track, frame) }

  for frame in 0..track.size {
    // A search from scratch doesn't always find this.
    invariant every earlier in 0..frame { is_within_limits_at(axis, rate, track, earlier) }

    if not check_limits_at(axis, rate, track, frame) { return false }
  }

  true
}

fn check_limits_at(axis: Axis, rate: Int, track: [Position], frame: Int) -> Bool {
  require 0 < rate <= 1_000_000_000, 0 <= frame < track.size
  claim result == is_within_limits_at(axis, rate, track, frame)

  step_in = if frame == 0 { 0 } else { track[frame] - track[frame - 1] }
  step_out = if frame == track.size - 1 { 0 } else { track[frame + 1] - track[frame] }
  i128(step_out.abs()) * rate <= i128(axis.max_speed) * 1000
    and i128((step_out - step_in).abs()) * rate * rate <= i128(axis.max_acceleration) * 1_000_000
}

fn check_approach(axis: Axis, arrivals: [Size], track: [Position], key: Int) -> Bool {
  require 0 <= key < arrivals.size, key < axis.keys.size, arrivals[key] <= track.size
  claim result == approaches(axis, arrivals, track, key)

  start = if key == 0 { 0 } else { arrivals[key - 1] }
  goal = axis.keys[key]
  for frame in start..arrivals[key] {
    last = if frame == start { axis.keys[max(key - 1, 0)] } else { track[frame - 1] }
    if track[frame] < min(last, goal) or track[frame] > max(last, goal) { return false }
  }

  true
}

fn check_hold(axis: Axis, rate: Int, track: [Position], key: Int, from: Int, to: Int) -> Bool {
  require 0 < rate <= 1_000_000_000, 0 <= key < axis.keys.size, 0 <= from <= to < track.size
  claim result == holds(axis, rate, track, key, from, to)

  goal = axis.keys[key]
  for frame in from..to + 1 {
    if track[frame] != goal { return false }
  }

  (before, after) = (track[max(from - 1, 0)], track[min(to + 1, track.size - 1)])
  step = max((before - goal).abs(), (after - goal).abs())
  2 * i128(step) * rate * rate <= i128(axis.max_acceleration) * 1_000_000
}

pub fn first_unpassed(axis: Axis, rate: Int, arrivals: [Size], track: [Position]) -> Size? {
  require 0 < rate <= 1_000_000_000, axis.keys.size == arrivals.size
  proved require every arrival in arrivals { arrival < track.size }
  claim (result is none)
    == every key in 0..arrivals.size { passes(axis, rate, arrivals, track, key) }

  var way: i128 = 0
  for key, arrival in arrivals {
    invariant way == way_to(axis, arrivals, track, key - 1)
    invariant every earlier in 0..key { passes(axis, rate, arrivals, track, earlier) }

    (before, after, goal) = (track[max(arrival - 1, 0)], track[arrival], axis.keys[key])
    if key > 0 and arrivals[key - 1] == arrival {
      way += (goal - axis.keys[key - 1]).abs()
    } else {
      way = (goal - before).abs()
    }

    beyond = max(goal - max(before, after), min(before, after) - goal)
    is_passed = (arrival > 0 or goal == after)
      and (way + (after - goal).abs()) * rate <= i128(axis.max_speed) * 1000
      and 16 * i128(beyond) * rate * rate <= 3 * i128(axis.max_acceleration) * 1_000_000
    if not is_passed { return key }
  }

  none
}

fn check_step(shot: Shot, rows: Rows, index: Int, key: Int, own: Size) -> Bool {
  require 0 <= index < rows.tracks.size
  claim result == is_in_step(shot, rows, index, key, own)

  (axis, arrival) = (shot.axes[index], rows.arrivals[key])
  if own == arrival { return true }
  if fine_keys.kind_of(shot, axis, key, rows.places) is not :straight { return false }

  furthest =
    rows.tracks[index].get(if own < arrival { arrival - 1 } else { arrival }) else return false
  2 * (furthest - axis.keys[key]).abs() <= grain(rows.places)
}
