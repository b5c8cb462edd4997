// Works out every axis's position on every frame.
import ./course { Course }
import ./path { Cubic }
import ./rows { Rows }
import ./shot { Axis, Places, Position, Shot, fits, grain, max_places }
import ./timing { Timing, total_frames }

spec fn has_rows(tracks: [List<Position>], shot: Shot, count: Int) -> Bool {
  tracks.size == shot.axes.size and every track in tracks { track.size == count }
}

// Each timing has to start where the one before it ends, and together they cover all the keys.
pub fn sample(shot: Shot, course: Course, timings: [Timing], places: Places) -> Rows {
  claim result.places == places
  claim every track in result.tracks { track.size == total_frames(timings) + 1 }

  tracks = shot.axes.map(_ => List<Position>())
  var rows = Rows { arrivals: [], tracks, places }
  for index, timing in timings {
    invariant has_rows(rows.tracks, shot, total_frames(timings[..index]))

    for frame in 0..timing.frames {
      invariant has_rows(rows.tracks, shot, total_frames(timings[..index]) + frame)

      add_row(edit rows, shot, course, timing, F64(frame))
    }

    while rows.arrivals.size <= timing.to_key { rows.arrivals.push(rows.tracks[0].size) }
  }

  add_key_row(edit rows, shot, shot.keys.size - 1)
  if places < max_places {
    for edit track in rows.tracks {
      for edit position in track { position = rounded(position, places) }
    }
  }

  rows
}

fn rounded(position: Position, places: Places) -> Position {
  // It's the nearest number that has that many places.
  claim fits(result, places) and 2 * (result - position).abs() <= grain(places)

  grains = position.mul_div(1, grain(places), :half_up) else panic("it's no larger than it was")
  grains * grain(places)
}

expect rounded(1_249_999_999, 1) == 1_200_000_000
expect rounded(-1_250_000_001, 1) == -1_300_000_000
expect rounded(-499_999_999, 0) == 0
expect rounded(999_999_999_999_999_999, each(0..9)) == 1_000_000_000_000_000_000

fn add_key_row(edit rows: Rows, shot: Shot, key: Int) {
  for index, axis in shot.axes { rows.tracks[index].push(axis.keys[key]) }
}

fn add_row(edit rows: Rows, shot: Shot, course: Course, timing: Timing, time: F64) {
  leg = course.leg(timing.from_key, timing.to_key)
  if leg.cells.is_empty() { return add_key_row(edit rows, shot, timing.to_key) }

  at = timing.cell_at(time)
  frame = rows.tracks[0].size
  while course.key_boundaries[rows.arrivals.size] <= course.key_boundaries[timing.from_key] + at {
    rows.arrivals.push(frame)
  }

  segment = rows.arrivals.size - 1
  share = (time - timing.times[at]) / (timing.times[at + 1] - timing.times[at])
  part = leg.cells[at].part_at(timing.profile[at], timing.profile[at + 1], share)
  for index, axis in shot.axes {
    edit track = rows.tracks[index]
    last = if rows.arrivals[segment] == frame { axis.keys[segment] } else { track[frame - 1] }
    track.push(position_at(axis, segment, course.segments[segment].axes[index], part, last))
  }
}

// The cubic is monotone, but its value in floats can jitter by a rounding error. That mustn't show
// as a step back from `last`, or a step beyond the key.
fn position_at(axis: Axis, segment: Int, cubic: Cubic, part: F64, last: Position) -> Position {
  offset = cubic.offset(part).round().to_int() else panic("an offset is no more than the rise")
  goal = axis.keys[segment + 1]
  (axis.keys[segment] + offset).clamp(min(last, goal), max(last, goal))
}
