// Works out every axis's position on every frame.
import ./course { Course }
import ./path { Cubic }
import ./rows { Rows }
import ./shot { Axis, Position, Shot }
import ./timing { Timing, total_frames }

spec fn has_rows(tracks: [List<Position>], shot: Shot, count: Int) -> Bool {
  tracks.size == shot.axes.size and every track in tracks { track.size == count }
}

// Returns the rows with nine places. Each timing has to start where the one before it ends, and
// together they cover all the keys.
pub fn sample(shot: Shot, course: Course, timings: [Timing]) -> Rows {
  claim every track in result.tracks { track.size == total_frames(timings) + 1 }

  var draft = Draft { arrivals: [], tracks: shot.axes.map(_ => List<Position>()) }
  for index, timing in timings {
    invariant has_rows(draft.tracks, shot, total_frames(timings[..index]))

    for frame in 0..timing.frames {
      invariant has_rows(draft.tracks, shot, total_frames(timings[..index]) + frame)

      draft.add_row(shot, course, timing, F64(frame))
    }

    while draft.arrivals.size <= timing.to_key { draft.arrivals.push(draft.next_frame()) }
  }

  draft.add_key_row(shot, shot.keys.size - 1)
  Draft { arrivals, tracks } = take draft
  Rows { arrivals, tracks }
}

// The rows so far, and the arrivals at the keys that they've got to.
data Draft { arrivals: List<Size>, tracks: List<List<Position>> }

fn Draft.next_frame(self) -> Size { @tracks[0].size }

fn Draft.add_key_row(edit self, shot: Shot, key: Int) {
  for index, axis in shot.axes { @tracks[index].push(axis.keys[key]) }
}

fn Draft.add_row(edit self, shot: Shot, course: Course, timing: Timing, time: F64) {
  leg = course.leg(timing.from_key, timing.to_key)
  if leg.cells.is_empty() { return @add_key_row(shot, timing.to_key) }

  at = timing.cell_at(time)
  frame = @next_frame()
  while course.key_boundaries[@arrivals.size] <= course.key_boundaries[timing.from_key] + at {
    @arrivals.push(frame)
  }

  segment = @arrivals.size - 1
  share = (time - timing.times[at]) / (timing.times[at + 1] - timing.times[at])
  part = leg.cells[at].part_at(timing.profile[at], timing.profile[at + 1], share)
  for index, axis in shot.axes {
    edit track = @tracks[index]
    last = if @arrivals[segment] == frame { axis.keys[segment] } else { track[frame - 1] }
    track.push(position_at(axis, segment, course.segments[segment].axes[index], part, last))
  }
}

// The cubic is monotone, but its value in floats can jitter by a rounding error. That mustn't show
// as a step back from `last`, or a step beyond the key.
fn position_at(axis: Axis, segment: Int, cubic: Cubic, part: F64, last: Position) -> Position {
  offset = cubic.offset(part).round().to_int() else panic("an offset is no more than the rise")
  goal = axis.keys[segment + 1]
  (axis.keys[segment] + offset).clamp(min(last, goal), max(last, goal))
}
