// Decides whether the marks can be met, and if not, which later frames can.
//
// The speed at one mark limits both how soon and how late the next can be reached. So this carries
// forward the whole range of energies with which the crane can be on each mark at its frame.
import ./course { Course }
import ./leg { Leg }
import ./search { nearest, nearest_int }
import ./shot { Frame, Shot, max_frame }
import ./timing { frame_after }

// A range of energies.
pub data Window { low: F64, high: F64 }

pub data Mark { key: Size, frame: Frame, window: Window }

type Reach =
  | on_time(Window)
  | too_soon(quickest: F64)
  | too_late  // The crane comes through the mark before too fast to lose that much time.

const at_rest = Window { low: 0.0, high: 0.0 }

// After the start of the move, each is one of the shot's marks, on its own frame or a later one.
pub spec fn are_no_earlier(shot: Shot, marks: [Mark]) -> Bool {
  every at in 1..marks.size {
    marks[at].key < shot.keys.size
      and shot.keys[marks[at].key].frame is some(asked)
      and marks[at].frame >= asked
  }
}

// Returns the start of the move, and then the shot's marks, on frames that can all be met. If the
// shot's own can be, those are returned. Otherwise some are later, and none is earlier.
pub fn workable_marks(shot: Shot, course: Course) -> List<Mark> {
  claim if succeeds { are_no_earlier(shot, result) }
  claim terminates

  var marks: List<Mark> = [Mark { key: 0, frame: 0, window: at_rest }]
  for index, key in shot.keys {
    if key.frame is some(frame) { marks.push(Mark { key: index, frame, window: at_rest }) }
  }

  var at = 1
  while at < marks.size {
    // Each pass delays a mark, which can only happen so often, or goes on to the next.
    invariant are_no_earlier(shot, marks)
    decreases (marks.sum(mark => max_frame - mark.frame), marks.size - at)

    match reach(course, marks[at - 1], marks[at]) {
      :on_time(window) => {
        marks[at].window = window
        at += 1
      }
      :too_soon(quickest) => {
        marks[at].delay_to(frame_after(F64(marks[at - 1].frame) + quickest.ceil()))
      }
      :too_late => {
        // The move starts at rest, so the first mark is never too late.
        at -= 1
        marks[at].delay_to(frame_to_slow_down(course, marks[at - 1], marks[at], marks[at + 1]))
      }
    }
  }

  marks
}

// The frame comes from floats. If they went wrong, this stops the search from going in circles.
fn Mark.delay_to(edit self, frame: Frame) {
  require frame > @frame

  @frame = frame
}

// Returns the first later frame for `mark` that lets the crane pass it slowly enough for `next`.
// It stops short at a frame that's too late for `mark` itself, since `previous` has to move first.
fn frame_to_slow_down(course: Course, previous: Mark, mark: Mark, next: Mark) -> Frame {
  nearest_int(mark.frame + 1, next.frame, frame => {
    delayed = Mark { ..mark, frame }
    :on_time(window) = reach(course, previous, delayed) else return true
    can_last(course.leg(mark.key, next.key), window, F64(next.frame - frame))
  })
}

fn can_last(leg: Leg, entry: Window, frames: F64) -> Bool {
  leg.cells.is_empty() or leg.duration(leg.slowest(entry.low, 0.0)) >= frames
}

fn reach(course: Course, from: Mark, to: Mark) -> Reach {
  leg = course.leg(from.key, to.key)
  entry = from.window
  frames = F64(to.frame - from.frame)
  fastest = leg.fastest(entry.high, F64.infinity())
  if leg.duration(fastest) > frames { return :too_soon(leg.duration(fastest)) }
  if not can_last(leg, entry, frames) { return :too_late }

  // A lower exit makes the fastest way take longer, and a higher one cuts the slowest way short.
  most = fastest[leg.cells.size]
  least = min(most, leg.slowest(entry.low, 0.0)[leg.cells.size])
  low = nearest(least, most, exit => leg.duration(leg.fastest(entry.high, exit)) <= frames)
  high = nearest(most, low, exit => leg.duration(leg.slowest(entry.low, exit)) >= frames)
  :on_time(Window { low, high })
}
