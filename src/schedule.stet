// Decides whether the marks can be met, and if not, which higher numbers can.
//
// A *beat* is a timed key. The speed at one limits both how soon and how late the next can be
// reached. So this carries forward the whole range of energies with which the crane can be on each.
import ./course { Course }
import ./leg { Leg }
import ./search { nearest_int }
import ./shot { Frame, Key, Shot, max_frame }
import ./timing { as_frame }
import ./window { Lengths, Window, any_speed, at_rest }

// What decides the length of the way from the beat before.
pub type Way =
  | until(frame: Frame)
  | takes(frames: Frame)
  | quickest  // It ends at a held key that isn't a mark.

pub data Beat { key: Size, way: Way, hold: Frame, arrival: Int = 0, window: Window = at_rest }

pub fn Beat.departure(self) -> Int { @arrival + @hold }

type Reach =
  | on_time(Beat)
  | too_soon(least: Int)  // The mark's number has to be this or more.
  | too_late  // The crane comes through the beat before too fast to lose that much time.

// After the first, each beat that's a mark has the shot's own number or a higher one.
pub spec fn are_no_earlier(shot: Shot, beats: [Beat]) -> Bool {
  every at in 1..beats.size {
    beats[at].key < shot.keys.size and is_no_earlier(shot.keys[beats[at].key], beats[at].way)
  }
}

spec fn is_no_earlier(key: Key, way: Way) -> Bool {
  match way {
    :until(frame) => key.frame is some(asked) and frame >= asked
    :takes(frames) => key.takes is some(asked) and frames >= asked
    :quickest => true
  }
}

// Returns the shot's beats, with numbers that can all be met. If the shot's own can be, those are
// returned. Otherwise some are higher, and none is lower.
pub fn workable_beats(shot: Shot, course: Course) -> List<Beat> {
  claim if succeeds { are_no_earlier(shot, result) }
  claim terminates

  var beats = beats_of(shot), at = 1
  while at < beats.size {
    // Each pass delays a mark, which can only happen so often, or goes on to the next.
    invariant are_no_earlier(shot, beats)
    decreases (beats.sum(beat => max_frame - beat.way.number()), beats.size - at)

    match reach(course, beats[at - 1], beats[at]) {
      :on_time(reached) => {
        beats[at] = reached
        at += 1
      }
      :too_soon(least) => beats[at].delay_to(as_frame(least))
      :too_late => {
        // From rest it's never too late, so the beat before is neither the first nor held.
        at -= 1
        beats[at].delay_to(number_to_slow_down(course, beats[at - 1], beats[at], beats[at + 1]))
      }
    }
  }

  beats
}

fn beats_of(shot: Shot) -> List<Beat> {
  (start, hold) = (shot.keys[0].frame else 0, shot.keys[0].frames_held())
  var beats: List<Beat> = [Beat { key: 0, way: :until(start), hold, arrival: start }]
  for key in 1..shot.keys.size {
    if shot.is_timed(key) {
      beats.push(Beat { key, way: way_to(shot, key), hold: shot.keys[key].frames_held() })
    }
  }

  beats
}

fn way_to(shot: Shot, key: Int) -> Way {
  if shot.keys[key].frame is some(frame) { return :until(frame) }
  if shot.keys[key].takes is some(frames) { return :takes(frames) }
  :quickest
}

fn Way.number(self) -> Frame {
  match self {
    :until(number) | :takes(number) => number
    :quickest => 0
  }
}

// The number comes from floats. If they went wrong, this stops the search from going in circles.
fn Beat.delay_to(edit self, number: Frame) {
  require number > @way.number()

  @way = match @way {
    :until(_) => :until(number)
    :takes(_) => :takes(number)
    :quickest => panic("only a mark is delayed")
  }
}

// Returns the first higher number for `mark` that lets the crane pass it slowly enough for `next`.
// It stops short at one that's too late for `mark` itself, since `previous` has to move first.
fn number_to_slow_down(course: Course, previous: Beat, mark: Beat, next: Beat) -> Frame {
  enough = if (mark.way, next.way) is (:until(_), :until(frame)) { frame } else { max_frame }
  nearest_int(as_frame(mark.way.number() + 1), enough, number => {
    var delayed = mark
    delayed.delay_to(number)
    :on_time(reached) = reach(course, previous, delayed) else return true
    frames = frames_between(reached, next) else panic("only a mark is too late")
    can_last(course.leg(mark.key, next.key), reached.window, frames)
  })
}

// Returns none unless `to` is a mark.
fn frames_between(from: Beat, to: Beat) -> Int? {
  match to.way {
    :until(frame) => frame - from.departure()
    :takes(frames) => frames
    :quickest => none
  }
}

fn can_last(leg: Leg, entry: Window, frames: Int) -> Bool {
  window.lengths(leg, entry, any_speed).most >= frames
}

fn reach(course: Course, from: Beat, to: Beat) -> Reach {
  leg = course.leg(from.key, to.key)
  Lengths { fewest, most } = window.lengths(leg, from.window, any_speed)
  frames =
    frames_between(from, to) else return :on_time(Beat { ..to, arrival: from.departure() + fewest })
  if frames < fewest { return :too_soon(to.way.number() + fewest - frames) }
  if frames > most { return :too_late }

  exit = window.exits(leg, from.window, F64(frames))
  :on_time(Beat { ..to, arrival: from.departure() + frames, window: exit })
}
