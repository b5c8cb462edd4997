// Decides whether the marks can be met, and if not, which higher numbers can.
//
// A *beat* is a timed key. The speed at one limits both how soon and how late the next can be
// reached. So this carries forward the whole range of energies with which the crane can be on each.
import ./course { Course }
import ./search { nearest_int }
import ./shot { Frame, Key, Shot, max_frame }
import ./timing { as_frame }
import ./window { Lengths, Window, any_speed, at_rest }

// What decides the length of the way from the beat before. The last two lead to a held key that
// isn't a mark.
pub type Way =
  | until(frame: Frame)
  | takes(frames: Frame)
  | shared    // A later key has a frame.
  | quickest  // No later key has one.

pub data Beat {
  key: Size,
  way: Way,
  hold: Frame,
  arrival: Int = 0,
  can_be_later: Bool = false,         // A shared way leads here, so `arrival` is only the earliest.
  windows: List<Window> = [at_rest],  // for all the ways of sharing, from slowest to fastest
}

pub fn Beat.departure(self) -> Int { @arrival + @hold }

// There's just one unless a frame that still has to be shared out was passed since the last hold.
pub fn Beat.window(self) -> Window {
  require @windows.size == 1

  @windows[0]
}

type Miss =
  | too_soon(least: Int)  // The mark's number has to be this or more.
  | too_late              // The crane passes the beat before too fast to lose that much time.

// After the first, each beat that's a mark has the shot's own number or a higher one.
pub spec fn are_no_earlier(shot: Shot, beats: [Beat]) -> Bool {
  every at in 1..beats.size {
    beats[at].key < shot.keys.size and is_no_earlier(shot.keys[beats[at].key], beats[at].way)
  }
}

spec fn is_no_earlier(key: Key, way: Way) -> Bool {
  match way {
    :until(frame) => key.frame is some(asked) and frame >= asked
    :takes(frames) => key.takes is some(asked) and frames >= asked
    :shared | :quickest => true
  }
}

// Returns the shot's beats, with numbers that can all be met. If the shot's own can be, those are
// returned. Otherwise some are higher, and none is lower.
pub fn workable_beats(shot: Shot, course: Course) -> List<Beat> {
  claim if succeeds { are_no_earlier(shot, result) }
  claim terminates

  var beats = beats_of(shot), at = 1
  while at < beats.size {
    // Each pass delays a mark, which can only happen so often, or goes on to the next.
    invariant are_no_earlier(shot, beats)
    decreases (beats.sum(beat => max_frame - beat.way.number()), beats.size - at)

    match miss_of(course, beats[at - 1], beats[at]) {
      none => {
        beats[at] = arrive(course, beats[at - 1], beats[at])
        at += 1
      }
      some(:too_soon(least)) => beats[at].delay_to(as_frame(least))
      some(:too_late) => {
        late = at
        at = mark_to_delay(course, beats[..late + 1])
        beats[at].delay_to(number_to_slow_down(course, beats[at - 1..late + 1]))
      }
    }
  }

  beats
}

fn beats_of(shot: Shot) -> List<Beat> {
  (start, hold) = (shot.keys[0].frame else 0, shot.keys[0].frames_held())
  var beats: List<Beat> = [Beat { key: 0, way: :until(start), hold, arrival: start }]
  for key in 1..shot.keys.size {
    if shot.is_timed(key) {
      beats.push(Beat { key, way: way_to(shot, key), hold: shot.keys[key].frames_held() })
    }
  }

  beats
}

fn way_to(shot: Shot, key: Int) -> Way {
  if shot.keys[key].frame is some(frame) { return :until(frame) }
  if shot.keys[key].takes is some(frames) { return :takes(frames) }
  if shot.is_way_shared(key) { :shared } else { :quickest }
}

fn Way.number(self) -> Frame {
  match self {
    :until(number) | :takes(number) => number
    :shared | :quickest => 0
  }
}

// The number comes from floats. If they went wrong, this stops the search from going in circles.
fn Beat.delay_to(edit self, number: Frame) {
  require number > @way.number()

  @way = match @way {
    :until(_) => :until(number)
    :takes(_) => :takes(number)
    :shared | :quickest => panic("only a mark is delayed")
  }
}

// The last of `beats` is too late, so the crane has to pass the one before it more slowly. Returns
// the mark to delay for that. From rest it's never too late, so this is neither the first nor held.
fn mark_to_delay(course: Course, beats: [Beat]) -> Int {
  at = beats.size - 2
  (from, to) = (beats[at - 1], beats[at])

  // A later frame is no help once its way is as long as it can be, as other ways get the rest.
  is_at_its_longest = is_flexible(from, to)
    and to.arrival - from.departure()
      >= window.lengths(course.leg(from.key, to.key), from.window(), any_speed).most
  if is_at_its_longest { at - 1 } else { at }
}

// Returns the first higher number for the second of `beats` that lets the crane slow down enough
// for the last. It stops short at one from which another mark has to move first.
fn number_to_slow_down(course: Course, beats: [Beat]) -> Frame {
  enough = if (beats[1].way, beats[2].way) is (:until(_), :until(frame)) {
    frame
  } else {
    max_frame
  }

  nearest_int(as_frame(beats[1].way.number() + 1), enough, number => {
    var tried = copy beats
    tried[1].delay_to(number)
    (at, miss) = first_miss(course, edit tried) else return true
    at == 1 or miss is :too_soon(_) or mark_to_delay(course, tried[..at + 1]) != 1
  })
}

// Goes on from the first of `beats` as far as the first that's missed, or else the last but one.
fn first_miss(course: Course, edit beats: [Beat]) -> (Int, Miss)? {
  for at in 1..beats.size {
    if miss_of(course, beats[at - 1], beats[at]) is some(miss) { return (at, miss) }
    if at + 1 < beats.size { beats[at] = arrive(course, beats[at - 1], beats[at]) }
  }

  none
}

// Returns the most frames that the way to a mark may take, or none if `to` isn't a mark.
fn frames_between(from: Beat, to: Beat) -> Int? {
  match to.way {
    :until(frame) => frame - from.departure()
    :takes(frames) => frames
    :shared | :quickest => none
  }
}

// Such a way may take fewer frames than it has, and leave the rest to the shared ways before it.
fn is_flexible(from: Beat, to: Beat) -> Bool { from.can_be_later and to.way is :until(_) }

// Returns those of the `possible` lengths that get the crane to a mark on time.
fn on_time(from: Beat, to: Beat, frames: Int, possible: Lengths) -> Lengths {
  Lengths {
    fewest: if is_flexible(from, to) { possible.fewest } else { max(frames, possible.fewest) },
    most: min(frames, possible.most),
  }
}

fn miss_of(course: Course, from: Beat, to: Beat) -> Miss? {
  frames = try frames_between(from, to)
  leg = course.leg(from.key, to.key)
  var miss: Miss = :too_late
  for entry in from.windows {
    possible = window.lengths(leg, entry, any_speed)
    usable = on_time(from, to, frames, possible)
    if usable.fewest <= usable.most { return none }

    // The faster windows come later, and need fewer frames.
    if possible.fewest > frames { miss = :too_soon(to.way.number() + possible.fewest - frames) }
  }

  miss
}

// Returns `to` with the ways in which the crane can be on it. It mustn't be a mark that's missed.
pub fn arrive(course: Course, from: Beat, to: Beat) -> Beat {
  leg = course.leg(from.key, to.key)
  can_be_later = to.way is :shared or (to.way is :takes(_) and from.can_be_later)
  frames = frames_between(from, to) else {
    fewest = window.lengths(leg, from.windows[from.windows.size - 1], any_speed).fewest
    return Beat { ..to, arrival: from.departure() + fewest, can_be_later }
  }

  exits = from.windows.flat_map(entry => {
    window.all_exits(leg, entry, on_time(from, to, frames, window.lengths(leg, entry, any_speed)))
  })

  Beat { ..to, arrival: from.departure() + frames, can_be_later, windows: window.merged(exits) }
}
