// A *beat* is a timed key. The speed at one limits both how soon and how late the next can be
// reached. So this carries forward the whole range of energies with which the crane can be on each.
import ./course { Course }
import ./shot { Frame, Shot }
import ./window { Lengths, Window, any_speed, at_rest }

// What decides the length of the way from the beat before. The last two lead to a held key that
// isn't a mark.
pub type Way =
  | until(frame: Frame)
  | takes(frames: Frame)
  | shared    // A later key has a frame.
  | quickest  // No later key has one.

pub data Beat {
  key: Size,
  way: Way,
  hold: Frame,
  arrival: Int = 0,
  can_be_later: Bool = false,         // A shared way leads here, so `arrival` is only the earliest.
  windows: List<Window> = [at_rest],  // for all the ways of sharing, from slowest to fastest
}

pub fn Beat.departure(self) -> Int { @arrival + @hold }

// There's just one unless a frame that still has to be shared out was passed since the last hold.
pub fn Beat.window(self) -> Window {
  require @windows.size == 1

  @windows[0]
}

pub type Miss =
  | too_soon(least: Int)  // The mark's number has to be this or more.
  | too_late              // The crane passes the beat before too fast to lose that much time.

pub fn beats_of(shot: Shot) -> List<Beat> {
  (start, hold) = (shot.keys[0].frame else 0, shot.keys[0].frames_held())
  var beats: List<Beat> = [Beat { key: 0, way: :until(start), hold, arrival: start }]
  for key in 1..shot.keys.size {
    if shot.is_timed(key) {
      beats.push(Beat { key, way: way_to(shot, key), hold: shot.keys[key].frames_held() })
    }
  }

  beats
}

fn way_to(shot: Shot, key: Int) -> Way {
  if shot.keys[key].frame is some(frame) { return :until(frame) }
  if shot.keys[key].takes is some(frames) { return :takes(frames) }
  if shot.is_way_shared(key) { :shared } else { :quickest }
}

pub fn Way.number(self) -> Frame {
  match self {
    :until(number) | :takes(number) => number
    :shared | :quickest => 0
  }
}

// The number comes from floats. If they went wrong, this stops the search from going in circles.
pub fn Beat.delay_to(edit self, number: Frame) {
  require number > @way.number()

  @way = match @way {
    :until(_) => :until(number)
    :takes(_) => :takes(number)
    :shared | :quickest => panic("only a mark is delayed")
  }
}

// The way that was last worked out to each key, as the beats at its two ends. A change to one mark
// only changes the speeds at the next few, so a search among numbers can reuse all the rest.
pub type KnownWays { by_key: Map<Size, (Beat, Beat)> }

pub fn KnownWays.new() -> KnownWays { KnownWays { by_key: Map() } }

// Returns what `arrive` would, if the way was met before from the same speeds in the same frames.
fn KnownWays.look_up(self, from: Beat, to: Beat) -> Beat? {
  (start, end) = try @by_key.get(to.key)
  is_same = start.windows == from.windows
    and start.can_be_later == from.can_be_later
    and end.way == to.way
    and frames_between(start, end) == frames_between(from, to)
  if not is_same { return none }

  Beat { ..end, arrival: end.arrival + from.departure() - start.departure() }
}

// Goes on from the first of `beats`, and returns the first that's missed, which may be the last. On
// the way it fills in how the crane arrives at each, but for the last, which nothing starts from.
pub fn first_miss(course: Course, edit beats: [Beat], edit known: KnownWays) -> (Int, Miss)? {
  for at in 1..beats.size {
    if known.look_up(beats[at - 1], beats[at]) is some(beat) {
      beats[at] = beat
      continue
    }

    if miss_of(course, beats[at - 1], beats[at]) is some(miss) { return (at, miss) }
    if at + 1 < beats.size {
      beats[at] = arrive(course, beats[at - 1], beats[at])
      known.by_key[beats[at].key] = (beats[at - 1], beats[at])
    }
  }

  none
}

// Returns the most frames that the way to a mark may take, or none if `to` isn't a mark.
fn frames_between(from: Beat, to: Beat) -> Int? {
  match to.way {
    :until(frame) => frame - from.departure()
    :takes(frames) => frames
    :shared | :quickest => none
  }
}

// Such a way may take fewer frames than it has, and leave the rest to the shared ways before it.
pub fn is_flexible(from: Beat, to: Beat) -> Bool { from.can_be_later and to.way is :until(_) }

// Returns those of the `possible` lengths that get the crane to a mark on time.
fn on_time(from: Beat, to: Beat, frames: Int, possible: Lengths) -> Lengths {
  Lengths {
    fewest: if is_flexible(from, to) { possible.fewest } else { max(frames, possible.fewest) },
    most: min(frames, possible.most),
  }
}

pub fn miss_of(course: Course, from: Beat, to: Beat) -> Miss? {
  frames = try frames_between(from, to)
  leg = course.leg(from.key, to.key)
  var miss: Miss = :too_late
  for entry in from.windows {
    possible = window.lengths(leg, entry, any_speed)
    usable = on_time(from, to, frames, possible)
    if usable.fewest <= usable.most { return none }

    // The faster windows come later, and need fewer frames.
    if possible.fewest > frames { miss = :too_soon(to.way.number() + possible.fewest - frames) }
  }

  miss
}

// Returns `to` with the ways in which the crane can be on it. It mustn't be a mark that's missed.
pub fn arrive(course: Course, from: Beat, to: Beat) -> Beat {
  leg = course.leg(from.key, to.key)
  can_be_later = to.way is :shared or (to.way is :takes(_) and from.can_be_later)
  frames = frames_between(from, to) else {
    fewest = window.lengths(leg, from.windows[from.windows.size - 1], any_speed).fewest
    return Beat { ..to, arrival: from.departure() + fewest, can_be_later }
  }

  exits = from.windows.flat_map(entry => {
    window.all_exits(leg, entry, on_time(from, to, frames, window.lengths(leg, entry, any_speed)))
  })

  Beat { ..to, arrival: from.departure() + frames, can_be_later, windows: window.merged(exits) }
}
