// Decides whether the marks can be met, and if not, which higher numbers can.
import ./beat { Beat, KnownWays, Miss, Way, arrive, beats_of, first_miss, is_flexible, miss_of }
import ./course { Course }
import ./search { nearest_int }
import ./shot { Frame, Key, Shot, max_frame, only_delays_marks }
import ./timing { as_frame }
import ./window { any_speed }

// After the first, each beat that's a mark has the shot's own number or a higher one.
pub spec fn are_no_earlier(shot: Shot, beats: [Beat]) -> Bool {
  every at in 1..beats.size {
    beats[at].key < shot.keys.size and is_no_earlier(shot.keys[beats[at].key], beats[at].way)
  }
}

spec fn is_no_earlier(key: Key, way: Way) -> Bool {
  match way {
    :until(frame) => key.frame is some(asked) and frame >= asked
    :takes(frames) => key.takes is some(asked) and frames >= asked
    :shared | :quickest => true
  }
}

// Returns the shot's beats, with numbers that can all be met. If the shot's own can be, those are
// returned. Otherwise some are higher, and none is lower.
pub fn workable_beats(shot: Shot, course: Course) -> List<Beat> {
  claim if succeeds { are_no_earlier(shot, result) }
  claim terminates

  // A shot that's timed by frames alone keeps the offers that it has always had.
  var beats = beats_of(shot), at = 1, may_move_alone = not shot.has_only_frames()
  while at < beats.size {
    // Each pass delays a mark, which can only happen so often, or goes on to the next.
    invariant are_no_earlier(shot, beats)
    decreases (beats.sum(beat => max_frame - beat.way.number()), beats.size - at)

    match miss_of(course, beats[at - 1], beats[at]) {
      none => {
        beats[at] = arrive(course, beats[at - 1], beats[at])
        at += 1
      }
      some(:too_soon(least)) => {
        alone = if may_move_alone {
          number_that_works_alone(course, beats[at - 1..], least)
        } else {
          none
        }

        beats[at].delay_to(alone else as_frame(least))
        may_move_alone = false
      }
      some(:too_late) => {
        late = at
        at = mark_to_delay(course, beats[..late + 1])
        beats[at].delay_to(number_to_slow_down(course, beats[at - 1..late + 1]))
        may_move_alone = false
      }
    }
  }

  beats
}

// Returns the shot with each mark's number taken from its beat.
pub fn with_numbers_of(shot: Shot, beats: [Beat]) -> Shot {
  claim if are_no_earlier(shot, beats) { only_delays_marks(shot, result) }

  var keys = shot.keys
  for beat in beats[1..] {
    match beat.way {
      :until(frame) => keys[beat.key].frame = frame
      :takes(frames) => keys[beat.key].takes = frames
      :shared | :quickest => {}
    }
  }

  Shot { ..shot, keys }
}

// Returns the least number for the second of `beats` with which no other mark has to change. That
// may be above `least`, which reaches it so fast that a later mark could be missed.
fn number_that_works_alone(course: Course, beats: [Beat], least: Int) -> Frame? {
  origin = if beats[1].way is :takes(_) { beats[0].departure() } else { 0 }
  next_frame = 2 + (beats[2..].find_where(later => later.way is :until(_)) else beats.size - 2)
  deadline = beats.get(next_frame)?.way.number() else max_frame
  most = latest_arrival(beats[1..next_frame], deadline) - origin
  var failed = least - 1, known = KnownWays()
  while failed < most {
    invariant failed >= least - 1
    decreases most - failed

    // A frame only matters much to a speed near the two ends, so the steps between are longer.
    number = failed + 1 + min(failed - least, most - failed) / 64
    (at, miss) = miss_with(course, beats, number, edit known) else return nearest_int(
      failed + 1,
      number,
      tried => miss_with(course, beats, tried, edit known) is none,
    )

    if at == 1 and miss is :too_late { return none }
    is_doubtful = number == least or (at == next_frame and miss is :too_soon(_))
    if is_doubtful and not might_work_alone(course, beats, origin + number, edit known) {
      return none
    }

    failed = number
  }

  none
}

// Returns the last frame for the first of `beats` that leaves time for their holds and `takes`.
fn latest_arrival(beats: [Beat], deadline: Frame) -> Int {
  deadline - beats.sum(beat => beat.hold) - beats[1..].sum(beat => beat.way.number())
}

fn miss_with(course: Course, beats: [Beat], number: Frame, edit known: KnownWays) -> (Int, Miss)? {
  var tried = copy beats
  tried[1].delay_to(number)
  first_miss(course, edit tried, edit known)
}

// Tries all the numbers for the second of `beats` at once, by pairing each of their speeds with
// each frame from `earliest` on. If even that misses a mark, so does each of them.
fn might_work_alone(course: Course, beats: [Beat], earliest: Int, edit known: KnownWays) -> Bool {
  from = Beat { ..beats[0], can_be_later: true }
  latest = arrive(course, from, Beat { ..beats[1], way: :until(max_frame) })
  if latest.windows.is_empty() { return false }

  var tried = copy beats[1..]
  tried[0] = Beat { ..latest, arrival: earliest, can_be_later: true }
  first_miss(course, edit tried, edit known) is none
}

// The last of `beats` is too late, so the crane has to pass the one before it more slowly. Returns
// the mark to delay for that. From rest it's never too late, so this is neither the first nor held.
fn mark_to_delay(course: Course, beats: [Beat]) -> Int {
  at = beats.size - 2
  (from, to) = (beats[at - 1], beats[at])

  // A later frame is no help once its way is as long as it can be, as other ways get the rest.
  is_at_its_longest = is_flexible(from, to)
    and to.arrival - from.departure()
      >= window.lengths(course.leg(from.key, to.key), from.window(), any_speed).most
  if is_at_its_longest { at - 1 } else { at }
}

// Returns the first higher number for the second of `beats` that lets the crane slow down enough
// for the last. It stops short at one from which another mark has to move first.
fn number_to_slow_down(course: Course, beats: [Beat]) -> Frame {
  enough = if (beats[1].way, beats[2].way) is (:until(_), :until(frame)) {
    frame
  } else {
    max_frame
  }

  var known = KnownWays()
  nearest_int(as_frame(beats[1].way.number() + 1), enough, number => {
    var tried = copy beats
    tried[1].delay_to(number)
    (at, miss) = first_miss(course, edit tried, edit known) else return true
    at == 1 or miss is :too_soon(_) or mark_to_delay(course, tried[..at + 1]) != 1
  })
}
