// Decides whether the marks can be met, and if not, which higher numbers can.
import ./beat { Beat, KnownWays, Miss, Way, arrive, beats_of, first_miss, is_flexible, miss_of }
import ./course { Course }
import ./search { nearest_int }
import ./shot { Frame, Key, Shot, max_frame, only_delays_marks }
import ./timing { as_frame }
import ./window { any_speed }

// After the first, each beat that's a mark has the shot's own number or a higher one.
pub spec fn are_no_earlier(shot: Shot, beats: [Beat]) -> Bool {
  every at in 1..beats.size {
    beats[at].key < shot.keys.size and is_no_earlier(shot.keys[beats[at].key], beats[at].way)
  }
}

spec fn is_no_earlier(key: Key, way: Way) -> Bool {
  match way {
    :until(frame) => key.frame is some(asked) and frame >= asked
    :takes(frames) => key.takes is some(asked) and frames >= asked
    :shared | :quickest => true
  }
}

// Returns the shot's beats, with numbers that can all be met. If the shot's own can be, those are
// returned. Otherwise some are higher, and none is lower.
pub fn workable_beats(shot: Shot, course: Course) -> List<Beat> {
  claim if succeeds { are_no_earlier(shot, result) }
  claim terminates

  var beats = beats_of(shot), at = 1, is_first_miss = true
  while at < beats.size {
    // Each pass delays a mark, which can only happen so often, or goes on to the next.
    invariant are_no_earlier(shot, beats)
    decreases (beats.sum(beat => max_frame - beat.way.number()), beats.size - at)

    match miss_of(course, beats[at - 1], beats[at]) {
      none => {
        beats[at] = arrive(course, beats[at - 1], beats[at])
        at += 1
      }
      some(:too_soon(least)) => {
        alone = if is_first_miss and spares_other_marks(shot) {
          number_that_works_alone(course, beats[at - 1..], least)
        } else {
          none
        }

        beats[at].delay_to(alone else as_frame(least))
        is_first_miss = false
      }
      some(:too_late) => {
        late = at
        at = mark_to_delay(course, beats[..late + 1])
        beats[at].delay_to(number_to_slow_down(course, beats[at - 1..late + 1]))
        is_first_miss = false
      }
    }
  }

  beats
}

// Returns the shot with each mark's number taken from its beat.
pub fn with_numbers_of(shot: Shot, beats: [Beat]) -> Shot {
  claim if are_no_earlier(shot, beats) { only_delays_marks(shot, result) }

  var keys = shot.keys
  for beat in beats[1..] {
    match beat.way {
      :until(frame) => keys[beat.key].frame = frame
      :takes(frames) => keys[beat.key].takes = frames
      :shared | :quickest => {}
    }
  }

  Shot { ..shot, keys }
}

// In a shot with a hold or a `takes`, a mark is offered more than its earliest if that lets all the
// others stay. In any other shot it's offered its earliest, and they move too.
fn spares_other_marks(shot: Shot) -> Bool { not shot.has_only_frames() }

// A frame only matters much to a speed near the least and the most that a mark's number can be. So
// every number this near to either is tried. Each such distance further in adds one to the step.
const dense_band = 64

// Returns the least number for the second of `beats` with which no other mark has to change. That
// may be above `least`, which reaches it so fast that a later mark could be missed.
fn number_that_works_alone(course: Course, beats: [Beat], least: Int) -> Frame? {
  Leeway { counted_from, most, next_frame } = leeway_of(beats)
  var failed = least - 1, known = KnownWays()
  while failed < most {
    invariant failed >= least - 1
    decreases most - failed

    number = failed + 1 + min(failed - least, most - failed) / dense_band
    missed = miss_with(course, beats, number, edit known) else {
      // One of the numbers that were stepped over may work too.
      return nearest_int(
        failed + 1,
        number,
        lower => miss_with(course, beats, lower, edit known) is none,
      )
    }

    // The crane can't get to the mark itself this late, so it can't any later.
    if missed.at == 1 and missed.miss is :too_late { return none }

    // Ruling out all the higher numbers at once is slow. So it's only tried at the start, and when
    // the next `frame` is left too little time, which a higher number seldom mends.
    crowds_next_frame = missed.at == next_frame and missed.miss is :too_soon(_)
    if (number == least or crowds_next_frame)
        and not might_work_alone(course, beats, counted_from + number, edit known) {
      return none
    }

    failed = number
  }

  none
}

// How far the second of some beats can be delayed by itself.
data Leeway {
  counted_from: Int,  // the frame that its number counts from
  most: Int,          // its highest number that leaves time for the holds and `takes` after it
  next_frame: Int,    // which beat has the `frame` that they have to fit before, if any has
}

fn leeway_of(beats: [Beat]) -> Leeway {
  counted_from = if beats[1].way is :takes(_) { beats[0].departure() } else { 0 }
  next_frame = 2 + (beats[2..].find_where(later => later.way is :until(_)) else beats.size - 2)
  deadline = beats.get(next_frame)?.way.number() else max_frame
  held = beats[1..next_frame].sum(beat => beat.hold)
  taken = beats[2..next_frame].sum(beat => beat.way.number())
  Leeway { counted_from, most: deadline - held - taken - counted_from, next_frame }
}

// `beats` are those that were tried, worked out up to the one that's missed, which is at `at`.
data Missed { beats: List<Beat>, at: Int, miss: Miss }

// Tries a higher number for the second of `beats`, and returns the first mark that's then missed.
fn miss_with(course: Course, beats: [Beat], number: Frame, edit known: KnownWays) -> Missed? {
  var tried = copy beats
  tried[1].delay_to(number)
  (at, miss) = try first_miss(course, edit tried, edit known)
  Missed { beats: tried, at, miss }
}

// Tries all the numbers for the second of `beats` at once, by pairing each of their speeds with
// each frame from `earliest` on. If even that misses a mark, so does each of them.
fn might_work_alone(course: Course, beats: [Beat], earliest: Int, edit known: KnownWays) -> Bool {
  from = Beat { ..beats[0], can_be_later: true }
  latest = arrive(course, from, Beat { ..beats[1], way: :until(max_frame) })
  if latest.windows.is_empty() { return false }

  var tried = copy beats[1..]
  tried[0] = Beat { ..latest, arrival: earliest, can_be_later: true }
  first_miss(course, edit tried, edit known) is none
}

// The last of `beats` is too late, so the crane has to pass the one before it more slowly. Returns
// the mark to delay for that. From rest it's never too late, so this is neither the first nor held.
fn mark_to_delay(course: Course, beats: [Beat]) -> Int {
  at = beats.size - 2
  (from, to) = (beats[at - 1], beats[at])

  // A later frame is no help once its way is as long as it can be, as other ways get the rest.
  is_at_its_longest = is_flexible(from, to)
    and to.arrival - from.departure()
      >= window.lengths(course.leg(from.key, to.key), from.window(), any_speed).most
  if is_at_its_longest { at - 1 } else { at }
}

// Returns the first higher number for the second of `beats` that lets the crane slow down enough
// for the last. It stops short at one from which another mark has to move first.
fn number_to_slow_down(course: Course, beats: [Beat]) -> Frame {
  enough = if (beats[1].way, beats[2].way) is (:until(_), :until(frame)) {
    frame
  } else {
    max_frame
  }

  var known = KnownWays()
  nearest_int(as_frame(beats[1].way.number() + 1), enough, number => {
    missed = miss_with(course, beats, number, edit known) else return true
    missed.at == 1
      or missed.miss is :too_soon(_)
      or mark_to_delay(course, missed.beats[..missed.at + 1]) != 1
  })
}
