// Decides whether the marks can be met, and if not, which higher numbers can.
import ./beat { Beat, Way, arrive, beats_of, first_miss, is_flexible, miss_of }
import ./course { Course }
import ./search { nearest_int }
import ./shot { Frame, Key, Shot, max_frame }
import ./timing { as_frame }
import ./window { any_speed }

// After the first, each beat that's a mark has the shot's own number or a higher one.
pub spec fn are_no_earlier(shot: Shot, beats: [Beat]) -> Bool {
  every at in 1..beats.size {
    beats[at].key < shot.keys.size and is_no_earlier(shot.keys[beats[at].key], beats[at].way)
  }
}

spec fn is_no_earlier(key: Key, way: Way) -> Bool {
  match way {
    :until(frame) => key.frame is some(asked) and frame >= asked
    :takes(frames) => key.takes is some(asked) and frames >= asked
    :shared | :quickest => true
  }
}

// Returns the shot's beats, with numbers that can all be met. If the shot's own can be, those are
// returned. Otherwise some are higher, and none is lower.
pub fn workable_beats(shot: Shot, course: Course) -> List<Beat> {
  claim if succeeds { are_no_earlier(shot, result) }
  claim terminates

  var beats = beats_of(shot), at = 1
  while at < beats.size {
    // Each pass delays a mark, which can only happen so often, or goes on to the next.
    invariant are_no_earlier(shot, beats)
    decreases (beats.sum(beat => max_frame - beat.way.number()), beats.size - at)

    match miss_of(course, beats[at - 1], beats[at]) {
      none => {
        beats[at] = arrive(course, beats[at - 1], beats[at])
        at += 1
      }
      some(:too_soon(least)) => beats[at].delay_to(as_frame(least))
      some(:too_late) => {
        late = at
        at = mark_to_delay(course, beats[..late + 1])
        beats[at].delay_to(number_to_slow_down(course, beats[at - 1..late + 1]))
      }
    }
  }

  beats
}

// The last of `beats` is too late, so the crane has to pass the one before it more slowly. Returns
// the mark to delay for that. From rest it's never too late, so this is neither the first nor held.
fn mark_to_delay(course: Course, beats: [Beat]) -> Int {
  at = beats.size - 2
  (from, to) = (beats[at - 1], beats[at])

  // A later frame is no help once its way is as long as it can be, as other ways get the rest.
  is_at_its_longest = is_flexible(from, to)
    and to.arrival - from.departure()
      >= window.lengths(course.leg(from.key, to.key), from.window(), any_speed).most
  if is_at_its_longest { at - 1 } else { at }
}

// Returns the first higher number for the second of `beats` that lets the crane slow down enough
// for the last. It stops short at one from which another mark has to move first.
fn number_to_slow_down(course: Course, beats: [Beat]) -> Frame {
  enough = if (beats[1].way, beats[2].way) is (:until(_), :until(frame)) {
    frame
  } else {
    max_frame
  }

  nearest_int(as_frame(beats[1].way.number() + 1), enough, number => {
    var tried = copy beats
    tried[1].delay_to(number)
    (at, miss) = first_miss(course, edit tried) else return true
    at == 1 or miss is :too_soon(_) or mark_to_delay(course, tried[..at + 1]) != 1
  })
}
