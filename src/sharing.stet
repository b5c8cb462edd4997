// Shares out the frames before a `frame` among the free ways that lead up to it.
//
// Each of those ways but the last ends at a hold, so they don't affect each other's speeds, and can
// take as long as they like (see src/course.stet). The last ends at the mark, perhaps at speed.
import ./beat { Beat, arrive }
import ./course { Course }
import ./window { Lengths, Window, any_speed }

// Gives each shared way a length, which leaves one window at each beat. The beats are
// `schedule.workable_beats`, so some sharing meets them.
pub fn settle(course: Course, take beats: List<Beat>) -> List<Beat> {
  first = beats.find_where(beat => beat.way is :shared) else return beats
  onward = onward_windows(course, beats, first)
  for at in first..beats.size {
    if beats[at].way is :shared {
      count = beats[at..].find_where(beat => beat.way is :until(_))
        else panic("a shared way comes before a frame")
      share_out(course, edit beats[at - 1..at + count + 1], onward[at + count])
    }

    beats[at] = arrive(course, beats[at - 1], beats[at])
  }

  beats
}

// Returns the energies at each beat from which all the later marks can be met. It leaves out the
// beats up to `first`, and those between a shared way and its frame, which nothing asks about.
fn onward_windows(course: Course, beats: [Beat], first: Int) -> List<Window> {
  var onward = List.filled(beats.size, any_speed), spare = 0
  for at in reverse first + 1..beats.size {
    (from, to) = (beats[at - 1], beats[at])
    leg = course.leg(from.key, to.key)
    frames = to.arrival - from.departure()
    if from.can_be_later {
      if to.way is :until(_) {
        spare = frames - window.lengths(leg, from.window(), onward[at]).fewest
      }
    } else if to.way is not :quickest {
      // The crane can start a shared way most slowly if that gets all of the spare frames.
      longest = if to.way is :shared { frames + spare } else { frames }
      onward[at - 1] = window.entries(leg, onward[at], F64(longest))
    }
  }

  onward
}

// The first of `beats` is settled, and the last is the next with a frame, to be passed within
// `exit`. This turns each shared way between them into a `takes`.
fn share_out(course: Course, edit beats: [Beat], exit: Window) {
  last = beats.size - 1
  var needs = List<Int>(), frames = beats[last].arrival - beats[0].departure()
  for at in 1..last {
    frames -= beats[at].hold
    if beats[at].way is :takes(fixed) {
      frames -= fixed
    } else {
      needs.push(lengths_to(course, beats, at, any_speed).fewest)
    }
  }

  final = lengths_to(course, beats, last, exit)
  var shares = in_proportion(frames, needs + [final.fewest])
  if shares[needs.size] > final.most { shares = in_proportion(frames - final.most, needs) }

  var next = 0
  for edit beat in beats[1..last] {
    if beat.way is :shared {
      beat.way = :takes(shares[next])
      next += 1
    }
  }
}

fn lengths_to(course: Course, beats: [Beat], at: Int, exit: Window) -> Lengths {
  window.lengths(course.leg(beats[at - 1].key, beats[at].key), beats[at - 1].window(), exit)
}

// Rounds each share down, and gives the frames that are left to the largest fractions. If no way
// needs a frame then the crane is standing still, and does its waiting on the last.
fn in_proportion(frames: Int, needs: [Int]) -> List<Int> {
  require needs.size > 0, frames >= needs.sum()

  total = needs.sum()
  if total == 0 { return List.filled(needs.size - 1, 0) + [frames] }

  var shares = needs.map(need => frames * need / total)
  ways = List.filled_by(needs.size, way => way).sorted_by(way => -(frames * needs[way] % total))
  for way in ways[..frames - shares.sum()] { shares[way] += 1 }
  shares
}
