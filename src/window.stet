// How the speeds at the two ends of a leg, and the frames that it takes, limit each other.
import ./leg { Leg }
import ./search { nearest }
import ./shot { max_frame }
import ./timing { frame_after }

// A range of energies.
pub data Window { low: F64, high: F64 }

pub const at_rest = Window { low: 0.0, high: 0.0 }
pub const any_speed = Window { low: 0.0, high: F64.infinity() }

// The whole numbers of frames that a leg can take. There are none if `fewest` is above `most`.
pub data Lengths { fewest: Int, most: Int }

// This is more frames than any leg is asked to take.
const forever = max_frame + 1

// The crane has to be able to get from `entry` to `exit` at all.
pub fn lengths(leg: Leg, entry: Window, exit: Window) -> Lengths {
  if leg.cells.is_empty() { return Lengths { fewest: 0, most: forever } }

  Lengths {
    fewest: frame_after(leg.duration(leg.fastest(entry.high, exit.high))),
    most: most_frames(leg, entry.low, exit.low),
  }
}

fn most_frames(leg: Leg, entry: F64, exit: F64) -> Int {
  leg.duration(leg.slowest(entry, exit)).floor().to_int_clamped(0, forever)
}

// Returns the energies with which the leg can end, if it takes `frames`. A lower exit makes the
// fastest way take longer, and a higher one cuts the slowest way short.
pub fn exits(leg: Leg, entry: Window, frames: F64) -> Window {
  most = leg.fastest(entry.high, F64.infinity())[leg.cells.size]
  least = min(most, leg.slowest(entry.low, 0.0)[leg.cells.size])
  low = nearest(least, most, exit => leg.duration(leg.fastest(entry.high, exit)) <= frames)
  high = nearest(most, low, exit => leg.duration(leg.slowest(entry.low, exit)) >= frames)
  Window { low, high }
}

// Returns the energies with which the leg can start, if it's to take `frames` and end in `exit`.
pub fn entries(leg: Leg, exit: Window, frames: F64) -> Window {
  most = leg.fastest(F64.infinity(), exit.high)[0]
  least = min(most, leg.slowest(0.0, exit.low)[0])
  low = nearest(least, most, entry => leg.duration(leg.fastest(entry, exit.high)) <= frames)
  high = nearest(most, low, entry => leg.duration(leg.slowest(entry, exit.low)) >= frames)
  Window { low, high }
}

// Returns windows that together hold the exits for all of these lengths. On a leg of a few frames,
// one more changes the speed so much that there are gaps between them.
pub fn all_exits(leg: Leg, entry: Window, allowed: Lengths) -> List<Window> {
  var found = List<Window>(), frames = allowed.fewest
  while frames <= allowed.most {
    exit = exits(leg, entry, F64(frames))
    found.push(exit)
    if frames == allowed.most or leg.cells.is_empty() { break }

    // This skips to the last length whose window overlaps this one. Those between add nothing.
    frames = max(frames + 1, min(most_frames(leg, entry.low, exit.low), allowed.most))
  }

  found
}

// Joins the windows that overlap, and sorts them from the slowest to the fastest.
pub fn merged(windows: [Window]) -> List<Window> {
  var joined = List<Window>()
  for window in windows.sorted_by(window => window.low) {
    if edit joined.last() is some(last) and window.low <= last.high {
      last.high = max(last.high, window.high)
    } else {
      joined.push(window)
    }
  }

  joined
}
