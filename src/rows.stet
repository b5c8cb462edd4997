// The rows that the solver proposes, and the frame on which each axis gets to each key in them.
import ./fine_keys { is_passed_between_rows }
import ./shot { Axis, Places, Position, Shot, fits, grain, max_places }

// An *arrival* is the frame by which the solver has the crane on a key or past it. The rows may be
// on the key sooner, if it's repeated or what's left to go is too little for them to show. The
// positions are already rounded to `places`, so what's checked is what's written.
pub data Rows {
  arrivals: List<Size>,          // for each key
  tracks: List<List<Position>>,  // for each axis, its position on each frame
  places: Places = max_places,
}

pub fn Rows.round_to(edit self, places: Places) {
  require @places == max_places  // Rounding twice can give another number.
  claim @places == places and @tracks.size == (old @tracks).size
  claim every index, track in @tracks { track.size == (old @tracks)[index].size }

  @places = places
  if places == max_places { return }

  for edit track in @tracks {
    for edit position in track { position = rounded(position, places) }
  }
}

fn rounded(position: Position, places: Places) -> Position {
  // It's the nearest number that has that many places.
  claim fits(result, places) and 2 * (result - position).abs() <= grain(places)

  grains = position.mul_div(1, grain(places), :half_up) else panic("it's no larger than it was")
  grains * grain(places)
}

expect rounded(1_249_999_999, 1) == 1_200_000_000
expect rounded(-1_250_000_001, 1) == -1_300_000_000
expect rounded(-499_999_999, 0) == 0
expect rounded(999_999_999_999_999_999, each(0..9)) == 1_000_000_000_000_000_000

// An axis's own arrivals are the crane's, but for the keys that it passes between rows. Rounding
// can put it past those early or late, so it gets to each on its first row that's past it.
pub spec fn own_arrivals(shot: Shot, rows: Rows, index: Int) -> [Size] {
  axis = shot.axes.get(index) else return []
  track = rows.tracks.get(index) else return []
  range_list(0, shot.keys.size).map(key => own_arrival(shot, rows, axis, track, key))
}

spec fn own_arrival(shot: Shot, rows: Rows, axis: Axis, track: [Position], key: Int) -> Size {
  latest = end_of_run(shot, rows, axis, key)
  if not is_passed_between_rows(shot, axis, key, rows.places) { return latest }
  first_past(axis, track, key, own_arrival(shot, rows, axis, track, key - 1), latest)
}

// The crane's arrival at the first key from `key` on that the axis doesn't pass between rows. The
// axis goes one way until then.
spec fn end_of_run(shot: Shot, rows: Rows, axis: Axis, key: Int) -> Size {
  decreases max(axis.keys.size - key, 0)

  if is_passed_between_rows(shot, axis, key, rows.places) {
    end_of_run(shot, rows, axis, key + 1)
  } else {
    rows.arrivals.get(key) else 0
  }
}

// The first frame from `from` on whose row is past the key, or else `to`.
spec fn first_past(axis: Axis, track: [Position], key: Int, from: Size, to: Size) -> Size {
  is_short = 0 < key < axis.keys.size
    and track.get(from) is some(at)
    and (at < axis.keys[key]) == (axis.keys[key - 1] < axis.keys[key])
  if from < to and is_short { first_past(axis, track, key, from + 1, to) } else { from }
}

// Returns the own arrivals of the axis at `index`.
pub fn Rows.arrivals_of(self, shot: Shot, index: Int) -> List<Size> {
  require @arrivals.size == shot.keys.size
  claim result == own_arrivals(shot, self, index)

  (axis, track) = (shot.axes[index], @tracks[index])

  // Going backward finds the latest that each can be, and going forward finds its row.
  var own = @arrivals
  for key in reverse 0..own.size {
    invariant every at, frame in own {
      frame == if at >= key { end_of_run(shot, self, axis, at) } else { @arrivals[at] }
    }

    if fine_keys.kind_of(shot, axis, key, @places) is :straight { own[key] = own[key + 1] }
  }

  for key in 0..own.size {
    invariant every at, frame in own {
      frame
        == if at < key {
          own_arrival(shot, self, axis, track, at)
        } else {
          end_of_run(shot, self, axis, at)
        }
    }

    if fine_keys.kind_of(shot, axis, key, @places) is :straight {
      own[key] = find_first_past(axis, track, key, own[key - 1], own[key])
    }
  }

  own
}

fn find_first_past(axis: Axis, track: [Position], key: Int, from: Size, to: Size) -> Size {
  require 0 < key < axis.keys.size
  claim result == first_past(axis, track, key, from, to)

  (goal, is_rising) = (axis.keys[key], axis.keys[key - 1] < axis.keys[key])
  var frame = from
  while frame < min(to, track.size) and (track[frame] < goal) == is_rising { frame += 1 }

  frame
}
