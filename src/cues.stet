// The cue sheet, which says when the crane gets to each key and when it leaves.
import csv
import io
import ./rows { own_arrivals }
import ./safety { SafeMove }
import ./shot { Key }

const header = "key,name,arrives,leaves\n"

pub data Cue { arrives: Size, leaves: Size }

// An axis has reached a key from its checked arrival on, and on the rows just before that which are
// already on the key.
spec fn has_reached(move: SafeMove, index: Int, key: Int, frame: Int) -> Bool {
  own_arrivals(move.shot, move.rows, index).get(key) is some(arrival)
    and move.rows.tracks.get(index) is some(track)
    and move.shot.axes.get(index) is some(axis)
    and every later in frame..arrival { track.get(later) == axis.keys.get(key) }
}

// A timed key's cue is its checked arrival and its hold. Any other's is the first frame on which
// every axis has reached it. The crane left the last key at `left`.
spec fn is_cue_for(move: SafeMove, key: Int, left: Int, cue: Cue) -> Bool {
  opaque
  0 <= key < move.shot.keys.size
    and key < move.rows.arrivals.size
    and left <= cue.arrives
    and cue.leaves == cue.arrives + (move.shot.keys[key].hold else 0)
    and if move.shot.is_timed(key) {
      cue.arrives == move.rows.arrivals[key]
    } else {
      (every index in 0..move.shot.axes.size { has_reached(move, index, key, cue.arrives) })
        and (cue.arrives == left or any index in 0..move.shot.axes.size {
          not has_reached(move, index, key, cue.arrives - 1)
        })
    }
}

spec fn are_cues_for(move: SafeMove, all: [Cue]) -> Bool {
  every key, cue in all {
    is_cue_for(move, key, if key == 0 { 0 } else { all[key - 1].leaves }, cue)
  }
}

pub fn find(move: SafeMove) -> List<Cue> {
  claim result.size == move.shot.keys.size and are_cues_for(move, result)

  own = List.filled_by(move.shot.axes.size, index => move.rows.arrivals_of(move.shot, index))
  var found = List<Cue>(), left = 0
  for key in 0..move.shot.keys.size {
    invariant left == if key == 0 { 0 } else { found[key - 1].leaves }
    invariant found.size == key and are_cues_for(move, found)  // This shortens the proof's search.

    // No cue is later than the axes' arrival, so the crane has left each key by the next one's.
    invariant key == 0 or is_by_arrival(move, key - 1, found[key - 1].arrives)

    cue = cue_for(move, own, key, left)
    left = cue.leaves
    found.push(cue)
  }

  found
}

// The last axis to reach the key gets there on `frame` or later.
spec fn is_by_arrival(move: SafeMove, key: Int, frame: Int) -> Bool {
  any index in 0..move.shot.axes.size {
    own_arrivals(move.shot, move.rows, index).get(key) is some(arrival) and frame <= arrival
  }
}

spec fn are_own_arrivals(move: SafeMove, own: [List<Size>]) -> Bool {
  own.size == move.shot.axes.size
    and every index, arrivals in own { arrivals == own_arrivals(move.shot, move.rows, index) }
}

fn cue_for(move: SafeMove, own: [List<Size>], key: Size, left: Size) -> Cue {
  require key < move.shot.keys.size
  proved require are_own_arrivals(move, own), is_by_arrival(move, key, left)
  claim is_cue_for(move, key, left, result)
  claim is_by_arrival(move, key, result.arrives)

  arrives = if move.shot.is_timed(key) {
    move.rows.arrivals[key]
  } else {
    first_frame_at(move, own, key, left)
  }

  Cue { arrives, leaves: arrives + move.shot.keys[key].frames_held() }
}

// Returns the first frame from `left` on by which every axis has reached the key.
fn first_frame_at(move: SafeMove, own: [List<Size>], key: Size, left: Size) -> Size {
  require key < move.shot.keys.size
  proved require are_own_arrivals(move, own)
  claim result >= left
  claim every index in 0..move.shot.axes.size { has_reached(move, index, key, result) }
  claim result == left
    or any index in 0..move.shot.axes.size { not has_reached(move, index, key, result - 1) }
  claim result == left or is_by_arrival(move, key, result)

  var arrives = left
  for index, axis in move.shot.axes {
    // The solver's arrival comes from floats, and the rows may be on the key before it.
    var frame = own[index][key]
    while frame > arrives and move.rows.tracks[index][frame - 1] == axis.keys[key] { frame -= 1 }
    arrives = max(arrives, frame)
  }

  arrives
}

pub fn print(move: SafeMove) {
  // It prints the header, then one line for each key, in order, and nothing else.
  claim if succeeds {
    io.printed() == header.bytes + lines_text(move.shot.keys, find(move), move.shot.keys.size)
  }

  io.write_stdout(sheet_text(move.shot.keys, find(move)))
}

// The lines for the first `count` keys.
spec fn lines_text(keys: [Key], all: [Cue], count: Int) -> [u8] {
  if not (0 < count <= keys.size and count <= all.size) { return [] }
  lines_text(keys, all, count - 1) + line(count, keys[count - 1].name, all[count - 1]).bytes
}

fn sheet_text(keys: [Key], all: [Cue]) -> Text {
  require all.size == keys.size
  claim result == header.bytes + lines_text(keys, all, keys.size)

  var text: Text = header
  for key, cue in all { text.add(line(key + 1, keys[key].name, cue)) }

  text
}

fn line(number: Int, name: Text?, cue: Cue) -> Text {
  var text = ""
  csv.add_exact_row(
    edit text,
    ["{number}", name else "", "{cue.arrives}", "{cue.leaves}"],
    ',',
    :lf,
  )
  text
}
