// The cue sheet, which says when the crane gets to each key and when it leaves.
import csv
import io
import ./safety { SafeMove }
import ./shot { Key }

const header = "key,name,arrives,leaves\n"

pub data Cue { arrives: Size, leaves: Size }

spec fn has_row_on_key(move: SafeMove, key: Int, frame: Int) -> Bool {
  every index, axis in move.shot.axes {
    move.rows.tracks.get(index) is some(track)
      and track.get(frame) is some(position)
      and axis.keys.get(key) == position
  }
}

// A timed key's cue is its checked arrival and its hold. Any other's is its checked arrival, or the
// first of the rows just before that which are already on it. The crane left the last key at
// `left`.
spec fn is_cue_for(move: SafeMove, key: Int, left: Int, cue: Cue) -> Bool {
  opaque
  0 <= key < move.shot.keys.size and key < move.rows.arrivals.size and {
    arrival = move.rows.arrivals[key]
    left <= cue.arrives <= arrival
      and cue.leaves == cue.arrives + (move.shot.keys[key].hold else 0)
      and (every frame in cue.arrives..arrival { has_row_on_key(move, key, frame) })
      and if move.shot.is_timed(key) {
        cue.arrives == arrival
      } else {
        cue.arrives == left or not has_row_on_key(move, key, cue.arrives - 1)
      }
  }
}

spec fn are_cues_for(move: SafeMove, all: [Cue]) -> Bool {
  every key, cue in all {
    is_cue_for(move, key, if key == 0 { 0 } else { all[key - 1].leaves }, cue)
  }
}

pub fn find(move: SafeMove) -> List<Cue> {
  claim result.size == move.shot.keys.size and are_cues_for(move, result)

  var found = List<Cue>(), left = 0
  for key in 0..move.shot.keys.size {
    invariant left == if key == 0 { 0 } else { found[key - 1].leaves }

    cue = cue_for(move, key, left)
    left = cue.leaves
    found.push(cue)
  }

  found
}

fn cue_for(move: SafeMove, key: Size, left: Size) -> Cue {
  require key < move.shot.keys.size, left <= move.rows.arrivals[key]
  claim is_cue_for(move, key, left, result)
  claim result.leaves <= move.rows.arrivals[key] + move.shot.keys[key].frames_held()

  // The solver's arrival comes from floats, and the rows may be on the key before it.
  var arrives = move.rows.arrivals[key]
  if not move.shot.is_timed(key) {
    while arrives > left and is_on_key(move, key, arrives - 1) { arrives -= 1 }
  }

  Cue { arrives, leaves: arrives + move.shot.keys[key].frames_held() }
}

fn is_on_key(move: SafeMove, key: Int, frame: Int) -> Bool {
  claim result == has_row_on_key(move, key, frame)

  for index, axis in move.shot.axes {
    if move.rows.tracks[index][frame] != axis.keys[key] { return false }
  }

  true
}

pub fn print(move: SafeMove) {
  // It prints the header, then one line for each key, in order, and nothing else.
  claim if succeeds {
    io.printed() == header.bytes + lines_text(move.shot.keys, find(move), move.shot.keys.size)
  }

  io.write_stdout(sheet_text(move.shot.keys, find(move)))
}

// The lines for the first `count` keys.
spec fn lines_text(keys: [Key], all: [Cue], count: Int) -> [u8] {
  if not (0 < count <= keys.size and count <= all.size) { return [] }
  lines_text(keys, all, count - 1) + line(count, keys[count - 1].name, all[count - 1]).bytes
}

fn sheet_text(keys: [Key], all: [Cue]) -> Text {
  require all.size == keys.size
  claim result == header.bytes + lines_text(keys, all, keys.size)

  var text: Text = header
  for key, cue in all { text.add(line(key + 1, keys[key].name, cue)) }

  text
}

fn line(number: Int, name: Text?, cue: Cue) -> Text {
  var text = ""
  csv.add_exact_row(
    edit text,
    ["{number}", name else "", "{cue.arrives}", "{cue.leaves}"],
    ',',
    :lf,
  )
  text
}
