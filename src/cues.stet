// The cue sheet, which says when the crane gets to each key and when it leaves.
import csv
import io
import ./safety { SafeMove }

pub data Cue { arrives: Size, leaves: Size }

// Returns a cue for each key.
pub fn find(move: SafeMove) -> List<Cue> {
  var found = List<Cue>(), left = 0
  for index in 0..move.shot.keys.size {
    var arrives = move.rows.arrivals[index]

    // The solver's arrival comes from floats, and the rows may be on the key before it.
    if not move.shot.is_timed(index) {
      while arrives > left and is_on_key(move, index, arrives - 1) { arrives -= 1 }
    }

    left = arrives + move.shot.keys[index].frames_held()
    found.push(Cue { arrives, leaves: left })
  }

  found
}

fn is_on_key(move: SafeMove, key: Int, frame: Int) -> Bool {
  for index, axis in move.shot.axes {
    if move.rows.tracks[index][frame] != axis.keys[key] { return false }
  }

  true
}

pub fn print(move: SafeMove) {
  var text = "key,name,arrives,leaves\n"
  for index, cue in find(move) {
    name = move.shot.keys[index].name else ""
    csv.add_exact_row(edit text, ["{index + 1}", name, "{cue.arrives}", "{cue.leaves}"], ',', :lf)
  }

  io.write_stdout(text)
}
