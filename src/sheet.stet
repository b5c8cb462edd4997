// Writes a move as CSV: a header, and then one row for each frame.
import csv
import io
import ./safety { SafeMove }
import ./shot { Units }

pub fn write(move: SafeMove, add: fn([u8]) fails io.Error) fails io.Error {
  var header = csv.Writer.for_programs(',', :lf)
  header.write_cell("frame")
  for axis in move.shot.axes { header.write_cell(axis.name) }
  header.end_row()
  add(header.take_text())

  for frame in 0..=move.last_frame() {
    var row = "{frame}"
    for track in move.rows.tracks { row.add(",{Units.units(track[frame])}") }
    add("{row}\n")
  }
}
