// Writes a move as CSV: a header, and then one row for each frame.
import csv
import io
import ./safety { SafeMove }
import ./shot { Position, Shot, Units }

spec fn cell_text(track: [Position], frame: Int) -> [u8] {
  claim not result.has(',') and not result.has('\n')

  fixed_point_text(track.get(frame) else 0, 9)
}

// A frame's number, and then each axis's position on that frame, to nine places.
spec fn row_text(tracks: [List<Position>], frame: Int) -> [u8] {
  opaque
  signed_decimal(frame) + tracks.flat_map(track => [','] + cell_text(track, frame))
}

spec fn rows_text(tracks: [List<Position>], frames: Int) -> [u8] {
  range_list(0, frames).flat_map(frame => row_text(tracks, frame) + ['\n'])
}

// Prints the rows if `out` is none.
pub fn write(move: SafeMove, out: Path?) {
  // It prints the header, then one row for each frame, in order, and nothing else.
  claim if succeeds and out is none {
    io.printed() == header(move.shot).bytes + rows_text(move.rows.tracks, move.last_frame() + 1)
  }

  // A file is filled by the same loop, but what it then holds is only tested.
  claim before io.save_or_print(path, _) { identical(path, out) and not io.save_or_print called }
  claim if succeeds { io.save_or_print returned _ }

  write_lines(header(move.shot), move.rows.tracks, move.last_frame() + 1, out)
}

fn write_lines(first: Str, tracks: [List<Position>], frames: Size, out: Path?) {
  proved require every track in tracks { track.size == frames }
  claim if succeeds and out is none { io.printed() == first.bytes + rows_text(tracks, frames) }

  io.save_or_print(out, add => {
    add(first)
    for frame in 0..frames { add(row(tracks, frame)) }
  })
}

fn header(shot: Shot) -> Text {
  claim result == csv.format_row(columns(shot), shot.axes.size + 1, ',') + ['\n']

  var line = ""
  csv.add_exact_row(edit line, columns(shot), ',', :lf)
  line
}

fn columns(shot: Shot) -> List<Text> {
  claim result.size == shot.axes.size + 1 and result[0] == "frame"
  claim every index, axis in shot.axes { result[index + 1] == axis.name }

  ["frame"] + shot.axes.map(axis => axis.name)
}

fn row(tracks: [List<Position>], frame: Int) -> Text {
  claim result == row_text(tracks, frame) + ['\n']

  var line = "{frame}"
  for track in tracks { line.add(",{Units.units(track[frame])}") }
  "{line}\n"
}

// Whoever splits the rows into lines and cells finds exactly one line for each frame, in order,
// with that frame's number and each axis's position. Nothing follows the last line's end.
pub proof fn rows_read_back(tracks: [List<Position>], frames: Size) {
  require every track in tracks { track.size == frames }

  spec lines = rows_text(tracks, frames).parts('\n')
  claim lines.size == frames + 1 and lines[frames].size == 0
  claim every frame in 0..frames {
    cells = lines[frame].parts(',')
    cells.size == tracks.size + 1
      and parsed_int(cells[0]) == frame
      and every index, track in tracks { cells[index + 1] == fixed_point_text(track[frame], 9) }
  }

  lines_of_rows(tracks, frames, [])
  prove every frame in 0..frames {
    lines[frame].parts(',')
        == [signed_decimal(frame)] + tracks.map(track => cell_text(track, frame))
      and parsed_int(signed_decimal(frame)) == frame
  } by {
    cells_of_row(tracks, frame)
  }
}

proof fn lines_of_rows(tracks: [List<Position>], frames: Int, rest: [u8]) {
  require frames >= 0
  claim (rows_text(tracks, frames) + rest).parts('\n')
    == range_list(0, frames).map(frame => row_text(tracks, frame)) + rest.parts('\n')

  if frames > 0 {
    last = row_text(tracks, frames - 1)
    lines_of_rows(tracks, frames - 1, last + ['\n'] + rest)
    cells_of_row(tracks, frames - 1)
  }
}

proof fn cells_of_row(tracks: [List<Position>], frame: Int) {
  claim not row_text(tracks, frame).has('\n')
  claim row_text(tracks, frame).parts(',')
    == [signed_decimal(frame)] + tracks.map(track => cell_text(track, frame))

  if tracks.last() is some(last) {
    others = tracks[..tracks.size - 1]
    cells_of_row(others, frame)
    prove row_text(tracks, frame) == row_text(others, frame) + [','] + cell_text(last, frame)
  }
}
