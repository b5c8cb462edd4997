// Writes a move as CSV: a header, and then one row for each frame.
import csv
import decimal
import io
import ./safety { SafeMove }
import ./shot { Places, Position, Shot, grain }

spec fn cell_text(track: [Position], places: Places, frame: Int) -> [u8] {
  claim not result.has(',') and not result.has('\n')

  fixed_point_text((track.get(frame) else 0) / grain(places), places)
}

// A frame's number, and then each axis's position on that frame, with exactly `places` places.
spec fn row_text(tracks: [List<Position>], places: Places, frame: Int) -> [u8] {
  opaque
  signed_decimal(frame) + tracks.flat_map(track => [','] + cell_text(track, places, frame))
}

spec fn rows_text(tracks: [List<Position>], places: Places, frames: Int) -> [u8] {
  range_list(0, frames).flat_map(frame => row_text(tracks, places, frame) + ['\n'])
}

// Prints the rows if `out` is none.
pub fn write(move: SafeMove, out: Path?) {
  // It prints the header, then one row for each frame, in order, and nothing else.
  claim if succeeds and out is none {
    io.printed()
      == header(move.shot).bytes
        + rows_text(move.rows.tracks, move.rows.places, move.last_frame() + 1)
  }

  // A file is filled by the same loop, but what it then holds is only tested.
  claim before io.save_or_print(path, _) { identical(path, out) and not io.save_or_print called }
  claim if succeeds { io.save_or_print returned _ }

  write_lines(header(move.shot), move.rows.tracks, move.rows.places, move.last_frame() + 1, out)
}

fn write_lines(first: Str, tracks: [List<Position>], places: Places, frames: Size, out: Path?) {
  proved require every track in tracks { track.size == frames }
  claim if succeeds and out is none {
    io.printed() == first.bytes + rows_text(tracks, places, frames)
  }

  io.save_or_print(out, add => {
    add(first)
    for frame in 0..frames { add(row(tracks, places, frame)) }
  })
}

fn header(shot: Shot) -> Text {
  claim result == csv.format_row(columns(shot), shot.axes.size + 1, ',') + ['\n']

  var line = ""
  csv.add_exact_row(edit line, columns(shot), ',', :lf)
  line
}

fn columns(shot: Shot) -> List<Text> {
  claim result.size == shot.axes.size + 1 and result[0] == "frame"
  claim every index, axis in shot.axes { result[index + 1] == axis.name }

  ["frame"] + shot.axes.map(axis => axis.name)
}

fn row(tracks: [List<Position>], places: Places, frame: Int) -> Text {
  claim result == row_text(tracks, places, frame) + ['\n']

  var line = "{frame}"
  for track in tracks { line.add(",{position_text(track[frame], places)}") }
  "{line}\n"
}

fn position_text(position: Position, places: Places) -> Text {
  claim result == fixed_point_text(position / grain(places), places)

  // There are exactly that many digits after the point, or no point if there are to be none.
  claim if places == 0 {
    not result.bytes.has('.')
  } else {
    result.bytes.parts('.').size == 2 and result.bytes.parts('.')[1].size == places
  }

  // Only a number that's written as less than zero has a minus sign.
  claim result.bytes.has('-') == (position <= -grain(places))

  decimal.text(position / grain(places), places)
}

expect position_text(-50_000_000, 3) == "-0.050"
expect position_text(-4_000_000_000, 0) == "-4"
expect position_text(0, 2) == "0.00"
expect position_text(-1_123_456_789, 9) == "-1.123456789"

// The motor is sent the very position that was checked: its digits drop nothing.
pub proof fn nothing_is_lost_in_writing(move: SafeMove, index: Size, frame: Size) {
  require index < move.rows.tracks.size, frame < move.rows.tracks[index].size

  spec position = move.rows.tracks[index][frame]
  claim position / grain(move.rows.places) * 1_000_000_000 == position * pow10(move.rows.places)
}

// Whoever splits the rows into lines and cells finds exactly one line for each frame, in order,
// with that frame's number and each axis's position. Nothing follows the last line's end.
pub proof fn rows_read_back(tracks: [List<Position>], places: Places, frames: Size) {
  require every track in tracks { track.size == frames }

  spec lines = rows_text(tracks, places, frames).parts('\n')
  claim lines.size == frames + 1 and lines[frames].size == 0
  claim every frame in 0..frames {
    cells = lines[frame].parts(',')
    cells.size == tracks.size + 1
      and parsed_int(cells[0]) == frame
      and every index, track in tracks {
        cells[index + 1] == position_text(track[frame], places).bytes
      }
  }

  lines_of_rows(tracks, places, frames, [])
  prove every frame in 0..frames {
    lines[frame].parts(',')
        == [signed_decimal(frame)] + tracks.map(track => cell_text(track, places, frame))
      and parsed_int(signed_decimal(frame)) == frame
  } by {
    cells_of_row(tracks, places, frame)
  }
}

proof fn lines_of_rows(tracks: [List<Position>], places: Places, frames: Int, rest: [u8]) {
  require frames >= 0
  claim (rows_text(tracks, places, frames) + rest).parts('\n')
    == range_list(0, frames).map(frame => row_text(tracks, places, frame)) + rest.parts('\n')

  if frames > 0 {
    last = row_text(tracks, places, frames - 1)
    lines_of_rows(tracks, places, frames - 1, last + ['\n'] + rest)
    cells_of_row(tracks, places, frames - 1)
  }
}

proof fn cells_of_row(tracks: [List<Position>], places: Places, frame: Int) {
  claim not row_text(tracks, places, frame).has('\n')
  claim row_text(tracks, places, frame).parts(',')
    == [signed_decimal(frame)] + tracks.map(track => cell_text(track, places, frame))

  if tracks.last() is some(last) {
    others = tracks[..tracks.size - 1]
    cells_of_row(others, places, frame)
    prove row_text(tracks, places, frame)
      == row_text(others, places, frame) + [','] + cell_text(last, places, frame)
  }
}
