// The whole path, cut into cells, with the fastest way along it. It stops at each held key.
// The marks' numbers play no part here, so a refusal's offer has the same course as its shot.
import ./cells { Cap, Cell, Motor }
import ./leg { Leg, fastest_under }
import ./path { Segment }
import ./rooms { Room }
import ./search { nearest }
import ./shot { Places, Shot, max_places }

pub data Course {
  segments: List<Segment>,
  cells: List<Cell>,
  key_boundaries: List<Size>,  // for each key, how many cells come before it
  caps: List<Cap>,             // for each boundary
  fastest: List<F64>,          // the profile of the quickest move
}

// How many times the cells are split where the quickest move needs it.
const refinements = 3

pub fn Course.new(shot: Shot, places: Places = max_places, room: Room = :usual) -> Course {
  motors = rooms.motors(shot, places, room)
  segments = path.fit(shot)
  var course = assemble(shot, segments, segments.map(segment => cells.cut(segment, motors)))
  for _ in 0..refinements { course = refined(shot, course, motors) }
  course.leave_room_to_wait(shot)
  course
}

// A shared way may be given any number of frames, so the crane has to start it slowly enough to
// stop a cell short of the hold. That costs it the braking distance of one very short cell.
fn Course.leave_room_to_wait(edit self, shot: Shot) {
  // Only the way to a hold is ever shared, so this spares such a shot a pass over all its cells.
  if shot.has_only_frames() { return }

  var caps = @fastest, from = 0
  for key in 1..shot.keys.size {
    if shot.is_way_shared(key) {
      leg = @leg(from, key)
      caps[@key_boundaries[from]] = nearest(
        leg.ceiling[0],
        0.0,
        entry => leg.duration(leg.slowest(entry, 0.0)) == F64.infinity(),
      )
    }

    if shot.is_timed(key) { from = key }
  }

  @fastest = fastest_under(@cells, caps)
}

fn refined(shot: Shot, course: Course, motors: [Motor]) -> Course {
  assemble(shot, course.segments, List.filled_by(course.segments.size, key => {
    leg = course.leg(key, key + 1)
    cells.refine(leg.cells, leg.ceiling, course.segments[key], motors)
  }))
}

fn assemble(shot: Shot, segments: [Segment], take cells_by_segment: List<List<Cell>>) -> Course {
  stop = Cap { energy: 0.0, bound: none }
  var all_cells = List<Cell>(), key_boundaries: List<Size> = [0], caps: List<Cap> = [stop]
  for key, segment_cells in take cells_by_segment {
    is_held = shot.keys[key].hold is not none
    if is_held or (key > 0 and path.stops_between(segments[key - 1], segments[key])) {
      caps[all_cells.size] = stop
    }

    for cell in take segment_cells {
      edit cap = caps[all_cells.size]
      if cell.entry_cap.energy < cap.energy { cap = cell.entry_cap }
      caps.push(cell.exit_cap)
      all_cells.push(cell)
    }

    key_boundaries.push(all_cells.size)
  }

  caps[all_cells.size] = stop
  fastest = fastest_under(all_cells, caps.map(cap => cap.energy))
  Course { segments, cells: all_cells, key_boundaries, caps, fastest }
}

pub fn Course.leg(self, from_key: Int, to_key: Int) -> Leg {
  (from, to) = (@key_boundaries[from_key], @key_boundaries[to_key])
  Leg { cells: @cells[from..to], ceiling: @fastest[from..to + 1] }
}
