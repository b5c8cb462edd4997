// Helpers for the tests of every module that plan a whole shot. `plan` checks its own rows against
// the limits, the marks and the keys, and panics if they fail. So a test that only calls it still
// tests those rules.
import ./planner { Outcome, plan }
import ./safety { SafeMove }
import ./shot { Places, Position, Shot }

pub fn move_for(shot: Shot, places: Places = 9) -> SafeMove {
  :ready(move, _) = plan(shot, places) else panic("the shot was refused")
  move
}

pub fn move_or_offer(shot: Shot, places: Places = 9) -> SafeMove {
  match plan(shot, places) {
    :ready(move, _) | :too_soon(move) => move
  }
}

// If the shot was refused, its offer keeps every `frame` and lowers none. It's then accepted with
// the rows that it was checked with, unless its nine-place rows will do for fewer places.
pub fn check_any_offer(asked: Shot, outcome: Outcome) {
  :too_soon(offer) = outcome else return
  for index, key in asked.keys {
    offered = offer.shot.keys[index].frame
    expect if key.frame is some(frame) { (offered else -1) >= frame } else { offered is none }
  }

  places = offer.rows.places
  move = move_for(offer.shot, places)
  expect move.rows == offer.rows
    or (places < 9 and move.rows.tracks == rounded_tracks(move_for(offer.shot), places))
}

pub fn check_met_or_offered(asked: Shot, places: Places = 9) {
  check_any_offer(asked, plan(asked, places))
}

// A plain version of the rounding.
pub fn rounded_tracks(move: SafeMove, places: Places) -> List<List<Position>> {
  unit = 10.pow(9 - places)
  var tracks = move.rows.tracks
  for edit track in tracks {
    for edit at in track { at = at.sign() * ((at.abs() + unit / 2) / unit * unit) }
  }

  tracks
}
