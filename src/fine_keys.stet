// Decides which keys may have more decimal places than the rows. Such a key is *fine*. It's never
// rounded for the operator, so no row can be exactly on it.
import ./shot { Axis, Places, Shot, fits }

// The operator has to round this axis's position at the key.
pub data KeyTooFine { key: Size, axis: Text }

// What one axis's position at a key means for the rows.
pub type Kind =
  | not_fine
  | needs_row  // It's timed or the last, so it's never allowed.
  | straight   // The axis goes straight on through it, so it's always allowed.
  | turn       // The axis turns or stops there. It's allowed unless rows miss it or go beyond it.

// No row can be on such a key, and none has to be: it isn't timed, and the axis goes straight on.
pub spec fn is_passed_between_rows(shot: Shot, axis: Axis, key: Int, places: Places) -> Bool {
  0 < key < axis.keys.size - 1 and key < shot.keys.size and {
    (before, at, after) = (axis.keys[key - 1], axis.keys[key], axis.keys[key + 1])
    not shot.is_timed(key) and not fits(at, places) and min(before, after) < at < max(before, after)
  }
}

pub fn kind_of(shot: Shot, axis: Axis, key: Int, places: Places) -> Kind {
  claim (result is :straight) == is_passed_between_rows(shot, axis, key, places)

  if fits(axis.keys[key], places) { return :not_fine }
  if shot.is_timed(key) or key == axis.keys.size - 1 { return :needs_row }

  (before, at, after) = (axis.keys[key - 1], axis.keys[key], axis.keys[key + 1])
  if before < at < after or before > at > after { :straight } else { :turn }
}

// Returns the first key that's too fine whatever the move is.
pub fn first_needing_row(shot: Shot, places: Places) -> KeyTooFine? {
  for key in 0..shot.keys.size {
    for axis in shot.axes {
      if kind_of(shot, axis, key, places) is :needs_row {
        return KeyTooFine { key, axis: axis.name }
      }
    }
  }

  none
}

// Returns the keys that are too fine for some moves and not for others.
pub fn turns(shot: Shot, axis: Axis, places: Places) -> List<Int> {
  List
    .filled_by(shot.keys.size, key => key)
    .filter(key => kind_of(shot, axis, key, places) is :turn)
}
