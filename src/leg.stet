// The forward and backward passes. A *profile* lists an energy for each boundary between cells.
// The higher or the lower of two allowed profiles, point by point, is allowed too. So between any
// two end speeds there's one fastest profile and one slowest.
import ./cells { Cell }

// A run of cells, with the most energy that each boundary may have.
pub data Leg { cells: [Cell], ceiling: [F64] } where ceiling.size == cells.size + 1

// Returns the fastest allowed profile that stays under `caps`.
pub fn fastest_under(cells: [Cell], take caps: List<F64>) -> List<F64> {
  require caps.size == cells.size + 1

  for at, cell in cells {
    for ramp in cell.forward { caps[at + 1] = min(caps[at + 1], ramp.reach(caps[at])) }
  }

  for at, cell in reverse cells {
    for ramp in cell.backward { caps[at] = min(caps[at], ramp.reach(caps[at + 1])) }
  }

  caps
}

// Returns the fastest profile that starts with at most `entry` and ends with at most `exit`.
pub fn Leg.fastest(self, entry: F64, exit: F64) -> List<F64> {
  var caps = copy @ceiling
  caps[0] = min(caps[0], entry)
  caps[@cells.size] = min(caps[@cells.size], exit)
  fastest_under(@cells, caps)
}

// Returns the slowest profile that starts with at least `entry` and ends with at least `exit`. It
// brakes as hard as it can, and speeds up as late as it can.
pub fn Leg.slowest(self, entry: F64, exit: F64) -> List<F64> {
  var floor = List.filled(@ceiling.size, 0.0)
  floor[0] = entry
  for at, cell in @cells {
    if floor[at] == 0.0 { break }
    for ramp in cell.backward { floor[at + 1] = max(floor[at + 1], ramp.need(floor[at])) }
    floor[at + 1] = min(floor[at + 1], @ceiling[at + 1])  // `need` can magnify a rounding error.
  }

  floor[@cells.size] = max(floor[@cells.size], exit)
  for at, cell in reverse @cells {
    if floor[at + 1] == 0.0 { break }
    for ramp in cell.forward { floor[at] = max(floor[at], ramp.need(floor[at + 1])) }
    floor[at] = min(floor[at], @ceiling[at])
  }

  floor
}

// Returns how many frames a profile takes. That's infinite if it stays at rest across a cell.
pub fn Leg.duration(self, profile: [F64]) -> F64 {
  var total = 0.0
  for at, cell in @cells { total += cell.duration(profile[at], profile[at + 1]) }
  total
}
