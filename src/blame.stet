// Finds the key to round in the shot, when its rounded rows fail their check.
import ./fine_keys { KeyTooFine }
import ./rows { Rows }
import ./safety
import ./shot { Axis, Position, Shot }

// Returns a key where an axis turns or stops, and which its rows miss or go beyond. That's none if
// the rows break a limit, since no key is then the whole trouble.
pub fn key_at_fault(shot: Shot, rows: Rows) -> KeyTooFine? {
  var found = List<KeyTooFine>()
  for index, axis in shot.axes {
    suspects = fine_keys.turns(shot, axis, rows.places)
    if suspects.is_empty() { continue }

    route = Route { axis, arrivals: rows.arrivals_of(shot, index), track: rows.tracks[index] }
    key = suspects.first_where(key => route.strays_at(key))
      else route.missed_key(suspects, shot.fps.units)
      else continue
    found.push(KeyTooFine { key, axis: axis.name })
  }

  first = try found.min_by(fine => fine.key)
  if safety.keeps_limits(shot, rows) { first } else { none }
}

// One axis's rows. The keys that it's asked about are neither the first nor the last.
data Route { axis: read Axis, arrivals: List<Size>, track: [Position] }

// Returns how far above the key the rows on either side of it are.
fn Route.offsets(self, key: Int) -> (Int, Int) {
  (arrival, goal) = (@arrivals[key], @axis.keys[key])
  (@track[max(arrival - 1, 0)] - goal, @track[arrival] - goal)
}

// A row between a key and its neighbor has been rounded to the wrong side of the key.
fn Route.strays_at(self, key: Int) -> Bool {
  (before, after) = @offsets(key)
  [(key - 1, before), (key + 1, after)].any(((neighbor, offset)) => {
    @arrivals[neighbor] != @arrivals[key]
      and offset.sign() != (@axis.keys[neighbor] - @axis.keys[key]).sign()
  })
}

// If two rows leave the motor no time to go by way of the keys between them, it's the one of those
// that's furthest beyond both.
fn Route.missed_key(self, suspects: [Int], rate: Int) -> Int? {
  require @arrivals.all(arrival => arrival < @track.size)  // These rows haven't been checked.

  unpassed = try safety.first_unpassed(@axis, rate, @arrivals, @track)
  suspects.filter(key => @arrivals[key] == @arrivals[unpassed]).max_by(key => {
    (before, after) = @offsets(key)
    max(min(before, after), -max(before, after))
  })
}
