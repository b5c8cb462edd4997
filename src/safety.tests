import ./samples { shot_of }
import ./shot { Key, Limit }

fn rows_of(arrivals: [Size], track: [Position]) -> Rows { Rows { arrivals, tracks: [copy track] } }

// At 2 frames a second, this axis may move 3 ticks in a frame, and change that by 2.
fn is_approved(
  track: [Position],
  arrivals: [Size],
  keys: [Position] = [0, 5, 10],
  mark: Int? = none,
) -> Bool {
  axis = Axis { name: "track", max_speed: 6, max_acceleration: 8, keys }
  var marks = keys.map(_ => Key { name: none, frame: none })
  if mark is some(frame) { marks[1].frame = frame }
  approve(Shot { fps: 2, axes: [axis], keys: marks }, rows_of(arrivals, track)) is not none
}

test "a move that's exactly at its limits is approved" {
  expect is_approved([0, 2, 5, 8, 10], [0, 2, 4])
  expect is_approved([0, 2, 5, 8, 10], [0, 2, 4], mark: 2)
  expect is_approved([7], [0], keys: [7])
}

test "one tick too much speed or acceleration is rejected" {
  expect not is_approved([0, 2, 6, 8, 10], [0, 2, 4])
  expect not is_approved([0, 2, 5, 5, 7, 9, 10], [0, 2, 6])
}

test "a flying start or a dead stop is rejected" {
  expect not is_approved([0, 3, 5, 8, 10], [0, 2, 4])
  expect not is_approved([0, 2, 5, 7, 10], [0, 2, 4])
}

test "a missed mark is rejected" {
  expect not is_approved([0, 2, 4, 6, 8, 10], [0, 3, 5], mark: 3)
  expect not is_approved([0, 2, 5, 8, 10], [0, 2, 4], mark: each(1, 3, 99))
}

test "backing up, or swinging beyond a key, is rejected" {
  expect is_approved([0, 1, 2, 2, 3, 5, 8, 10], [0, 5, 7])
  expect not is_approved([0, 1, 2, 1, 2, 5, 8, 10], [0, 5, 7])
  expect not is_approved([0, 2, 5, 8, 10, 11, 10], [0, 2, 6])
}

test "a missing or extra row, a wrong end and keys out of order are rejected" {
  expect not is_approved([0, 2, 5, 8, 10], [0, 2, each(3, 5)])
  expect not is_approved([], [0, 0, 0])
  expect not is_approved([0, 2, 5, 8, 9], [0, 2, 4])
  expect not is_approved([1, 2, 5, 8, 10], [0, 2, 4])
  expect not is_approved([0, 2, 5, 8, 10], [3, 2, 4])
  expect not is_approved([0, 2, 5, 8, 10], [0, 4])
}

// At one frame a second, the limits are in ticks and frames.
fn is_route_approved(
  keys: [Position],
  track: [Position],
  arrivals: [Size],
  speed: Limit = 1_000_000,
  acceleration: Limit = 1_000_000,
) -> Bool {
  axis = Axis { name: "track", max_speed: speed, max_acceleration: acceleration, keys }
  approve(shot_of([axis], fps: 1), rows_of(arrivals, track)) is not none
}

test "a move that never leaves the start hasn't passed a key that's elsewhere" {
  expect not is_approved([0], [0, 0, 0], keys: [0, each(500, 1, -1), 0])
  expect not is_approved([0, 0], [0, each(0, 1), 1], keys: [0, 500, 0])
  expect not is_route_approved([0, 1, 0], [0], [0, 0, 0])
  expect is_approved([0], [0, 0, 0], keys: [0, 0, 0])
}

test "a key between two rows has to be within the motor's speed" {
  way = each(1, -1)
  track: List<Position> = [0, 4 * way, 5 * way, 0]
  expect is_route_approved([0, 7 * way, 0], track, [0, 2, 3], speed: 5)
  expect not is_route_approved([0, 8 * way, 0], track, [0, 2, 3], speed: 6)
}

test "the keys that are passed in one frame share its travel" {
  expect is_route_approved([0, 2, 0, 2, 0], [0, 0], [0, 1, 1, 1, 1], speed: 8)
  expect not is_route_approved([0, 2, 0, 2, 0], [0, 0], [0, 1, 1, 1, 1], speed: 7)
}

test "however fast a motor is, it can't turn back short of a key" {
  way = each(1, -1)
  track: List<Position> = [0, 10 * way, 10 * way, 0]
  expect is_route_approved([0, 13 * way, 0], track, [0, 2, 3], acceleration: 16)
  expect not is_route_approved([0, 14 * way, 0], track, [0, 2, 3], acceleration: 16)
}

test "a `takes` has to last exactly its frames, from the nearest timed key before it" {
  axes = [Axis { name: "track", max_speed: 9, max_acceleration: 9, keys: [0, 2, 5, 8, 10] }]
  rows = rows_of([0, 1, 2, 3, 4], [0, 2, 5, 8, 10])
  frames = each(1..5)
  expect (approve(shot_of(axes, fps: 1, takes: [(3, frames)]), rows) is not none) == (frames == 3)
  marked = shot_of(axes, [(1, 1)], fps: 1, takes: [(3, frames)])
  expect (approve(marked, rows) is not none) == (frames == 2)
}

test "a `takes` has to end exactly on its key, and the move has to start on time" {
  axes = [Axis { name: "track", max_speed: 9, max_acceleration: 9, keys: [0, 5, 10] }]
  shot = shot_of(axes, fps: 1, takes: [(1, 1)])
  expect approve(shot, rows_of([0, 1, 2], [0, 5, 10])) is not none
  expect approve(shot, rows_of([0, 1, 2], [0, 6, 10])) is none
  expect approve(shot, rows_of([1, 2, 3], [0, 0, 5, 10])) is none
}

// The middle key is held, and the axis may change its step by 4 ticks.
fn is_hold_approved(track: [Position], arrivals: [Size], frames: Int) -> Bool {
  axes = [Axis { name: "track", max_speed: 9, max_acceleration: 4, keys: [0, 5, 10] }]
  shot = shot_of(axes, fps: 1, holds: [(1, frames)])
  approve(shot, rows_of(arrivals, track)) is not none
}

test "every row of a hold has to be on its key" {
  track: List<Position> = [0, 3, 5, 5, 5, 7, 10]
  expect is_hold_approved(track, [0, 2, 6], 2)
  expect not is_hold_approved(track, [0, 2, 6], each(3, 4, 5, 99))
  expect not is_hold_approved(track, [0, 3, 6], 2)
}

test "the crane has to be at rest on a held key, even for no frames" {
  expect is_hold_approved([0, 3, 5, 7, 10], [0, 2, 4], 0)
  expect not is_hold_approved([0, 2, 5, 7, 10], [0, 2, 4], 0)
  expect not is_hold_approved([0, 3, 5, 8, 10], [0, 2, 4], 0)
}

test "a hold on the last key needs exactly its rows" {
  axes = [Axis { name: "track", max_speed: 9, max_acceleration: 4, keys: [0, 2] }]
  (rows, frames) = (rows_of([0, 1], [0, 2, 2, 2]), each(0..5))
  expect (approve(shot_of(axes, fps: 1, holds: [(1, frames)]), rows) is not none) == (frames == 2)
}

test "a position with more places than the rows are written with is rejected" {
  shot =
    shot_of([Axis { name: "track", max_speed: 99, max_acceleration: 99, keys: [0, -20] }], fps: 1)
  (middle, places) = (each(-10, -11), each(8, 9))
  rows = Rows { ..rows_of([0, 2], [0, middle, -20]), places }
  expect (approve(shot, rows) is not none) == (middle == -10 or places == 9)
}

// The rows have eight places, so they count tens of ticks. The crane's arrival at the middle key is
// `arrival`.
fn rounded_move(keys: [Position], track: [Position], arrival: Size) -> (Shot, Rows) {
  shot = shot_of([Axis { name: "track", max_speed: 99, max_acceleration: 99, keys }], fps: 1)
  (shot, Rows { ..rows_of([0, arrival, track.size - 1], track), places: 8 })
}

fn is_rounding_approved(keys: [Position], track: [Position], arrival: Size) -> Bool {
  (shot, rows) = rounded_move(keys, track, arrival)
  approve(shot, rows) is not none
}

test "rounding may put an axis past a key early or late, but nothing else may" {
  track: List<Position> = [0, 10, 20, 20, 30, 40]
  arrival = each(1..=5)
  expect is_rounding_approved([0, 16, 40], track, arrival) == (2 <= arrival <= 4)
  expect is_rounding_approved([0, 24, 40], track, arrival) == (2 <= arrival <= 4)

  (shot, rows) = rounded_move([0, 20, 40], track, arrival)
  expect rows.arrivals_of(shot, 0) == rows.arrivals
  expect check_step(shot, rows, 0, 1, 2) == (arrival == 2)
}

test "an axis's own arrival has to be its first row past the key" {
  track: List<Position> = [0, 10, 20, 20, 30, 40]
  (shot, rows) = rounded_move([0, 16, 40], track, 3)
  expect rows.arrivals_of(shot, 0) == [0, 2, 5]

  own = each(0..=5)
  expect check_track(shot, [0, own, 5], shot.axes[0], track) == (own == 2)
}

test "rounding may not take an axis beyond a key at which it turns back" {
  expect not is_rounding_approved([0, 16, 0], [0, 10, 20, 10, 0], each(1..=4))
}
