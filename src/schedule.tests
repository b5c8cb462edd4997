import ./samples { on_track }
import ./timing { TooLong }

fn workable_marks(shot: Shot) -> List<Beat> {
  workable_beats(shot, Course(shot)).filter(beat => beat.key > 0 or shot.keys[0].frame is not none)
}

// Returns each mark's `frame` or `takes`.
fn numbers_for(shot: Shot) -> List<Int> { workable_marks(shot).map(mark => Int(mark.way.number())) }

test "a mark that comes too soon moves to the earliest frame" {
  // 3 m from rest takes √6 = 2.45 s, or 2√3 = 3.46 s if the crane has to stop there.
  expect numbers_for(on_track(:textbook, [0.0, 3.0, 20.0], [(1, each(0, 24, 25))])) == [25]
  expect numbers_for(on_track(:textbook, [0.0, 3.0], [(1, each(0, 34, 35))])) == [35]
  expect numbers_for(on_track(:textbook, [0.0, 3.0], [(1, 9000)])) == [9000]
}

test "the window holds the speeds with which a mark can be passed on time" {
  // To cover 3 m in 3 s, it can speed up and then brake to 3 - √6 m/s, or wait and reach √6 m/s.
  window = workable_marks(on_track(:textbook, [0.0, 3.0, 20.0], [(1, 30)]))[0].window()
  in_meters_a_second = 20.0 * 10.0
  expect (window.low.sqrt() * in_meters_a_second - (3.0 - 6.0.sqrt())).abs() < 0.01
  expect (window.high.sqrt() * in_meters_a_second - 6.0.sqrt()).abs() < 0.01
}

test "a late mark leaves the crane a run-up for the next" {
  // It waits, passes 3 m at full tilt, and gets to 8 m after another 4 - √6 = 1.55 s.
  expect numbers_for(on_track(:textbook, [0.0, 3.0, 8.0, 30.0], [(1, 100), (2, 101)])) == [100, 116]
}

test "marks whose frames are out of order keep their order along the path" {
  expect numbers_for(on_track(:textbook, [0.0, 3.0, 8.0, 30.0], [(1, 100), (2, 50), (3, 900)]))
    == [100, 116, 900]
}

test "a mark comes too soon if the crane couldn't then slow down for the next" {
  // To wait before 3.1 m, it has to be able to stop there. That passes 3 m at 2√3.1 - √0.2 = 3.07
  // s.
  expect numbers_for(on_track(:textbook, [0.0, 3.0, 3.1, 20.0], [(1, 25), (2, 500)])) == [31, 500]
}

test "slowing down can move several marks" {
  // On frame 29 it passes 2.9 m at 0.615 m/s or more, which takes it beyond 3 m before frame 31.
  expect numbers_for(on_track(:textbook, [0.0, 2.9, 3.0, 3.1, 20.0], [(1, 25), (2, 26), (3, 500)]))
    == [30, 32, 500]
}

test "the crane can wait at the start, and at a repeated key" {
  expect numbers_for(on_track(:textbook, [0.0, 3.0, 3.0], [(0, 10), (1, 20), (2, 800)]))
    == [10, 45, 800]
  expect numbers_for(on_track(:textbook, [0.0, 3.0, 3.0], [(1, 20), (2, 30)])) == [35, 35]
}

test "no frame is offered beyond the last that a shot may have" {
  expect numbers_for(on_track(:textbook, [0.0, 3.0], [(0, 9_999_990), (1, 5)])) fails TooLong {}
}

test "a `takes` counts from the timed key before it, and is raised to the least that works" {
  frames = each(0, 34, 35)
  expect numbers_for(on_track(:textbook, [0.0, 1.0, 3.0], [(0, 500)], takes: [(2, frames)]))
    == [500, 35]
  expect numbers_for(on_track(:textbook, [0.0, 3.0, 8.0, 30.0], [(1, 100)], takes: [(2, 1)]))
    == [100, 16]
}

test "raising a `takes` moves a later frame only if that's left too little time" {
  keys = [0.0, 3.0, 8.0, 30.0]
  expect numbers_for(on_track(:textbook, keys, [(2, 30)], takes: [(1, 1)])) == [25, 41]
  expect numbers_for(on_track(:textbook, keys, [(2, 50)], takes: [(1, 1)])) == [25, 50]
}

test "a mark comes too soon if the crane couldn't then slow down for a `takes`" {
  keys = [0.0, 3.0, 3.1, 20.0]
  expect numbers_for(on_track(:textbook, keys, [(1, 25)], takes: [(2, 500)])) == [31, 500]
  expect numbers_for(on_track(:textbook, keys, takes: [(1, 25), (2, 500)])) == [31, 500]
}

test "a lone mark is offered more than its earliest if that lets the others stay" {
  // The sooner it passes 3 m, the more it has to brake to take 7 frames for the next meter. Before
  // frame 27, that leaves it too slow to do the meter after in 5.
  shot = on_track(:textbook, [0.0, 3.0, 4.0, 5.0, 30.0], takes: [(1, 1), (2, 7), (3, 5)])
  expect numbers_for(shot) == [27, 7, 5]
}

test "a lone mark is offered a frame just before the next if only that gives the crane a run-up" {
  // There's no room to gain speed after 3 m, so the 0.1 m from there has to take a single frame.
  keys = [0.0, 3.0, 3.1, 3.6, 30.0]
  next = each(100, 9_000_000)
  expect numbers_for(on_track(:textbook, keys, [(1, 0), (2, next)], takes: [(3, 5)]))
    == [next - 1, next, 5]
}
