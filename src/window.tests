import ./course { Course }
import ./samples { on_track }

// The second leg is 0.1 m long.
fn short_leg_course() -> Course { Course(on_track(:textbook, [0.0, 5.0, 5.1, 20.0])) }

fn in_meters_a_second(energy: F64) -> F64 { energy.sqrt() * 20.0 * 10.0 }

test "a short leg's exits have gaps, since it has to take whole frames" {
  course = short_leg_course()
  leg = course.leg(1, 2)
  entry = Window { low: 0.0, high: leg.ceiling[0] }
  found = merged(all_exits(leg, entry, lengths(leg, entry, any_speed)))

  // In one frame it averages 1 m/s, give or take 0.05. In two it averages 0.5, give or take 0.1.
  [slow, fast] = found[..] else panic("expected two windows, not {found.size}")
  expect slow.low == 0.0 and (in_meters_a_second(slow.high) - 0.6).abs() < 0.001
  expect (in_meters_a_second(fast.low) - 0.95).abs() < 0.001
  expect (in_meters_a_second(fast.high) - 1.05).abs() < 0.001
}

test "skipping lengths loses no exit" {
  course = short_leg_course()
  leg = course.leg(each(0, 1), 2)
  top = leg.ceiling[0] * each(0.01, 0.1, 1.0)
  entry = Window { low: top * each(0.0, 0.02), high: top }
  possible = lengths(leg, entry, any_speed)
  allowed = Lengths { ..possible, most: min(possible.most, possible.fewest + each(1, 40)) }
  var plain = List<Window>()
  for frames in allowed.fewest..allowed.most + 1 { plain.push(exits(leg, entry, F64(frames))) }
  expect merged(all_exits(leg, entry, allowed)) == merged(plain)
}

test "a leg's entries mirror its exits" {
  course = short_leg_course()
  found = entries(course.leg(1, 2), any_speed, 2.0)
  expect (in_meters_a_second(found.low) - 0.4).abs() < 0.001
  expect (in_meters_a_second(found.high) - 0.6).abs() < 0.001
}
