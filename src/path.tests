import random
import ./samples { axis_of, noisy_shot, random_shot, shot_of }

test "each cubic ends on its key, and never turns back on the way" (seed: u32) {
  var rng = random.new(seed)
  for segment in fit(random_shot(edit rng)) + fit(noisy_shot(edit rng)) {
    for cubic in segment.axes {
      noise = 1e-12 * cubic.rise.abs()
      expect (cubic.offset(1.0) - cubic.rise).abs() <= noise
      for step in 0..50 {
        moved = cubic.offset(F64(step + 1) / 50.0) - cubic.offset(F64(step) / 50.0)
        expect if cubic.rise == 0.0 { moved == 0.0 } else { moved * cubic.rise > 0.0 }
      }
    }
  }
}

test "the path has no corner at a key, unless the crane stops there" (seed: u32) {
  var rng = random.new(seed)
  check_corners(fit(random_shot(edit rng)))
  check_corners(fit(noisy_shot(edit rng)))
}

fn check_corners(segments: [Segment]) {
  for key in 1..segments.size {
    (before, after) = (segments[key - 1], segments[key])
    if stops_between(before, after) { continue }
    for axis, cubic in before.axes {
      arriving = cubic.end_slope / before.length
      leaving = after.axes[axis].start_slope / after.length
      expect (arriving - leaving).abs() <= 1e-12 * arriving.abs()
    }
  }
}

test "keys on a straight line give a straight path, however they're spaced" {
  for segment in fit(shot_of([axis_of("track", 1.0, 1.0, [0.0, 5.0, 5.001, 20.0])])) {
    cubic = segment.axes[0]
    expect (cubic.offset(0.25) / cubic.rise - 0.25).abs() < 1e-12
  }
}

test "slope and bend are the derivatives of offset" {
  cubic = Cubic { rise: 4.0, start_slope: 1.0, end_slope: 9.0 }  // u + u² + 2u³
  expect (cubic.offset(0.5), cubic.slope(0.5), cubic.bend(0.5)) == (1.0, 3.5, 8.0)
}
