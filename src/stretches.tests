import random
import ./planner { plan }
import ./safety { SafeMove }
import ./samples { random_shot }

// Returns the share of a limit that's used around the step that starts at `frame`.
fn load_at(move: SafeMove, bound: Bound, frame: Int) -> F64 {
  (axis, track) = (move.shot.axes[bound.axis], move.rows.tracks[bound.axis])
  fps = move.shot.frames_per_second()
  step = track[frame + 1] - track[frame]
  match bound.quantity {
    :speed => F64(step.abs()) * fps / F64(axis.max_speed)
    :acceleration => F64((track[frame + 2] - track[frame + 1] - step).abs()) * fps * fps
      / F64(axis.max_acceleration)
  }
}

test "without marks, every stretch names a motor, and the rows show it at its limit" {
  var rng = random.new(each(0..40))
  shot = Shot { ..random_shot(edit rng), fps: 240 }
  :ready(move, found) = plan(shot) else panic("it has no marks")
  var next = 0
  for stretch in found {
    expect stretch.from == next and stretch.to > next
    next = stretch.to
    :motor(bound) = stretch.cause else panic("it has no marks")
    if stretch.to - stretch.from >= 10 {
      // Speeding up turns to braking within one stretch, so one of the two samples may fall there.
      third = (stretch.to - stretch.from) / 3
      expect [stretch.from + third, stretch.to - third].any(
        frame => load_at(move, bound, frame) > 0.97
      )
    }
  }

  expect next == move.last_frame()
}
