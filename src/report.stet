// What the operator is told.
import unicode
import ./cells { Bound }
import ./fine_keys { KeyTooFine }
import ./rooms { LimitTooFine }
import ./safety { SafeMove }
import ./shot { Places, Shot, is_offer_for, max_frame, max_places }
import ./stretches { Stretch }

// Says how long the move is, and what holds back each stretch.
pub fn summary(move: SafeMove, all_stretches: [Stretch]) -> Text {
  seconds = F64(move.last_frame()) / move.shot.frames_per_second()
  fps = move.shot.fps.text().without_trailing_zeros()
  heading =
    "The move ends on frame {move.last_frame()}, after {seconds.to_fixed(2)} s at {fps} fps."
  if all_stretches.is_empty() { return heading }

  var rows: List<List<Text>> = [["frames", "held back by"]]
  for stretch in all_stretches {
    rows.push(["{stretch.from}-{stretch.to}", describe(move, stretch)])
  }

  "{heading}\n{unicode.format_table(rows, []).trim_end()}"
}

fn describe(move: SafeMove, stretch: Stretch) -> Text {
  match stretch.cause {
    :motor(bound) => limit_name(move.shot, bound)
    :hold(key) => "the hold at {move.shot.label(key)}"
    :mark(key) => {
      detail = if busiest(move, stretch) is some((bound, load)) {
        "{limit_name(move.shot, bound)} peaks at {(100.0 * load).to_fixed(0)}%"
      } else {
        "holding still"
      }

      "the mark at {move.shot.label(key)} ({detail})"
    }
  }
}

fn limit_name(shot: Shot, bound: Bound) -> Text {
  "{shot.axes[bound.axis].name} {bound.quantity.name}"
}

// Returns the limit that the stretch comes nearest to, and the share of it that's used. That's none
// if nothing moves.
fn busiest(move: SafeMove, stretch: Stretch) -> (Bound, F64)? {
  fps = move.shot.frames_per_second()
  var loads = List<(Bound, F64)>()
  for index, axis in move.shot.axes {
    track = move.rows.tracks[index]
    var top_step = 0, top_change = 0
    for frame in stretch.from..stretch.to {
      step = track[frame + 1] - track[frame]
      top_step = max(top_step, step.abs())
      if frame > stretch.from {
        top_change = max(top_change, (step - (track[frame] - track[frame - 1])).abs())
      }
    }

    if top_step == 0 { continue }
    loads.push((Bound { axis: index, quantity: :speed }, F64(top_step) * fps / F64(axis.max_speed)))
    loads.push(
      (
        Bound { axis: index, quantity: :acceleration },
        F64(top_change) * fps * fps / F64(axis.max_acceleration),
      )
    )
  }

  loads.max_by(load => load.1)
}

// Lists the marks that `offer` has moved.
pub fn refusal(asked: Shot, offer: Shot) -> List<Text> {
  proved require is_offer_for(asked, offer)

  // Every mark that was moved is named with its new number, so a refusal always names a number.
  claim result.size > 0
  claim every index, key in asked.keys {
    if key.frame is some(frame) and offer.keys[index].frame is some(later) and later != frame {
      result.has(too_soon_line(asked.label(index), frame, later))
    }
  }

  claim every index, key in asked.keys {
    if key.takes is some(frames) and offer.keys[index].takes is some(more) and more != frames {
      result.has(too_short_line(asked.label(index), frames, more))
    }
  }

  var lines = List<Text>()
  for index, key in asked.keys {
    if key.frame is some(frame) and offer.keys[index].frame is some(later) and later != frame {
      lines.push(too_soon_line(asked.label(index), frame, later))
    }

    if key.takes is some(frames) and offer.keys[index].takes is some(more) and more != frames {
      lines.push(too_short_line(asked.label(index), frames, more))
    }
  }

  if lines.size > 1 { lines.push("crane: use all of these frames together") }
  lines
}

fn too_soon_line(label: Str, frame: Int, later: Int) -> Text {
  claim result.starts_with("crane: {label} ")
  claim result.ends_with("frame {later} would work")

  "crane: {label} comes too soon at frame {frame}; frame {later} would work"
}

fn too_short_line(label: Str, frames: Int, more: Int) -> Text {
  claim result.starts_with("crane: {label} ")
  claim result.ends_with("; {more} frames would work")

  "crane: {label} comes too soon after {frames} frames; {more} frames would work"
}

pub fn too_long() -> Text { "the move would run past frame {max_frame}" }

pub fn key_too_fine(asked: Shot, fine: KeyTooFine, places: Places) -> Text {
  subject = "{asked.label(fine.key)}: \"{fine.axis}\""
  with_places_hint("{subject} has more decimal places than the rows", places)
}

pub fn limit_too_fine(fine: LimitTooFine, places: Places) -> Text {
  reason = "a limit is too small for the rows' precision at this frame rate"
  with_places_hint("axis \"{fine.axis}\": {reason}", places)
}

fn with_places_hint(message: Str, places: Places) -> Text {
  if places < max_places { "{message}, with --places {places}" } else { message }
}
