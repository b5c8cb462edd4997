// Takes a shot all the way to a checked move.
import ./course { Course }
import ./pacing
import ./safety { SafeMove }
import ./sampling
import ./schedule
import ./sharing
import ./shot { Shot, is_offer_for, max_frame }
import ./stretches { Stretch }
import ./timing { TooLong }

pub type Outcome =
  | ready(SafeMove, List<Stretch>)
  | too_soon(offer: SafeMove)  // a move for the same shot, with some of its marks later

pub fn plan(shot: Shot) -> Outcome {
  // A move is for the very shot that was asked for, with its own limits and marks.
  claim if succeeds and result is :ready(move, _) { move.shot == shot }

  // The stretches cover the whole move, with no gap or overlap.
  claim if succeeds and result is :ready(move, found) { stretches.cover(found, move.last_frame()) }

  // Neither a move nor an offer runs past the last frame that a shot may.
  claim if succeeds {
    match result {
      :ready(move, _) | :too_soon(move) => move.last_frame() <= 10_000_000
    }
  }

  // A refusal comes with a safe move that differs only in having some marks later.
  claim if succeeds and result is :too_soon(offer) { is_offer_for(shot, offer.shot) }

  course = Course(shot)
  beats = schedule.workable_beats(shot, course)
  var keys = shot.keys
  for beat in beats[1..] {
    match beat.way {
      :until(frame) => keys[beat.key].frame = frame
      :takes(frames) => keys[beat.key].takes = frames
      :shared | :quickest => {}
    }
  }

  // Frames that are only offered are planned and checked in full too, so that they're sure to work.
  workable = Shot { ..shot, keys }
  timings = pacing.timings(course, sharing.settle(course, beats))
  if timings.sum(timing => timing.frames) > max_frame { fail TooLong {} }

  move = safety.approve(workable, sampling.sample(workable, course, timings))
    else panic("the planned move failed its safety check")

  if move.shot.keys != shot.keys { return :too_soon(move) }
  :ready(move, stretches.find(shot, course, timings))
}
