// Takes a shot all the way to a checked move.
import ./blame
import ./course { Course }
import ./fine_keys { KeyTooFine }
import ./pacing
import ./rooms
import ./safety { SafeMove }
import ./sampling
import ./schedule
import ./sharing
import ./shot { Places, Shot, is_offer_for, max_frame, max_places }
import ./stretches { Stretch }
import ./timing { TooLong }

pub type Outcome =
  | ready(SafeMove, List<Stretch>)
  | too_soon(offer: SafeMove)  // a move for the same shot, with some of its marks later

pub fn plan(shot: Shot, places: Places = max_places) -> Outcome {
  // A move is for the very shot that was asked for, with its own limits and marks.
  claim if succeeds and result is :ready(move, _) { move.shot == shot }

  // Its rows were checked with the places that were asked for, and so were an offer's.
  claim if succeeds {
    match result {
      :ready(move, _) | :too_soon(move) => move.rows.places == places
    }
  }

  // The stretches cover the whole move, with no gap or overlap.
  claim if succeeds and result is :ready(move, found) { stretches.cover(found, move.last_frame()) }

  // Neither a move nor an offer runs past the last frame that a shot may.
  claim if succeeds {
    match result {
      :ready(move, _) | :too_soon(move) => move.last_frame() <= 10_000_000
    }
  }

  // A refusal comes with a safe move that differs only in having some marks later.
  claim if succeeds and result is :too_soon(offer) { is_offer_for(shot, offer.shot) }

  if fine_keys.first_needing_row(shot, places) is some(fine) { fail fine }

  // The move is the one for nine places, unless rounding that one breaks a rule. Leaving room for
  // the rounding is slower. Even a safe offer waits for the slower moves, or numbers that were
  // offered from one of those could be refused.
  var offer: SafeMove? = none, at_fault: KeyTooFine? = none
  for room in rooms.to_try(shot, places) {
    invariant if offer is some(move) {
      is_offer_for(shot, move.shot)
        and move.rows.places == places
        and move.last_frame() <= max_frame
    }

    outcome = attempt(shot, Course(shot, places, room), places) catch e {
      if e is KeyTooFine(fine) {
        at_fault = at_fault else fine
        continue
      }

      if offer is none and at_fault is none { fail e }
      break
    }

    match take outcome {
      some(:too_soon(move)) => if offer is none { offer = move }
      some(ready) => return ready
      none => {}
    }
  }

  if take offer is some(move) { return :too_soon(move) }
  fail at_fault else panic("the planned move failed its safety check")
}

// Returns none if the rows fail their check once they're rounded to `places`, or fails if that's
// down to a key.
fn attempt(shot: Shot, course: Course, places: Places) -> Outcome? {
  claim if succeeds and result is some(:too_soon(offer)) { is_offer_for(shot, offer.shot) }

  beats = schedule.workable_beats(shot, course)
  var keys = shot.keys
  for beat in beats[1..] {
    match beat.way {
      :until(frame) => keys[beat.key].frame = frame
      :takes(frames) => keys[beat.key].takes = frames
      :shared | :quickest => {}
    }
  }

  // Frames that are only offered are planned and checked in full too, so that they're sure to work.
  workable = Shot { ..shot, keys }
  timings = pacing.timings(course, sharing.settle(course, beats))
  if timings.sum(timing => timing.frames) > max_frame { fail TooLong {} }

  rows = sampling.sample(workable, course, timings, places)
  if blame.key_at_fault(workable, rows) is some(fine) { fail fine }

  move = try safety.approve(workable, rows)
  if move.shot.keys != shot.keys { return :too_soon(move) }
  :ready(move, stretches.find(shot, course, timings))
}
