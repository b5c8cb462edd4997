// Takes a shot all the way to a checked move.
import ./blame
import ./course { Course }
import ./fine_keys { KeyTooFine }
import ./pacing
import ./rooms { LimitTooFine, Room }
import ./safety { SafeMove }
import ./sampling
import ./schedule
import ./sharing
import ./shot { Places, Shot, is_offer_for, max_frame, max_places, only_delays_marks }
import ./stretches { Stretch }
import ./timing { Timing, TooLong, total_frames }

pub type Outcome =
  | ready(SafeMove, List<Stretch>)
  | too_soon(offer: SafeMove)  // a move for the same shot, with some of its marks later

pub fn plan(shot: Shot, places: Places = max_places) -> Outcome {
  // A move is for the very shot that was asked for, with its own limits and marks.
  claim if succeeds and result is :ready(move, _) { move.shot == shot }

  // Its rows were checked with the places that were asked for, and so were an offer's.
  claim if succeeds {
    match result {
      :ready(move, _) | :too_soon(move) => move.rows.places == places
    }
  }

  // The stretches cover the whole move, with no gap or overlap.
  claim if succeeds and result is :ready(move, found) { stretches.cover(found, move.last_frame()) }

  // Neither a move nor an offer runs past the last frame that a shot may.
  claim if succeeds {
    match result {
      :ready(move, _) | :too_soon(move) => move.last_frame() <= 10_000_000
    }
  }

  // A refusal comes with a safe move that differs only in having some marks later.
  claim if succeeds and result is :too_soon(offer) { is_offer_for(shot, offer.shot) }

  if fine_keys.first_needing_row(shot, places) is some(fine) { fail fine }

  match best_attempt(shot, places) {
    :ready(move, found) => :ready(move, found)
    :too_soon(offer) => :too_soon(offer)
    :key_too_fine(fine) => fail fine
    :limit_too_fine(fine) => fail fine
    :too_long => fail TooLong {}
    :unsafe => panic("the planned move failed its safety check")
  }
}

// What comes of planning a shot with one room for rounding.
type Attempt =
  | ready(SafeMove, List<Stretch>)
  | too_soon(offer: SafeMove)
  | key_too_fine(KeyTooFine)
  | limit_too_fine(LimitTooFine)
  | too_long
  | unsafe  // The rounded rows fail their check, and no key is at fault.

// The answer is the attempt with the highest rank, or the earliest of those.
table Attempt.rank(self) -> Int {
  :ready(_, _)                    => 4
  :too_soon(_)                    => 3
  :key_too_fine(_)                => 2
  :limit_too_fine(_) or :too_long => 1
  :unsafe                         => 0
}

// Even a safe offer waits for the slower moves, or numbers that were offered from one of those
// could be refused. More room is no help if a limit is too small or the move is too long.
table Attempt.is_final(self) -> Bool {
  :ready(_, _) or :limit_too_fine(_) or :too_long => true
  :too_soon(_) or :key_too_fine(_) or :unsafe     => false
}

// These are the claims of `plan`, as they apply to an attempt.
spec fn is_sound(tried: Attempt, shot: Shot, places: Places) -> Bool {
  match tried {
    :ready(move, found) => move.shot == shot
      and move.rows.places == places
      and move.last_frame() <= max_frame
      and stretches.cover(found, move.last_frame())
    :too_soon(offer) => is_offer_for(shot, offer.shot)
      and offer.rows.places == places
      and offer.last_frame() <= max_frame
    else => true
  }
}

fn best_attempt(shot: Shot, places: Places) -> Attempt {
  claim is_sound(result, shot, places)

  var best: Attempt = :unsafe
  for room in rooms.to_try(shot, places) {
    tried = attempt(shot, places, room)
    is_final = tried.is_final()
    if tried.rank() > best.rank() { best = tried }
    if is_final { break }
  }

  best
}

// Numbers that are only offered are planned and checked in full too, so that they're sure to work.
fn attempt(shot: Shot, places: Places, room: Room) -> Attempt {
  claim is_sound(result, shot, places)

  course = Course(shot, places, room) catch fine { return :limit_too_fine(fine) }
  (workable, timings) = solve(shot, course) catch TooLong(_) { return :too_long }
  var rows = sampling.sample(workable, course, timings)
  rows.round_to(places)
  if blame.key_at_fault(workable, rows) is some(fine) { return :key_too_fine(fine) }

  move = safety.approve(workable, rows) else return :unsafe
  if move.shot.keys != shot.keys { return :too_soon(move) }
  :ready(move, stretches.find(shot, course, timings))
}

// Returns the shot with any marks delayed that have to be, and timings that meet those marks.
fn solve(shot: Shot, course: Course) -> (Shot, List<Timing>) {
  claim if succeeds {
    only_delays_marks(shot, result.0) and total_frames(result.1) <= max_frame
  }

  beats = schedule.workable_beats(shot, course)
  workable = schedule.with_numbers_of(shot, beats)
  timings = pacing.timings(course, sharing.settle(course, beats))
  if timings.sum(timing => timing.frames) > max_frame { fail TooLong {} }

  (workable, timings)
}
