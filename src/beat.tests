import random
import ./samples { crowded_shot, with_random_beats }
import ./schedule

test "the ways that are known from other numbers never change an answer" (seed: u32) {
  set_time_limit(120s)
  var rng = random.new(seed)
  drawn = crowded_shot(edit rng)
  shot = with_random_beats(edit rng, drawn)
  course = Course(shot)
  beats = schedule.workable_beats(shot, course)
  var known = KnownWays()
  for _ in 0..6 {
    var tried = copy beats
    at = rng.below(beats.size)
    if at > 0 and tried[at].way is :until(_) | :takes(_) {
      tried[at].delay_to(tried[at].way.number() + rng.between(1, [3, 300][rng.below(2)]))
    }

    var afresh = copy tried, nothing = KnownWays()
    miss = first_miss(course, edit afresh, edit nothing)
    expect first_miss(course, edit tried, edit known) == miss
    expect tried[..beats.size - 1] == afresh[..beats.size - 1]
  }
}
