// Takes a shot all the way to a checked move.
import ./course { Course }
import ./safety { SafeMove }
import ./sampling
import ./shot { Shot }
import ./timing

pub data Plan { move: SafeMove }

pub fn plan(shot: Shot) -> Plan {
  course = Course(shot)
  last_key = shot.keys.size - 1
  timings = [timing.flat_out(course.leg(0, last_key), 0, last_key, 0.0)]
  move = safety.approve(shot, sampling.sample(shot, course, timings))
    else panic("the planned move failed its safety check")
  Plan { move }
}
