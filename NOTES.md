# Notes

## Open questions
- **Should a move with marks still end as early as it possibly can?** That would mean dawdling and
  then sprinting through the last mark. We stretch the move evenly up to the last mark, and go flat
  out only after it.
- **Can a mark lie between two keys?** We say no: a mark is a key that has a frame.
- **Does "smooth" limit jerk?** The spec names only speed and acceleration. Speeds never jump, but
  accelerations may.

## Rules that must always hold
1. No motor is ever asked to go faster, or to speed up or brake harder, than its limits, whatever
   the marks say. That includes starting from rest and stopping at the end.
2. There is exactly one row for each frame, from the first key to the last.
3. On a mark's frame, the crane is exactly on that mark.
4. The crane passes the keys in their order. It never backs up, and never swings beyond a key.
5. A mark that comes too soon is refused, no rows are written, and the frames that are offered work.
6. No time is wasted: without marks, some motor is at its limit all the way, and the report names it.
