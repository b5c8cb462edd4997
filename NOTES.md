# Notes

## Open questions
None.

## Rules that must always hold
1. No motor is ever asked to go faster, or to speed up or brake harder, than its limits, whatever
   the marks say. That includes starting from rest and stopping at the end.
2. There is exactly one row for each frame, from the first key to the last.
3. On a mark's frame, the crane is exactly on that mark.
4. The crane passes the keys in their order. It never skips one, backs up or swings beyond one.
5. A mark that comes too soon is refused, no rows are written, and the frames that are offered work.
   An offer keeps every mark, adds none, moves none earlier and moves at least one.
6. No time is wasted: without marks, some motor is at its limit all the way, and the report names it.
7. A nearly still axis never changes the path of the axes that really move.
8. Every axis, however little it moves, passes its own keys in order, is exactly on each mark, and
   keeps within its limits.

## Other rules
- The path depends on the keys' positions alone. An axis with the same position at two keys in a row
  stays still between them.
- "Smooth" doesn't limit jerk. Speeds never jump, but accelerations may.
- A move is stretched evenly up to its last mark, and goes flat out only after it.
- The stop at a repeated key is an instant, which may fall between two rows, so that no row is on
  the key.
- A refusal only moves marks later, and never reorders them. When just one mark is too soon to reach,
  its frame is the earliest that the solver can meet. When marks have to make room for each other,
  the frames work but may not be the earliest.
- Marks on a repeated key may share a frame, unless a nearly still axis differs between them.
- While the other axes wait, nearly still ones start and end at rest, but don't stop at keys between.
- The solver keeps a hair under each limit, so a move that would take exactly 48 frames takes 49.
- If the last key isn't a mark, the last row is the first frame on which the crane has stopped.
- The report judges each frame's step by its middle, so a motor that it names may ease off for a few
  frames where it turns or hands over. Waiting is put down to the next mark.
- A nearly still axis may hold the others back for much less than a frame. So unless a mark holds
  back that step, the report names such an axis if it reaches a limit at any point in it.
- Positions are rounded to nine decimal places, and limits are rounded down to nine. Neither may be
  beyond a billion. The frame rate has at most three places, and is at most 1,000,000.
- Rounding the rows to nine places uses up two billionths of a unit from each frame's acceleration.
  That slows a very gentle motor at a very high frame rate, by up to 41%.
- A move can't run past frame 10,000,000, where floats get too coarse to time it.
- A moving axis is refused if rounding its rows could use up half of what a limit allows in one
  frame. At 24 fps, that's an acceleration under about 0.0000023, or more if it travels millions.
- An unknown field or axis in the shot is refused, as are two axes of one name, an axis named "frame"
  and an `--out` that's the shot itself, even by way of a link or of standard input.
- `--out` is replaced whole or not at all.
