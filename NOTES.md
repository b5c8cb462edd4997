# Notes

## Open questions
None.

## Rules that must always hold
These hold of the rows as they're written, and of every axis, however little it moves.

1. No motor is ever asked to go faster, or to speed up or brake harder, than its limits, whatever
   the marks say. That includes starting from rest and stopping at the end.
2. There is exactly one row for each frame, from the first key to the last.
3. On a mark's frame, the crane is exactly on that mark. Every hold and every `takes` lasts exactly
   the frames that were asked for.
4. The crane passes the keys in their order. It never skips one, backs up or swings beyond one.
5. A mark that comes too soon is refused, no rows or cues are written, and the numbers that are
   offered work. An offer keeps every mark and hold, adds none, lowers no `frame` or `takes`, and
   raises at least one.
6. A shot isn't refused if some way of sharing out its frames would meet it.
7. No time is wasted: without marks, some motor is at its limit all the way, but for the holds, and
   the report names it. Room that's left for rounding counts as used.
8. The path depends on the keys' positions alone, so limits, marks and holds only change its timing.
   A nearly still axis never changes the path of the axes that really move.
9. The cue sheet's frames are those of the rows.
10. With `--places N`, every position in the rows has exactly N decimal places. Keys are never
    rounded for the operator. `--places 9` is the same as leaving it out.
11. No move runs past frame 10,000,000. A shot is bad input if its move would, or its offer's.

## Other rules
### The path and its timing
- An axis with the same position at two keys in a row stays still between them.
- "Smooth" doesn't limit jerk. Speeds never jump, but accelerations may.
- A move is stretched evenly up to its last mark, and goes flat out only after it. If the last key
  isn't a mark, the last row is the first frame on which the crane has stopped.
- A free way to a hold with no `frame` at or after it rests for what's left of its last frame. The
  mark before such a hold is passed as fast as that way needs, however uneven it is.
- The solver keeps a hair under each limit, so a move that would take exactly 48 frames takes 49.
- Marks on a repeated key may share a frame.
- While the other axes wait, nearly still ones start and end at rest, but don't stop at keys
  between.

### Sharing frames
- What a free way "needs" is the fewest frames with which every mark can still be met, so it counts
  having to pass a mark slowly.
- Shares are rounded down, and the frames left over go to the largest fractions, the earliest first.
  If none of the free ways needs a frame, the last gets them all.
- If the sharing before a `frame` and the sharing after it can't both be even, the earlier one wins.

### Offers
- An offer never reorders the marks. When they have to make room for each other, the numbers work
  but may not be the least.
- In a shot with a hold or a `takes`, a lone mark is offered more than its earliest if that spares
  the other marks. In any other shot it's offered its earliest, and they move too.

### The report and the cues
- The report judges each frame's step by its middle, so a motor that it names may ease off for a few
  frames where it turns or hands over. Waiting is put down to the next mark, or on a free way, to
  the next `frame`.
- A nearly still axis may hold the others back for much less than a frame. So unless a mark holds
  back that step, the report names such an axis if it reaches a limit at any point in it.
- A last key that isn't timed can be cued before the move ends, if what was left to go is too little
  for the rows to show.
- A key that isn't timed, and repeats a held key, is cued when the hold ends.

### Rounding
- Rounding the rows to nine places uses up two billionths of a unit from each frame's acceleration.
  That slows a very gentle motor at a very high frame rate, by up to 41%.
- `--places` rounds halves away from zero.
- The report is for the rounded rows, even if `--cues` leaves those unwritten.
- An axis goes straight on through a key if that's strictly between the keys on either side of it.
  So it stops at a repeated key, even if it then goes on the same way.
- If an axis turns or stops at a key with more places, the last move that's tried has one of the
  last place less for each frame's top speed, and two less for its acceleration.
- Rows miss a key where an axis turns if they turn back short of it by more than 3/16 of a frame's
  acceleration, or leave too little of a frame's travel to go by way of it.
- One key is named for rounding at a time. If the usual move's rounded rows keep the limits and a
  key is at fault, that's named in place of a limit that's too small.

### Input
- With nine places, a limit is too small if rounding could use up half of what it allows in one
  frame. At 24 fps, that's an acceleration under about 0.0000023, or more if the axis travels
  millions.
- A nearly still axis can have a limit that's too small too, if any two of its keys differ.
- An unknown field or axis in the shot is refused, as are two axes of one name and an axis named
  "frame".
