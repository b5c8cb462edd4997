# crane

Finds the quickest timing for a camera crane along a smooth path, within every motor's speed and
acceleration limits, or stretches it to hit a director's marks. It writes each axis's position for
every frame, and says which motor holds back each stretch.

## Running it

    stet build
    tmp/main examples/reveal.json --out rows.csv

The rows go to rows.csv, or without `--out` to standard output. A shot named `-` is read from
standard input.

    frame,track,boom,pan
    0,0.000000000,-5.000000000,0.000000000
    1,0.000391373,-4.999021592,0.001956816
    ...

The report goes to standard error.

    The move ends on frame 192, after 8.00 s at 24 fps.
    frames   held back by
    0-72     the mark at key 2 "door" (track speed peaks at 82%)
    72-78    track acceleration
    78-106   track speed
    ...

A mark that comes too soon is refused, and no rows are written.

    $ sed 's/"frame": 72/"frame": 40/' examples/reveal.json | tmp/main -
    crane: key 2 "door" comes too soon at frame 40; frame 51 would work

A mark also comes too soon if the crane would pass it too fast to slow down for the next one. Every
mark that has to move is listed, and the listed frames work together.

It exits with 0 for a move, 1 for a mark that comes too soon, 2 for input that it can't use, and 3
if the rows couldn't be written.

## The shot

```json
{
  "fps": 24,
  "axes": [
    {"name": "track", "max_speed": 1.5, "max_acceleration": 1},
    {"name": "pan", "max_speed": 40, "max_acceleration": 60}
  ],
  "keys": [
    {"at": {"track": 0, "pan": 0}},
    {"name": "door", "at": {"track": 2, "pan": 10}, "frame": 72},
    {"at": {"track": 6, "pan": 120}}
  ]
}
```

- Each axis has its own unit, such as meters or degrees. Limits are per second and per second squared.
- Every key gives a position for every axis. A key with a `frame` is a mark. Its `name` is optional.
- The crane starts at rest on frame 0, and ends at rest on the last key. After the last mark, or if
  there's none, it goes as fast as it can.
- To stop at a key, repeat it. To hold there, give both copies a frame. A frame on the first key
  holds the crane until then.

### Noise on a still axis

An axis is *nearly still* if its highest and lowest keys, rounded to nine places, are at most 0.001
apart.

- It has no say in the path of the other axes. They follow the path that they would without it.
- It still passes its own keys in order, is exactly on each mark, and keeps within its own limits.
  Those can hold the crane back, mostly between keys that nearly touch, and then the report names it.
- Where two keys in a row differ only on nearly still axes, the others stop and wait while those
  move. So marks on two such keys can't share a frame.
- If every axis is nearly still, they all shape the path.

## How it works

src/path.stet fits monotone cubics through the keys, and src/cells.stet turns the limits into bounds
on short cells of that path, with src/lead.stet for keys that nearly touch. src/leg.stet has the
forward and backward passes. src/schedule.stet carries the range of possible speeds from mark to
mark, and src/pacing.stet picks among them. All of that works in floats, and only proposes rows,
which src/safety.stet then checks in exact integers.

A shot with 1,000 marks and six axes takes about 2 seconds and 250 MB, and both grow with the keys.

## What's proved, checked and tested

**Checked on every run,** exactly, on the rounded positions:
- From frame to frame, no axis exceeds its speed or acceleration limit, counting the start from rest
  and the stop at the end.
- Every axis has one position for each frame, starts on the first key and ends on the last.
- On a mark's frame, every axis is exactly on that mark.
- The keys are approached in order, and on its way to a key no axis backs up or goes beyond it.
- No key is skipped. If one is passed between two rows, those leave each axis time to go by way of
  it at top speed, and it's beyond them by at most 3/16 of a frame's acceleration.
- Each step of the search for frames that work moves a mark later.

**Proved:**
- The check of the rows accepts just the moves that keep those rules. So every axis has a row within
  half a frame's travel of each of its keys.
- Rows are only written for a move that passed that check for the shot that was read, with the frame
  rate, limits, keys and marks of the input that you named.
- Standard output gets the header, then exactly one line for each frame, in order, with its number
  and each axis's checked position.
- A refusal comes with a move that passed the check with the same positions, limits and frame rate.
  It keeps every mark, adds none and moves at least one. It moves none earlier, given the check on
  the search. Each moved mark is named with its new frame, and no rows are written.
- Once the command line is accepted, it exits with 0 just when it has written the rows, and with 1
  just when it has refused a mark.
- An axis that really moves is fitted with the very same curves, whichever nearly still axes are in
  the shot.
- The stretches that the report is given cover the whole move, with no gap or overlap.

**Only tested:**
- That the solver passes the checks. If it didn't, the program would stop and write nothing.
- That the move is the quickest. It errs on the slow side, typically by under 0.1%, and is tested to
  be within 0.5% of a plain solver's, even where keys nearly touch. It loses more if a limit is so
  small, for the frame rate, that rounding to nine places uses up part of it. An acceleration of
  0.01 loses 0.6% at 240 fps, and 12% at 1,000 fps. It can also lose where keys nearly touch and a
  nearly still axis is so weak that it sets the pace. The worst of 6,000 drawn shots lost 8%.
- That marks which can be met aren't refused, and that the frames in a refusal are accepted when you
  ask for them.
- That the path is smooth, and keeps within the limits between frames.
- That each row is a point on that path. The check looks at each axis alone, and only puts them all
  on a key within the same frame, or at the same instant if it's a mark.
- That the crane stops where the other axes wait for a nearly still one, and that all the axes shape
  the path if all are nearly still.
- Turning a number's digits into billionths, and refusing input that can't be used.
- That an `--out` file holds what would have been printed, is replaced whole or not at all, and is
  never the shot itself.
- The report's text, and which motor or mark it names. It's compared with the rows on drawn shots,
  with marks and without.
