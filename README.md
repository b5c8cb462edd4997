# crane

Finds the quickest timing for a camera crane along a smooth path, within every motor's speed and
acceleration limits, or stretches it to hit a director's marks. It writes each axis's position for
every frame, and says which motor holds back each stretch.

## Running it

    stet build
    tmp/main examples/reveal.json --out rows.csv

The rows go to rows.csv, or without `--out` to standard output. A shot named `-` is read from
standard input. An `--out` that's the shot itself is refused, but that can't be told of a shot that
comes through a pipe: `cat shot.json | tmp/main - --out shot.json` replaces it.

    frame,track,boom,pan
    0,0.000000000,-5.000000000,0.000000000
    1,0.000391373,-4.999021592,0.001956816
    ...

The report goes to standard error.

    The move ends on frame 192, after 8.00 s at 24 fps.
    frames   held back by
    0-72     the mark at key 2 "door" (track speed peaks at 82%)
    72-78    track acceleration
    78-106   track speed
    ...

With `--cues`, standard output gets a cue sheet in place of the rows. `--out` still gets the rows.
A key that isn't timed arrives and leaves on the first frame on which the crane has reached it.

    $ tmp/main examples/beats.json --cues
    key,name,arrives,leaves
    1,,0,0
    2,door,51,75
    3,balcony,171,171

A mark that comes too soon is refused, and no rows or cues are written.

    $ sed 's/"frame": 72/"frame": 40/' examples/reveal.json | tmp/main -
    crane: key 2 "door" comes too soon at frame 40; frame 51 would work
    $ sed 's/"takes": 96/"takes": 40/' examples/beats.json | tmp/main -
    crane: key 3 "balcony" comes too soon after 40 frames; 75 frames would work

A mark also comes too soon if the crane would pass it too fast to slow down for the next one. Every
mark that has to move is listed, and the listed numbers work together. An offer may raise `frame`
and `takes`, and never changes a hold.

It exits with 0 for a move, 1 for a mark that comes too soon, 2 for input that it can't use, and 3
if the rows or the cue sheet couldn't be written.

### Fewer decimal places

Positions have nine decimal places. `--places N` rounds them to N, from 0 to 9, and can go with
`--out` and `--cues`. With 0 there's no point, which suits a shot that's given in motor steps.

    $ tmp/main examples/reveal.json --places 4
    frame,track,boom,pan
    0,0.0000,-5.0000,0.0000
    1,0.0004,-4.9990,0.0019
    ...

The rounded rows are what the motors get, and nothing smooths them afterwards. So they have to keep
the limits and hit the marks.

- If the usual move does so once it's rounded, that's what is written.
- If not, it's planned again with room for the rounding. It may then end later, or a mark may come
  too soon. The move above ends on frame 193, and not 192. Use the same `--places` for the cue sheet
  as for the rows.
- That move uses a whole number of the last place for each motor's top speed, the most that fits in
  a frame. For its acceleration, it uses one less than the most that fits.
- So every moving axis has to be able to step one of the last place in a frame, and to change its
  step by two. Otherwise a limit is too small, and the shot is bad input. With three places at 24
  fps, that's a top speed of 0.024 and an acceleration of 1.152. Huge positions may need more,
  and nine places need a little over twice as much.
- Keys aren't rounded for you. The first, the last and each timed one can't have more than N places,
  since a row has to be exactly on them. Nor can a key where an axis turns or stops, if its rows
  would then miss it or go beyond it, even in a still slower move that's tried for it. The message
  names a key and an axis that are at fault.
- Any other key can have more places on an axis that goes straight on through it. Rounding may put
  one axis past it some rows before another, and it's cued once they all have reached it.

## The shot

```json
{
  "fps": 24,
  "axes": [
    {"name": "track", "max_speed": 1.5, "max_acceleration": 1},
    {"name": "pan", "max_speed": 40, "max_acceleration": 60}
  ],
  "keys": [
    {"at": {"track": 0, "pan": 0}},
    {"name": "door", "at": {"track": 2, "pan": 10}, "frame": 72},
    {"at": {"track": 6, "pan": 120}}
  ]
}
```

- Each axis has its own unit, such as meters or degrees. Limits are per second and per second
  squared.
- Every key gives a position for every axis. Its `name` is optional.
- A key with a `frame` or `takes` is a mark.
- The crane starts at rest on frame 0, and ends at rest on the last key. After the last mark, or if
  there's none, it goes as fast as it can.
- A frame on the first key keeps the crane there until then.
- The crane also stops at a repeated key, but that changes the path around it. A `hold` doesn't.
  Without a hold the stop is an instant, so no row need be on the key.

### Holds and lengths

A key is *timed* if it's the first, or has `frame`, `takes` or `hold`. Each is a whole number of
frames, from 0 up.

- `"hold": 24` brings the crane to rest on the key on a whole frame, its *arrival*, and it leaves 24
  frames later. The report gives the hold a line. A hold on the last key adds its frames to the
  move. But it may also change how the mark before it is passed, so the move may end sooner.
- `"takes": 96` puts the key 96 frames after the crane leaves the nearest timed key before it. It
  can't go with `frame`, or on the first key. Either of the two fixes a held key's arrival.

The way from one timed key to the next is *free* unless the second has `takes`.

- If neither a held key nor a later one has a `frame`, a free way to it takes the fewest whole
  frames that it can.
- Between one `frame` (or the start) and the next, the free ways share the frames that holds and
  `takes` leave, in proportion to the fewest that each needs. Where the limits or marks rule that
  out, they come as near to it as they can.

### Noise on a still axis

An axis is *nearly still* if its highest and lowest keys, rounded to nine places, are at most 0.001
apart.

- It has no say in the path of the other axes. They follow the path that they would without it.
- It still passes its own keys in order, is exactly on each mark, and keeps within its own limits.
  Those can hold the crane back, mostly between keys that nearly touch, and then the report names
  it.
- Where two keys in a row differ only on nearly still axes, the others stop and wait while those
  move. So marks on two such keys can't share a frame.
- If every axis is nearly still, they all shape the path.

## How it works

src/path.stet fits monotone cubics through the keys, and src/cells.stet turns the limits into bounds
on short cells of that path, with src/lead.stet for keys that nearly touch. src/leg.stet has the
forward and backward passes. src/beat.stet carries the possible speeds from one timed key to the
next, and src/schedule.stet raises the marks that it misses. src/sharing.stet gives the free ways
their lengths, and src/pacing.stet picks among the speeds. All of that works in floats, and only
proposes rows, which src/safety.stet then checks in exact integers. If the rounded rows miss a key
or go beyond it, src/blame.stet finds which.

A shot with 1,000 marks and six axes takes about 2 seconds and 250 MB, and both grow with the keys.
Refusing one of its marks takes about twice as long. With `--places` it may be planned twice, or
three times if an axis turns or stops at a key with more places.

## What's proved, checked and tested

**Checked on every run,** exactly, on the positions as they're rounded for writing. If a move fails,
it isn't written.
- No position has more places than were asked for.
- From frame to frame, no axis exceeds its speed or acceleration limit, counting the start from rest
  and the stop at the end.
- Every axis has one position for each frame, starts on the first key and ends on the last.
- On a mark's frame, every axis is exactly on that mark. For a `takes`, that's exactly its number of
  frames after the crane left the timed key before.
- Every axis is exactly on a held key for the whole hold, and moves as gently into it and out of it
  as a motor that's at rest there.
- The keys are approached in order, and on its way to a key no axis backs up or goes beyond it.
- The axes reach each key within the same frame. One that goes straight through an untimed key with
  more places may get there sooner or later, but is then within half of the last place of it.
- No key is skipped. A key that isn't timed may fall between two rows, but every axis has a row
  within half a frame's travel of it, at top speed.
- No move or offer runs past frame 10,000,000.
- An offer never lowers a `frame` or a `takes`.

**Proved:**
- The check of the rows accepts just the moves that keep its rules. It relies on the program's own
  tests of which keys are timed and of which axes are in step, and those aren't proved. But it's
  proved that rounding never lets an axis reach a timed key early or late.
- Rows and cues are only written for a move that passed the check, with the frame rate, limits,
  keys, marks and holds of the input that you named. If both are written, they're of the same move.
  Reading each position and limit from its digits is only tested.
- Rows on standard output are the header, then exactly one line for each frame, in order, with its
  number and each axis's checked position. Each position has exactly the places that you asked for,
  and a zero has no minus sign.
- The cue sheet is its header, then one line for each key, in order. A timed key is cued on the
  frames on which it was checked. No key is cued before the crane leaves the one before it.
- A refusal's offer has passed the check, with the same positions, limits, holds, frame rate and
  places. It keeps every mark, adds none and raises at least one. Each raised mark is named with its
  new number, and no rows or cues are written.
- Once the command line is accepted, it exits with 0 just when it has written the rows or cues that
  were asked for, and with 1 just when it has refused a mark and made an offer.
- Marks and holds never change the curves that are fitted through the keys, and a nearly still axis
  never changes the curves of the axes that really move. That the rows follow those curves is only
  tested.
- The report's stretches cover the whole move, with no gap or overlap.

**Only tested:**
- That the solver finds a move that passes the check. No proof says that any shot is accepted.
- That the move is the quickest. It errs on the slow side, typically by under 0.1%, and is tested to
  be within 0.5% of a plain solver's, even where keys nearly touch. It loses more if a limit is so
  small, for the frame rate, that rounding to nine places uses up part of it. An acceleration of
  0.01 loses 0.6% at 240 fps, and 12% at 1,000 fps. It can also lose where keys nearly touch and a
  nearly still axis is so weak that it sets the pace. The worst of 6,000 drawn shots lost 8%.
  A move that's planned again for `--places` can take up to twice as long. At 24 fps, an
  acceleration of 1 loses 4% with four places and 0.03% with six, and a top speed of 50 loses 4%
  with `--places 0`.
- That the rows for `--places` are the nine-place ones rounded, where those keep the rules. The
  rounding itself is proved to give the nearest number.
- That marks which can be met aren't refused, however the frames have to be shared, and that the
  numbers in a refusal are accepted when you ask for them.
- That a lone mark is offered the least number that works. If the only numbers that let the other
  marks stay are a narrow band, over 64 frames from both its earliest and its latest, the search can
  step over them. The offer then moves several marks. With `--places`, a much lower number may also
  work.
- That a lone mark among hundreds is refused in under six times as long as its offer takes to plan.
- When each hold begins, and how the free ways share their frames.
- That a key which isn't timed is cued on the very first row that has reached it, and how a cue
  is turned into a line of CSV.
- That the path is smooth, and keeps within the limits between frames.
- That each row is a point on that path. The check looks at each axis alone, so it only makes them
  reach each key together. It doesn't keep them in step between keys.
- That the crane stops where the other axes wait for a nearly still one, and that all the axes shape
  the path if all are nearly still.
- That input which can't be used is refused, that a limit is only called too small when it is, and
  that a key which is named for rounding is really at fault.
- That an `--out` file holds what would have been printed, is replaced whole or not at all, and is
  never the shot itself, unless that comes through a pipe.
- The report's text, and which motor, mark or hold it names. It's compared with the rows on drawn
  shots, with marks and holds and without.
