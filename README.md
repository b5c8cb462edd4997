# crane

crane is a command for the operator of a motorized camera crane. You give it a *shot*: each motor's
limits, the key positions that the crane has to pass, and any frames on which it has to be on them.
It fits a smooth path through the keys, and finds the quickest timing that keeps within the limits,
or stretches that to hit a director's marks. It writes each axis's position for every frame, and
says which motor holds back each stretch.

## A first shot

This is examples/reveal.json. The crane passes a door on frame 72, and then goes on to a balcony as
fast as it can.

```json
{
  "fps": 24,
  "axes": [
    {"name": "track", "max_speed": 1.5, "max_acceleration": 1},
    {"name": "boom", "max_speed": 15, "max_acceleration": 20},
    {"name": "pan", "max_speed": 40, "max_acceleration": 60}
  ],
  "keys": [
    {"at": {"track": 0, "boom": -5, "pan": 0}},
    {"name": "door", "at": {"track": 2, "boom": 0, "pan": 10}, "frame": 72},
    {"at": {"track": 5, "boom": 10, "pan": 30}},
    {"name": "balcony", "at": {"track": 6, "boom": 35, "pan": 120}}
  ]
}
```

Build the program with `stet build`, and run it on that shot.

    $ tmp/main examples/reveal.json --out rows.csv
    The move ends on frame 192, after 8.00 s at 24 fps.
    frames   held back by
    0-72     the mark at key 2 "door" (track speed peaks at 82%)
    72-78    track acceleration
    78-106   track speed
    106-127  track acceleration
    127-136  pan acceleration
    136-138  track acceleration
    138-176  pan speed
    176-192  pan acceleration

That report goes to standard error. The rows go to rows.csv, or without `--out` to standard output.

    $ head -3 rows.csv
    frame,track,boom,pan
    0,0.000000000,-5.000000000,0.000000000
    1,0.000391373,-4.999021592,0.001956816

A mark that comes too soon is refused with an *offer* of a frame that works, and nothing is written.
Here the door is asked for on frame 40, and `-` reads the shot from standard input.

    $ sed 's/"frame": 72/"frame": 40/' examples/reveal.json | tmp/main -
    crane: key 2 "door" comes too soon at frame 40; frame 51 would work

A mark also comes too soon if the crane would pass it too fast to slow down for the next one. Every
mark that has to move is listed, and the listed numbers work together.

The program exits with 0 for a move, 1 for a mark that comes too soon, 2 for input that it can't
use, and 3 if its output couldn't be written.

## Writing a shot

- Each axis has its own unit, such as meters or degrees. Its limits are per second and per second
  squared.
- Every key gives a position for every axis. Its `name` is optional.
- A key with a `frame`, or with a `takes` as described below, is a *mark*.
- The crane starts at rest on frame 0, and ends at rest on the last key. After the last mark, or if
  there's none, it goes as fast as it can.
- A frame on the first key keeps the crane there until then.
- The crane also stops at a repeated key, but that changes the path around it. A `hold` doesn't.
  Without a hold the stop is an instant, so no row need be on the key.

### Holds, lengths and cues

This is examples/beats.json. The crane waits at the door for a second, and then takes four seconds
to get to the balcony.

```json
{
  "fps": 24,
  "axes": [{"name": "track", "max_speed": 1.5, "max_acceleration": 1}],
  "keys": [
    {"at": {"track": 0}},
    {"name": "door", "at": {"track": 1.1}, "hold": 24},
    {"name": "balcony", "at": {"track": 3.5}, "takes": 96}
  ]
}
```

With `--cues`, standard output gets a cue sheet in place of the rows. `--out` still gets the rows.

    $ tmp/main examples/beats.json --cues 2> /dev/null
    key,name,arrives,leaves
    1,,0,0
    2,door,51,75
    3,balcony,171,171

A key is *timed* if it's the first, or has `frame`, `takes` or `hold`. Each of those is a whole
number of frames, from 0 up. A key that isn't timed arrives and leaves on the first frame on which
the crane has reached it.

- `"hold": 24` brings the crane to rest on the key on a whole frame, its *arrival*, and it leaves 24
  frames later. The report gives the hold a line. A hold on the last key adds its frames to the
  move. But it may also change how the mark before it is passed, so the move may end sooner.
- `"takes": 96` puts the key 96 frames after the crane leaves the nearest timed key before it. It
  can't go with `frame`, or on the first key. Either of the two fixes a held key's arrival.

An offer may raise a `frame` or a `takes`, and never changes a hold.

    $ sed 's/"takes": 96/"takes": 40/' examples/beats.json | tmp/main -
    crane: key 3 "balcony" comes too soon after 40 frames; 75 frames would work

The way from one timed key to the next is *free* unless the second has `takes`.

- If neither a held key nor a later one has a `frame`, a free way to it takes the fewest whole
  frames that it can.
- Between one `frame` (or the start) and the next, the free ways share the frames that holds and
  `takes` leave, in proportion to the fewest that each needs. Where the limits or marks rule that
  out, they come as near to it as they can.

### Noise on a still axis

An axis is *nearly still* if its highest and lowest keys, rounded to nine places, are at most 0.001
apart.

- It has no say in the path of the other axes. They follow the path that they would without it.
- It still passes its own keys in order, is exactly on each mark, and keeps within its own limits.
  Those can hold the crane back, mostly between keys that nearly touch, and then the report names
  it.
- Where two keys in a row differ only on nearly still axes, the others stop and wait while those
  move. So marks on two such keys can't share a frame.
- If every axis is nearly still, they all shape the path.

## Fewer decimal places

Positions have nine decimal places. `--places N` rounds them to N, from 0 to 9, and can go with
`--out` and `--cues`. With 0 there's no decimal point, which suits a shot that's given in motor
steps.

    $ tmp/main examples/reveal.json --places 4 2> /dev/null | head -3
    frame,track,boom,pan
    0,0.0000,-5.0000,0.0000
    1,0.0004,-4.9990,0.0019

The rounded rows are what the motors get, and nothing smooths them afterwards. So they have to keep
the limits and hit the marks.

- If the usual move does so once it's rounded, that's what is written.
- If it doesn't, it's planned again with room for the rounding. It may then end later, or a mark may
  come too soon. The move above ends on frame 193, and not 192. So use the same `--places` for the
  rows, for their cue sheet, and when you take up an offer.
- That slower move uses a whole number of the last place for each motor's top speed, the most that
  fits in a frame. For its acceleration, it uses one less than the most that fits.
- So every moving axis has to be able to step one of the last place in a frame, and to change its
  step by two. Otherwise a limit is too small, and the shot is bad input. With three places at 24
  fps, that's a top speed of 0.024 and an acceleration of 1.152. Huge positions may need more,
  and nine places need a little over twice as much.
- Keys aren't rounded for you. The first, the last and each timed one can't have more than N places,
  since a row has to be exactly on them. Nor can a key where an axis turns or stops, if its rows
  would then miss it or go beyond it, even in a still slower move that's tried for it. The message
  names a key and an axis that are at fault.
- Any other key can have more places on an axis that goes straight on through it. Rounding may put
  one axis past it some rows before another, and it's cued once they all have reached it.

## Limits

**Numbers.** No move can run past frame 10,000,000. Positions are rounded to nine decimal places,
and limits are rounded down to nine. Neither may be beyond a billion. The frame rate has at most
three places, and is at most 1,000,000.

**Files.** `--out` is replaced whole or not at all. An `--out` that's the shot itself is refused,
even by way of a link or of `<`. That can't be told of a shot that comes through a pipe, so
`cat shot.json | tmp/main - --out shot.json` replaces the shot.

**Time and memory.** Most shots of 1,000 marks take 1 to 5 seconds to plan or to refuse, and under
300 MB, even with six axes. Some take far longer. The slowest that we know have two axes, of which
one sways gently while the other travels. They take about 35 seconds, or 80 with `--places`, and up
to 2.5 GB. `--places` may plan a shot twice, or three times if an axis turns or stops at a key with
more places.

**How quick the move is.** It's typically under 0.1% slower than the quickest possible. It loses
more in three cases.
- Rounding to nine places uses up part of a very small limit at a high frame rate. An acceleration
  of 0.01 loses 0.6% at 240 fps, and 12% at 1,000 fps.
- A nearly still axis may be so weak that it sets the pace where keys nearly touch. The worst such
  shot that we know loses 8%.
- A move that's planned again for `--places` can take up to twice as long. At 24 fps, an
  acceleration of 1 loses 4% with four places, and so does a top speed of 50 with `--places 0`.

**How low an offer is.** A lone mark is offered the least number that works, with two exceptions. If
the only numbers that let the other marks stay are a narrow band, over 64 frames from both its
earliest and its latest, the search can step over them, and the offer then moves several marks. With
`--places`, a much lower number may also work.

## What's checked, proved and tested

The solver works in floats, and only proposes rows. A small check then tests them in exact integers,
and it's proved that no rows are written without passing it. That the move is the quickest is only
tested.

### Checked on every run

These rules are checked on the positions as they're rounded for writing. A move that breaks one
isn't written.

- No position has more places than were asked for.
- From frame to frame, no axis exceeds its speed or acceleration limit, counting the start from rest
  and the stop at the end.
- Every axis has one position for each frame, starts on the first key and ends on the last.
- On a mark's frame, every axis is exactly on that mark. For a `takes`, that's exactly its number of
  frames after the crane left the timed key before.
- Every axis is exactly on a held key for the whole hold, and moves as gently into it and out of it
  as a motor that's at rest there.
- The keys are approached in order, and on its way to a key no axis backs up or goes beyond it.
- The axes reach each key within the same frame. One that goes straight through an untimed key with
  more places may get there sooner or later, but is then within half of the last place of it.
- No key is skipped. A key that isn't timed may fall between two rows, but every axis has a row
  within half a frame's travel of it, at top speed.
- No move or offer runs past frame 10,000,000.
- An offer never lowers a `frame` or a `takes`.

### Proved

- The check of the rows accepts just the moves that keep its rules. It relies on the program's own
  test of which keys are timed, which isn't proved. Rounding never lets an axis reach a timed key
  early or late.
- Rows and cues are only written for a move that passed the check, with the frame rate, limits,
  keys, marks and holds of the input that you named. If both are written, they're of the same move.
  Reading each position and limit from its digits is only tested.
- Rows on standard output are the header, then exactly one line for each frame, in order, with its
  number and each axis's checked position. Each position has exactly the places that you asked for,
  and a zero has no minus sign.
- The cue sheet is its header, then one line for each key, in order. A timed key is cued on the
  frames on which it was checked. No key is cued before the crane leaves the one before it.
- A refusal's offer has passed the check, with the same positions, limits, holds, frame rate and
  places. It keeps every mark, adds none and raises at least one. Each raised mark is named with its
  new number, and no rows or cues are written.
- Once the command line is accepted, it exits with 0 just when it has written the rows or cues that
  were asked for, and with 1 just when it has refused a mark and made an offer.
- Marks and holds never change the curves that are fitted through the keys, and a nearly still axis
  never changes the curves of the axes that really move. That the rows follow those curves is only
  tested.
- The report's stretches cover the whole move, with no gap or overlap.

### Only tested

- The solver finds a move that passes the check. No proof says that any shot is accepted.
- The move is the quickest, to within 0.5% of a plain solver's, even where keys nearly touch. The
  exceptions are under Limits, above.
- Marks that can be met aren't refused, however the frames have to be shared. The numbers in a
  refusal are accepted when you ask for them, and a lone mark is offered the least that works.
- The path is smooth, and keeps within the limits between frames.
- Each row is a point on that path. The check makes the axes reach each key together, but it doesn't
  keep them in step between keys.
- Holds begin, and free ways share their frames, as described above.
- The crane stops where the other axes wait for a nearly still one, and all the axes shape the path
  if all are nearly still.
- The rows for `--places` are the nine-place ones rounded, where those keep the rules. The rounding
  itself is proved to give the nearest number.
- A key that isn't timed is cued on the very first row that has reached it, and each cue is written
  as the right line of CSV.
- The report names the right motor, mark or hold, in the right words.
- Input that can't be used is refused. A limit is only called too small when it is, and a key that's
  named for rounding is really at fault.
- An `--out` file holds what would have been printed, is replaced whole or not at all, and is never
  the shot itself, unless that comes through a pipe.
- A lone mark among hundreds is refused in under six times as long as its offer takes to plan.

## Finding your way in the code

src/main.stet reads the shot and writes the answer. In between, src/planner.stet goes through these
steps, and tries them again with more room if rounding breaks a rule.

1. src/fine_keys.stet decides which keys may have more places than the rows, and src/rooms.stet
   lowers the limits to leave room for rounding.
2. src/path.stet fits monotone cubics through the keys. src/cells.stet turns the limits into bounds
   on short cells of that path, with src/lead.stet for keys that nearly touch. src/course.stet puts
   the cells together, and src/leg.stet has the forward and backward passes over them.
3. src/beat.stet carries the possible speeds from one timed key to the next, and src/schedule.stet
   raises the marks that it misses.
4. src/sharing.stet gives the free ways their lengths, and src/pacing.stet picks among the speeds.
5. src/sampling.stet works out the rows, and src/rows.stet rounds them. If they miss a key or go
   beyond it, src/blame.stet finds which.
6. src/safety.stet checks the rows.

`stet prove` proves the claims, and `stet test --scripts` runs the tests. Those are in src/, in a
.tests file for each module or subject, and the scripts in test/ try the built program.
src/samples.tests has the shots that the tests share, and src/plans.tests has their helpers.
NOTES.md lists the rules that any change has to keep.
