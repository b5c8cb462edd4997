# Reviews

Bugs 1 to 3 have since been fixed, and the owner has decided the rest. README.md and NOTES.md say
what holds today.

## 2027-01-09, at bac4b25

Tried, on the built program:
- 80,000 drawn shots with marks, holds, noise, near keys and every `--places`. Each offer was asked
  for, and rows and cues were checked by a separate exact checker (moves under 20,000 frames).
- 14,000 shots that were made to work, then had marks freed or made too soon, and 12,000 with extreme
  limits, positions and frame rates.
- Up to 1,000 marks, on every frame and every sixth.
- Odd numbers, names and `--places` values, repeated fields, a byte order mark, input that's cut
  short or doubled, a full disk, and `--out` through a link or onto the shot.

Nothing panicked, no row broke a limit, a mark or a hold, and every offer worked.

### Bugs

**1. Refusing one mark can take minutes.** This prints a shot of 1,003 keys on one axis. It's a
steady 1 m/s with a mark every six frames, and only key 2's `takes` is too low.

```python
import json
keys = [{"at": {"track": 0}}, {"at": {"track": 2}, "takes": 48}]
keys += [{"at": {"track": 2 + i / 4}, "takes": 6} for i in range(1, 1000)]
keys += [{"at": {"track": 252}, "frame": 6240}, {"at": {"track": 255}}]
axes = [{"name": "track", "max_speed": 1.5, "max_acceleration": 1}]
print(json.dumps({"fps": 24, "axes": axes, "keys": keys}))
```

- Right: a refusal in seconds. README.md gives about 2 s for 1,000 marks on six axes, and with the
  offered `"takes": 238` this shot is planned and written in 1.4 s.
- Seen: "238 frames would work" after 94 s of silence. With `"frame": 7440` it took 240 s. The same
  shot cut to 103 keys took 10 s.

**2. With `--places`, a mark that comes too soon can get no offer, though later frames work.** Run
this with `--places 3`:

```json
{"fps": 24, "axes": [{"name": "track", "max_speed": 1.5, "max_acceleration": 2}],
 "keys": [{"at": {"track": 0}}, {"at": {"track": 1.1}, "frame": 30}]}
```

- Right: exit 1 and a frame that works. SPEC.md says "A mark that comes too soon is refused with a
  frame that would work". Frame 30 is too soon with any places (nine offers 36), and with
  `--places 3` the program accepts 43, and every frame from 45 to 69.
- Seen: exit 2, and `axis "track": a limit is too small for the rows' precision at this frame rate,
  with --places 3`. The mark isn't named, so the operator is told to change a limit or the places
  when moving the mark would do. README.md does call a shot with no room for rounding bad input, but
  the ticket makes no such exception to SPEC.md.

### For the owner to decide

These follow from README.md or NOTES.md, but could hurt a user.

- **`--places` can nearly double a move, or an offer.** Take one axis from 0 to 1000 steps at 24 fps,
  with `max_speed` 50 and `max_acceleration` 5000. It ends on frame 481, but with `--places 0` on
  924, and the report blames "track speed" while the axis averages 52% of it. A mark on frame 490 is
  offered 924, though 500 is accepted. README.md put the loss at 41% at most, and is now corrected.
- **Ordinary shots can't have four places at 60 fps.** A track from 0 to 3, with limits of 1.5 and 1,
  exits with 2 for `--places 4`. This belongs to the first open question in NOTES.md.
- **The key that's named for rounding may not be the one at fault.** With those limits at 24 fps and
  `--places 4`, keys 0, 1.23456, 3.01009 and 0 are refused for key 2. Rounding key 2 only brings the
  same message for key 3, and rounding key 3 alone is enough.
- **No row need be on a repeated key.** With those limits at 24 fps, keys 0, 1.1, 1.1 and 2 give
  1.099897927 on frame 50 and 1.100374795 on 51, where both keys are cued. `"hold": 0` avoids that.

## 2027-01-09, second review, at 0ca4bb6

The code is as it was for the review above, so its two bugs stand. Tried, on the built program:
- 15,000 drawn shots in round numbers, each also run backward and with one limit raised. The
  report's motors were compared with the rows.
- 6,000 shots with close marks after holds. Lower numbers were tried against 928 lone offers, and
  every length up to 129 of the one free way against 477 refusals.
- 4,000 shots stretched to as many as 10,000,000 frames, and single ones with 96 axes, 5,000 noisy
  keys (5 s, 1.3 GB), 1,000 holds, or a sudden pause among up to 1,000 marks.
- 4,000 shots against the build from before `--places`, and the rows of 2,464 of them against a
  separately fitted path, to see that the axes keep in step between keys.
- 2,100 shots whose untimed keys have more places than `--places` gives.
- `--out` onto a pipe, a device, a folder, a hard link and a dangling link, four runs onto one file
  at once, a run killed while writing, closed streams, and names that aren't plain ASCII.

Nothing panicked, every offer that was asked for worked, and no lower number or other sharing did.
The old build's answers were the same, the rows were on the path, and no `--out` was half written.

### Bugs

**3. `--places` refuses a shot whose rounded rows keep every rule,** if the crane goes straight
through an untimed key that has more places. Run this with `--places 3`:

```json
{"fps": 24, "axes": [{"name": "track", "max_speed": 1.5, "max_acceleration": 2}],
 "keys": [{"at": {"track": 0}}, {"at": {"track": 0.6667}}, {"at": {"track": 1}, "frame": 120}]}
```

- Right: exit 0 and the nine-place rows rounded, as NOTES.md promises "whenever those keep the
  rules". They never back up, are on the mark, and use under 30% of each limit. Frames 70 to 72 are
  0.653, 0.667 and 0.680, so key 2 is passed on frame 71. README.md excepts rows that "miss it or go
  beyond it", but the crane doesn't turn or stop here, and any move has to go on past this key. With
  the key at 0.667, the program writes those very rows.
- Seen: exit 2, no rows, and `axis "track": a limit is too small for the rows' precision at this
  frame rate, with --places 3`. That sends the operator to the limits, which aren't at fault.
- It can also blame the key. With limits of 1.5 and 1, keys 0, 0.12346 and 0.3, the last on frame
  7200, and `--places 4`, it exits with 2 and `key 2: "track" has more decimal places than the
  rows`. Those rounded rows keep the rules too.
- It's common in slow moves. Of 300 one-minute slides from 0 to 1 through five keys of six places,
  with the first shot's limits, 251 were refused with `--places 3` and 54 with `--places 4`. The
  rounded rows of all 300 kept the rules.

### For the owner to decide

- **A hold on the last key can shorten the move, and change how a mark is passed.** With limits of
  1.5 and 1 at 24 fps, take keys 0, 2 on frame 480, and 4. The crane passes the mark at 0.28 a
  second, and ends on frame 542. With `"hold": 1` on the last key, it rushes the mark at 1.13 and
  ends on 532, hold and all. So the move without a hold isn't the quickest that meets its marks, and
  the one with it isn't "stretched evenly up to its last mark". Each follows from a rule in
  README.md or NOTES.md, but README.md also says that such a hold "lengthens the move".
- **A shot that's piped in can be lost.** `cat shot.json | tmp/main - --out shot.json` exits with 0,
  and leaves the rows in place of the shot. The program can't see where a pipe's text came from, but
  NOTES.md says that this is refused "even by way of ... standard input". That holds only for `<`.
