# Reviews

## 2027-01-09, at bac4b25

Tried, on the built program:
- 80,000 drawn shots with marks, holds, noise, near keys and every `--places`. Each offer was asked
  for, and rows and cues were checked by a separate exact checker (moves under 20,000 frames).
- 14,000 shots that were made to work, then had marks freed or made too soon, and 12,000 with extreme
  limits, positions and frame rates.
- Up to 1,000 marks, on every frame and every sixth.
- Odd numbers, names and `--places` values, repeated fields, a byte order mark, input that's cut
  short or doubled, a full disk, and `--out` through a link or onto the shot.

Nothing panicked, no row broke a limit, a mark or a hold, and every offer worked.

### Bugs

**1. Refusing one mark can take minutes.** This prints a shot of 1,003 keys on one axis. It's a
steady 1 m/s with a mark every six frames, and only key 2's `takes` is too low.

```python
import json
keys = [{"at": {"track": 0}}, {"at": {"track": 2}, "takes": 48}]
keys += [{"at": {"track": 2 + i / 4}, "takes": 6} for i in range(1, 1000)]
keys += [{"at": {"track": 252}, "frame": 6240}, {"at": {"track": 255}}]
axes = [{"name": "track", "max_speed": 1.5, "max_acceleration": 1}]
print(json.dumps({"fps": 24, "axes": axes, "keys": keys}))
```

- Right: a refusal in seconds. README.md gives about 2 s for 1,000 marks on six axes, and with the
  offered `"takes": 238` this shot is planned and written in 1.4 s.
- Seen: "238 frames would work" after 94 s of silence. With `"frame": 7440` it took 240 s. The same
  shot cut to 103 keys took 10 s.

**2. With `--places`, a mark that comes too soon can get no offer, though later frames work.** Run
this with `--places 3`:

```json
{"fps": 24, "axes": [{"name": "track", "max_speed": 1.5, "max_acceleration": 2}],
 "keys": [{"at": {"track": 0}}, {"at": {"track": 1.1}, "frame": 30}]}
```

- Right: exit 1 and a frame that works. SPEC.md says "A mark that comes too soon is refused with a
  frame that would work". Frame 30 is too soon with any places (nine offers 36), and with
  `--places 3` the program accepts 43, and every frame from 45 to 69.
- Seen: exit 2, and `axis "track": a limit is too small for the rows' precision at this frame rate,
  with --places 3`. The mark isn't named, so the operator is told to change a limit or the places
  when moving the mark would do. README.md does call a shot with no room for rounding bad input, but
  the ticket makes no such exception to SPEC.md.

### For the owner to decide

These follow from README.md or NOTES.md, but could hurt a user.

- **`--places` can nearly double a move, or an offer.** Take one axis from 0 to 1000 steps at 24 fps,
  with `max_speed` 50 and `max_acceleration` 5000. It ends on frame 481, but with `--places 0` on
  924, and the report blames "track speed" while the axis averages 52% of it. A mark on frame 490 is
  offered 924, though 500 is accepted. README.md put the loss at 41% at most, and is now corrected.
- **Ordinary shots can't have four places at 60 fps.** A track from 0 to 3, with limits of 1.5 and 1,
  exits with 2 for `--places 4`. This belongs to the first open question in NOTES.md.
- **The key that's named for rounding may not be the one at fault.** With those limits at 24 fps and
  `--places 4`, keys 0, 1.23456, 3.01009 and 0 are refused for key 2. Rounding key 2 only brings the
  same message for key 3, and rounding key 3 alone is enough.
- **No row need be on a repeated key.** With those limits at 24 fps, keys 0, 1.1, 1.1 and 2 give
  1.099897927 on frame 50 and 1.100374795 on 51, where both keys are cued. `"hold": 0` avoids that.
