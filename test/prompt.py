#!/usr/bin/env python3
"""Checks that one mark among very many is refused promptly. It counts the processor's time."""
import json
import math
import os
import random
import re
import resource
import subprocess


def timed_run(shot):
    before = resource.getrusage(resource.RUSAGE_CHILDREN).ru_utime
    command = [os.environ["PROGRAM"], "-", "--cues"]
    result = subprocess.run(command, input=json.dumps(shot), capture_output=True, text=True)
    return result, resource.getrusage(resource.RUSAGE_CHILDREN).ru_utime - before


def steady_shot(marks, frame):
    keys = [{"at": {"track": 0}}, {"at": {"track": 2}, "takes": 48}]
    keys += [{"at": {"track": 2 + mark / 4}, "takes": 6} for mark in range(1, marks)]
    keys += [{"at": {"track": 2 + marks / 4}, "frame": frame}, {"at": {"track": 5 + marks / 4}}]
    axis = {"name": "track", "max_speed": 1.5, "max_acceleration": 1}
    return {"fps": 24, "axes": [axis], "keys": keys}


def test_a_steady_run_that_starts_too_soon():
    for marks, frame, offer in [(300, 2040, 238), (1000, 6240, 238), (1000, 7440, 1438)]:
        result, seconds = timed_run(steady_shot(marks, frame))
        assert (result.returncode, result.stdout) == (1, "")
        assert result.stderr == f"crane: key 2 comes too soon after 48 frames; {offer} frames would work\n"
        assert seconds < 10, f"{marks} marks up to frame {frame} took {seconds:.0f} s"


def drawn_shot(rng):
    """Returns a shot that works, with a long run of close marks from its second key. The crane
    waits before that key, and then never has room to stop until the last mark."""
    gap, speed, sway = rng.choice([1, 3, 6]), rng.uniform(0.8, 1.2), rng.choice([0, 0.1, 0.2])
    has_pan, wait = rng.random() < 0.5, int(10 ** rng.uniform(2.3, 5.5))

    def key_at(track):
        return {"at": {"track": round(track, 9), "pan": round(has_pan * 9 * math.sin(track / 3), 9)}}

    keys = [key_at(0)]
    fixed = {rng.randrange(100, 300), rng.randrange(100, 600)}
    for mark in range(300):
        seconds = mark * gap / 24
        key = key_at(3 + speed * seconds + sway * math.sin(seconds))
        if mark in fixed or (mark == 0 and rng.random() < 0.5):
            key["frame"] = wait + mark * gap
        else:
            key["takes"] = gap if mark else wait
        keys.append(key)
    keys.append(key_at(keys[-1]["at"]["track"] + 3))
    axes = [
        {"name": "track", "max_speed": 1.5, "max_acceleration": 1},
        {"name": "pan", "max_speed": 40, "max_acceleration": 60},
    ]
    return {"fps": 24, "axes": axes, "keys": keys}


def test_a_refusal_takes_little_longer_than_its_offer():
    for seed in range(12):
        shot = drawn_shot(random.Random(seed))
        mark = shot["keys"][1]
        field = "frame" if "frame" in mark else "takes"
        worked, mark[field] = mark[field], 10
        refusal, refusal_seconds = timed_run(shot)
        [offer] = re.findall(r"^crane: key 2 .*; \D*(\d+)\D* would work\n\Z", refusal.stderr)
        assert refusal.returncode == 1 and int(offer) <= worked

        mark[field] = int(offer)
        move, move_seconds = timed_run(shot)
        assert move.returncode == 0
        times = refusal_seconds / move_seconds
        assert times < 6, f"with seed {seed}, the refusal took {times:.0f} times as long as the move"


test_a_refusal_takes_little_longer_than_its_offer()
test_a_steady_run_that_starts_too_soon()
