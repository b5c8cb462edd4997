#!/usr/bin/env python3
"""Runs large shots through the built program, and checks the rows as they were printed."""
import json
import math
import os
import re
import subprocess
from decimal import Decimal


def run(shot, places=9):
    command = [os.environ["PROGRAM"], "-", "--out", "rows.csv", "--cues"]
    if places != 9:
        command += ["--places", str(places)]
    return subprocess.run(command, input=json.dumps(shot), capture_output=True, text=True)


def exact(number):
    return Decimal(repr(number))


def is_timed(key):
    return "frame" in key or "takes" in key or "hold" in key


def check_cues(shot, sheet):
    cues = [tuple(map(int, line.split(",")[2:])) for line in sheet.splitlines()[1:]]
    assert len(cues) == len(shot["keys"])
    left = 0
    for key, (arrives, leaves) in zip(shot["keys"], cues):
        assert arrives == key.get("frame", arrives)
        assert arrives - left == key.get("takes", arrives - left) >= 0
        assert leaves - arrives == key.get("hold", 0)
        if is_timed(key):
            left = leaves
    return cues


def check_rows(shot, places=9):
    result = run(shot, places)
    assert result.returncode == 0, result.stderr
    with open("rows.csv") as file:
        header, *rows = (line.rstrip("\n").split(",") for line in file)
    assert header == ["frame"] + [axis["name"] for axis in shot["axes"]]
    assert [int(row[0]) for row in rows] == list(range(len(rows)))
    assert f"ends on frame {len(rows) - 1}," in result.stderr

    cues = check_cues(shot, result.stdout)
    assert cues[-1][1] <= len(rows) - 1

    fps = exact(shot["fps"])
    for column, axis in enumerate(shot["axes"], 1):
        track = [Decimal(row[column]) for row in rows]
        assert all(len(row[column].partition(".")[2]) == places for row in rows)
        assert not any(at.is_zero() and at.is_signed() for at in track)
        steps = [0] + [after - before for before, after in zip(track, track[1:])] + [0]
        changes = [after - before for before, after in zip(steps, steps[1:])]
        assert max(map(abs, steps)) * fps <= exact(axis["max_speed"])
        assert max(map(abs, changes)) * fps * fps <= exact(axis["max_acceleration"])
        for key, (arrives, leaves) in zip(shot["keys"], cues):
            if is_timed(key):
                assert set(track[arrives:leaves + 1]) == {exact(key["at"][axis["name"]])}


def check_refused_then_accepted(shot, places=9):
    result = run(shot, places)
    assert result.returncode == 1, result.stderr
    for key, frame in re.findall(r"key (\d+) .*; frame (\d+) would work", result.stderr):
        shot["keys"][int(key) - 1]["frame"] = int(frame)
    for key, frames in re.findall(r"key (\d+) .*; (\d+) frames would work", result.stderr):
        shot["keys"][int(key) - 1]["takes"] = int(frames)
    check_rows(shot, places)


def winding_shot(key_count):
    names = ["track", "swing", "boom", "pan", "tilt", "roll"]
    return {
        "fps": 23.976,
        "axes": [{"name": name, "max_speed": 1.5, "max_acceleration": 1} for name in names],
        "keys": [
            {"at": {name: round(3 * math.sin(key * (0.5 + 0.09 * index) + index), 6)
                    for index, name in enumerate(names)}}
            for key in range(key_count)
        ],
    }


def test_a_thousand_keys():
    shot = winding_shot(1000)
    check_rows(shot)
    for index, key in enumerate(shot["keys"]):
        key["frame"] = 40 * index
    check_refused_then_accepted(shot)


def test_a_thousand_keys_with_noise():
    # The roll only has noise, and nothing else moves on the way to every tenth key.
    shot = winding_shot(1000)
    keys = shot["keys"]
    for index, key in enumerate(keys):
        if index % 10 == 9:
            key["at"] = dict(keys[index - 1]["at"])
        key["at"]["roll"] = round(0.0005 * math.sin(index * index), 9)
    check_rows(shot)
    for index, key in enumerate(keys):
        key["frame"] = 40 * index
    check_refused_then_accepted(shot)


def test_a_thousand_beats():
    shot = winding_shot(1000)
    for index, key in enumerate(shot["keys"]):
        if index % 3 == 0:
            key["hold"] = index % 7
        if index % 5 == 4:
            key["frame"] = 75 * index
        elif index % 2 == 1:
            key["takes"] = 60
    check_refused_then_accepted(shot)


def test_a_thousand_keys_in_motor_steps():
    shot = winding_shot(1000)
    for axis in shot["axes"]:
        axis.update(max_speed=15000, max_acceleration=10000)
    for key in shot["keys"]:
        key["at"] = {name: round(10000 * at) for name, at in key["at"].items()}
    check_rows(shot, 0)
    for index, key in enumerate(shot["keys"]):
        key["frame"] = 40 * index
    check_refused_then_accepted(shot, 0)


def test_a_mark_on_every_frame(field):
    # These marks speed up at 0.4 m/s², which the motor can follow.
    keys = [{"at": {"track": round(0.2 * (frame / 24) ** 2, 9)}} for frame in range(200)]
    for frame, key in enumerate(keys):
        if field == "frame":
            key["frame"] = frame
        elif frame > 0:
            key["takes"] = 1
    axis = {"name": "track", "max_speed": 30, "max_acceleration": 0.5}
    shot = {"fps": 24, "axes": [axis], "keys": keys + [{"at": {"track": 30}}]}
    check_rows(shot)

    # To dawdle before the last of them, it has to slow down over many marks.
    keys[-1][field] = 5000
    check_refused_then_accepted(shot)


def test_the_longest_move():
    shot = winding_shot(4)
    shot["axes"] = shot["axes"][:1]
    shot["keys"] = [{"at": {"track": key["at"]["track"]}} for key in shot["keys"]]
    shot["keys"][-1]["frame"] = 10_000_000
    assert run(shot).returncode == 0
    with open("rows.csv", "rb") as file:
        assert sum(1 for _ in file) == 10_000_002
    os.remove("rows.csv")

    shot["keys"].append(shot["keys"][0])
    result = run(shot, 6)
    assert result.returncode == 2 and "past frame 10000000" in result.stderr
    assert not os.path.exists("rows.csv")


test_a_thousand_keys()
test_a_thousand_keys_with_noise()
test_a_thousand_beats()
test_a_thousand_keys_in_motor_steps()
test_a_mark_on_every_frame("takes")
test_a_mark_on_every_frame("frame")
test_the_longest_move()
