#!/usr/bin/env python3
"""Checks that one mark among very many is refused promptly. It counts the processor's time."""
import json
import os
import resource
import subprocess


def timed_run(shot):
    before = resource.getrusage(resource.RUSAGE_CHILDREN).ru_utime
    command = [os.environ["PROGRAM"], "-", "--cues"]
    result = subprocess.run(command, input=json.dumps(shot), capture_output=True, text=True)
    return result, resource.getrusage(resource.RUSAGE_CHILDREN).ru_utime - before


def steady_shot(marks, frame):
    keys = [{"at": {"track": 0}}, {"at": {"track": 2}, "takes": 48}]
    keys += [{"at": {"track": 2 + mark / 4}, "takes": 6} for mark in range(1, marks)]
    keys += [{"at": {"track": 2 + marks / 4}, "frame": frame}, {"at": {"track": 5 + marks / 4}}]
    axis = {"name": "track", "max_speed": 1.5, "max_acceleration": 1}
    return {"fps": 24, "axes": [axis], "keys": keys}


def test_a_steady_run_that_starts_too_soon():
    for marks, frame, offer in [(300, 2040, 238), (1000, 6240, 238), (1000, 7440, 1438)]:
        result, seconds = timed_run(steady_shot(marks, frame))
        assert (result.returncode, result.stdout) == (1, "")
        assert result.stderr == f"crane: key 2 comes too soon after 48 frames; {offer} frames would work\n"
        assert seconds < 10, f"{marks} marks up to frame {frame} took {seconds:.0f} s"


test_a_steady_run_that_starts_too_soon()
