#!/usr/bin/env python3
"""Compares the sample song's recordings with and without lingering."""
import os

from recordings import WIDTH, read_frames, read_sound, run

SONG = os.path.join(os.path.dirname(__file__), "..", "songs", "twinkle.song")
MARKS = {"verse": 100, "bridge": 500, "refrain": 900}

# Worked out by hand, for each line: the first frame that may be without it, and the first that may
# be when it lingers for a second. Two lines meet a mark, and the last one goes in the last frame.
LEAVES = [(299, 349), (499, 500), (699, 749), (899, 900), (1099, 1149), (1369, 1419)]


def record(*options):
    run("pack", SONG, "a.disc", *options)
    run("play", "a.disc", "--audio", "a.wav", "--video", "a.gif")
    return read_sound("a.wav"), read_frames("a.gif")


def text_row(frame, row):
    return frame[(1 + 3 * row) * 10 * WIDTH : (3 + 3 * row) * 10 * WIDTH]


plain_sound, plain = record()
sound, frames = record("--linger", "1s")
assert sound == plain_sound and len(frames) == len(plain)

for line, (finished, lingered) in enumerate(LEAVES):
    row = line % 4
    ending, empty = text_row(plain[finished - 1], row), text_row(plain[0], row)
    assert ending != empty
    for now in range(finished, lingered):
        assert text_row(frames[now], row) == ending, (line, now)
    assert text_row(frames[lingered], row) == empty, line

for mark, start in MARKS.items():
    run("play", "a.disc", "--from", mark, "--video", "b.gif")
    assert read_frames("b.gif") == frames[start:], mark
