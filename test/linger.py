#!/usr/bin/env python3
"""Compares the sample song's recordings with and without lingering."""
from program import TWINKLE, check_restarts, record, run
from recordings import text_row

# Worked out by hand, for each line: the first frame that may be without it, and the first that may
# be when it lingers for a second. Two lines meet a mark, and the last one goes in the last frame.
LEAVES = [(299, 349), (499, 500), (699, 749), (899, 900), (1099, 1149), (1369, 1419)]

run("pack", TWINKLE.path, "plain.disc")
run("pack", TWINKLE.path, "a.disc", "--linger", "1s")
plain_sound, plain = record("plain.disc")
sound, frames = record("a.disc")
assert sound == plain_sound and len(frames) == len(plain)

for line, (finished, lingered) in enumerate(LEAVES):
    row = line % 4
    ending, empty = text_row(plain[finished - 1], row), text_row(plain[0], row)
    assert ending != empty
    for now in range(finished, lingered):
        assert text_row(frames[now], row) == ending, (line, now)
    assert text_row(frames[lingered], row) == empty, line

check_restarts("a.disc", TWINKLE.marks, sound, frames)
