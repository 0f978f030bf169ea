#!/usr/bin/env python3
"""Checks the sample song's recordings, pixel by pixel and sample by sample."""
from program import TWINKLE, check_restarts, record, run
from recordings import HIDDEN, SINGING, SUNG, WAITING, read_frames

# The frame in which each syllable's note starts, worked out by hand.
ONSETS = [100 + 200 * line + 25 * beat for line in range(5) for beat in range(7)]
ONSETS += [1100 + 30 * beat for beat in range(7)]

for allowance in ["2", "8"]:
    run("pack", TWINKLE.path, "a.disc", "--allowance", allowance)
    sound, frames = record("a.disc")
    assert len(frames) == 1420 and len(sound) == 1420 * 882
    assert not any(HIDDEN in frame for frame in frames)

    # A pixel lights up only as a note starts, and only if it was in view half a second before.
    lit = []
    for now in range(1, len(frames)):
        if frames[now] == frames[now - 1]:
            continue
        changes = set(zip(frames[max(now - 25, 0)], frames[now - 1], frames[now]))
        for earlier, before, after in changes:
            if after == SINGING != before:
                assert earlier == before == WAITING, now
                lit.append(now)
            if after == SUNG:
                assert before in (SINGING, SUNG), now
    assert lit == ONSETS, lit

    check_restarts("a.disc", TWINKLE.marks, sound, frames)

# Before anything is in view, the first line is already being drawn.
run("play", "a.disc", "--video", "hidden.gif", "--show-hidden")
assert WAITING not in frames[5] and HIDDEN in read_frames("hidden.gif")[5]
