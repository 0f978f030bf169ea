#!/usr/bin/env python3
"""Checks the dots and captions in the recordings of the sample song that has them."""
from program import GRACE, check_restarts, record, run
from recordings import SUNG, WAITING, dot_row, read_sound, text_row

PIXELS_IN_A_DOT = 52

# By text row, and worked out by hand: the frames of each count's beats, and of each caption's notes.
COUNTS = {1: [166, 200, 233], 0: [1266, 1300, 1333, 1366]}
CAPTIONS = {0: (0, 266), 3: (1066, 1366)}


def inks(pixels):
    """The pixels that aren't backdrop."""
    return pixels.translate(None, bytes(range(4, 16)))


run("pack", GRACE.path, "a.disc")
sound, frames = record("a.disc")

for row in range(4):
    beats = COUNTS.get(row, [])
    dots = [inks(dot_row(frame, row)) for frame in frames]
    shown = next((now for now, pixels in enumerate(dots) if pixels), len(frames))
    assert not beats or beats[0] - 100 <= shown <= beats[0] - 25, row
    for now in range(shown, len(frames)):
        lit = sum(now < beat for beat in beats)
        assert dots[now] == bytes([WAITING]) * (lit * PIXELS_IN_A_DOT), (row, now)
    assert beats or shown == len(frames), row

for row, (start, end) in CAPTIONS.items():
    whole = inks(text_row(frames[start + 100], row))
    assert set(whole) == {SUNG}
    for now in range(end + 25):
        allowed = [b""] if now < start else [whole] if start + 100 <= now < end - 1 else [b"", whole]
        assert inks(text_row(frames[now], row)) in allowed, (row, now)
    assert not inks(text_row(frames[end + 24], row)), row

check_restarts("a.disc", GRACE.marks, sound, frames)

# The sound is the same without them.
with open(GRACE.path) as song, open("plain.song", "w") as plain:
    plain.writelines(line for line in song if not line.startswith(("count", "caption")))
run("pack", "plain.song", "a.disc")
run("play", "a.disc", "--audio", "a.wav")
assert read_sound("a.wav") == sound
