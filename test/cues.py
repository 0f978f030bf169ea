#!/usr/bin/env python3
"""Checks the dots and captions in the recordings of the sample song that has them."""
import os

from recordings import SUNG, WAITING, WIDTH, read_frames, read_sound, run

SONG = os.path.join(os.path.dirname(__file__), "..", "songs", "amazing-grace.song")
MARKS = {"verse": 266, "break": 1066, "ending": 1406}
PIXELS_IN_A_DOT = 52

# By text row, and worked out by hand: the frames of each count's beats, and of each caption's notes.
COUNTS = {1: [166, 200, 233], 0: [1266, 1300, 1333, 1366]}
CAPTIONS = {0: (0, 266), 3: (1066, 1366)}


def inks(frame, top, height):
    """The pixels in some rows of tiles that aren't backdrop."""
    return frame[top * 10 * WIDTH : (top + height) * 10 * WIDTH].translate(None, bytes(range(4, 16)))


run("pack", SONG, "a.disc")
run("play", "a.disc", "--audio", "a.wav", "--video", "a.gif")
sound, frames = read_sound("a.wav"), read_frames("a.gif")

for row in range(4):
    beats = COUNTS.get(row, [])
    dots = [inks(frame, 3 * row, 1) for frame in frames]
    shown = next((now for now, pixels in enumerate(dots) if pixels), len(frames))
    assert not beats or beats[0] - 100 <= shown <= beats[0] - 25, row
    for now in range(shown, len(frames)):
        lit = sum(now < beat for beat in beats)
        assert dots[now] == bytes([WAITING]) * (lit * PIXELS_IN_A_DOT), (row, now)
    assert beats or shown == len(frames), row

for row, (start, end) in CAPTIONS.items():
    whole = inks(frames[start + 100], 3 * row + 1, 2)
    assert set(whole) == {SUNG}
    for now in range(end + 25):
        allowed = [b""] if now < start else [whole] if start + 100 <= now < end - 1 else [b"", whole]
        assert inks(frames[now], 3 * row + 1, 2) in allowed, (row, now)
    assert not inks(frames[end + 24], 3 * row + 1, 2), row

for mark, start in MARKS.items():
    run("play", "a.disc", "--from", mark, "--video", "b.gif")
    assert read_frames("b.gif") == frames[start:], mark

# The sound is the same without them.
with open(SONG) as song, open("plain.song", "w") as plain:
    plain.writelines(line for line in song if not line.startswith(("count", "caption")))
run("pack", "plain.song", "a.disc")
run("play", "a.disc", "--audio", "a.wav")
assert read_sound("a.wav") == sound
