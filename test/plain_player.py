#!/usr/bin/env python3
"""Plays a disc from its documented format alone, and compares every recording with that."""
import os
import struct
import zlib

from program import run
from recordings import HEIGHT, HIDDEN, WIDTH, read_frames, read_sound

SONG = os.path.join(os.path.dirname(__file__), "awkward.song")
BACKDROP = bytes(4 + y * 12 // HEIGHT for y in range(HEIGHT) for _ in range(WIDTH))


def play(path):
    """Returns a disc's marks, and the sound and the picture of each sector."""
    marks, sounds, frames = {}, [], []
    shapes, inks, canvas = {}, {}, bytearray(BACKDROP)
    with open(path, "rb") as disc:
        allowance, sector_count, mark_count, fingerprint = struct.unpack("<5xBIII", disc.read(18))
        for start, name in struct.iter_unpack("<I28s", disc.read(32 * mark_count)):
            marks[name.rstrip(b"\0").decode()] = start
        disc.read(4)
        for number in range(sector_count):
            sector = disc.read(883 + 11 * allowance)
            assert disc.read(4) == struct.pack("<I", zlib.crc32(sector, number) ^ fingerprint)
            assert sector[882] <= allowance
            for slot in range(sector[882]):
                for place in apply(sector[883 + 11 * slot :][:11], shapes, inks):
                    paint(canvas, place, shapes.get(place, 0), inks.get(place, HIDDEN))
            sounds.append(sector[:882])
            frames.append(bytes(canvas))
        assert not disc.read()
    return marks, sounds, frames


def apply(slot, shapes, inks):
    """Carries out one command, and returns the places of the tiles that it names."""
    if slot.startswith(b"T"):
        column, row, pixels = struct.unpack("<xBBQ", slot)
        shapes[column, row] = pixels
        return [(column, row)]
    left, top, right, bottom, ink = slot[1:6]
    places = [(x, y) for x in range(left, right + 1) for y in range(top, bottom + 1)]
    inks.update(dict.fromkeys(places, ink))
    return places


def paint(canvas, place, pixels, ink):
    column, row = place
    for bit in range(60):
        at = (row * 10 + bit // 6) * WIDTH + column * 6 + bit % 6
        canvas[at] = ink if ink != HIDDEN and pixels >> bit & 1 else BACKDROP[at]


for allowance in ["1", "8"]:
    run("pack", SONG, "a.disc", "--allowance", allowance, "--notice", "20ms")
    marks, sounds, frames = play("a.disc")
    assert len(marks) == 7
    for options, start in [([], 0)] + [(["--from", name], at) for name, at in marks.items()]:
        run("play", "a.disc", "--audio", "a.wav", "--video", "a.gif", *options)
        assert read_frames("a.gif") == frames[start:], options
        assert read_sound("a.wav") == b"".join(sounds[start:]), options
