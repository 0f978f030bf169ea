#!/usr/bin/env python3
"""Runs four full 80-minute discs through the built program: three crowded, one nearly empty."""
import os

from program import run
from recordings import read_images, read_sound


def pack(lines, *options):
    with open("a.song", "w") as song:
        song.write("tempo 3000\n" + "".join(lines))
    run("pack", "a.song", "a.disc", "--allowance", "8", *options)
    run("info", "a.disc", "--commands")


# The widest lines, as fast as the side channel can carry them, with a mark before each.
LINE = "mark m{0}\nnotes C4:6 D4:5 E4:5 G4:5\nwords {0:010}-abcdefghij-KLMNOPQRST-uvwxyz!?@#\n"
pack(["notes r:214\n"] + [LINE.format(number) for number in range(11416)])
run("play", "a.disc", "--audio", os.devnull, "--video", "a.gif")
straight = list(read_images("a.gif"))
assert sum(image[0] for image in straight) == 240_000

# After its first image, which is the whole screen, a restart records the same changes.
run("play", "a.disc", "--from", "m11000", "--audio", "b.wav", "--video", "b.gif")
restarted = list(read_images("b.gif"))[1:]
assert len(restarted) > 416 * 4 and restarted == straight[-len(restarted) :]
assert len(read_sound("b.wav")) == (416 * 21 + 50) * 882
os.remove("a.disc")

# Captions, and counts that overlap them and a mark.
CUES = "count 8\nnotes r:50\ncaption {0:040}\nmark m{0}\nnotes r:4 C4:6\nwords {0:040}\n"
pack(["notes r:250\n"] + [CUES.format(number) for number in range(3995)])
run("play", "a.disc", "--video", "a.gif")
straight = list(read_images("a.gif"))
assert sum(image[0] for image in straight) == 240_000
run("play", "a.disc", "--from", "m3900", "--video", "b.gif")
restarted = list(read_images("b.gif"))[1:]
assert len(restarted) > 94 * 8 and restarted == straight[-len(restarted) :]
os.remove("a.disc")

# The widest lines, each of which lingers for as long as its row can be spared.
WIDE = "notes C4:21\nwords {0:040}\n"
pack(["notes r:214\n"] + [WIDE.format(number) for number in range(11416)], "--linger", "380ms")
run("play", "a.disc", "--video", "a.gif")
assert sum(image[0] for image in read_images("a.gif")) == 240_000
os.remove("a.disc")

# This picture stands still for longer than one GIF image can last.
pack(["notes r:239000 C4:950\nwords la\n"])
run("play", "a.disc", "--video", "a.gif")
assert sum(image[0] for image in read_images("a.gif")) == 240_000
