"""Runs the built program, for the scripts in this folder."""
import os
import subprocess
from collections import namedtuple
from pathlib import Path

from recordings import read_frames, read_sound

# A sample song, and the frame of each of its marks, worked out by hand.
Sample = namedtuple("Sample", "path marks")
SONGS = Path(__file__).parent.parent / "songs"
TWINKLE = Sample(SONGS / "twinkle.song", {"verse": 100, "bridge": 500, "refrain": 900})
GRACE = Sample(SONGS / "amazing-grace.song", {"verse": 266, "break": 1066, "ending": 1406})


def run(*arguments, exit_code=0, cwd=None, timeout=None):
    """Expects the program to exit with this code, and returns its standard error."""
    command = [os.environ["PROGRAM"], *arguments]
    result = subprocess.run(
        command, cwd=cwd, timeout=timeout, stdout=subprocess.DEVNULL, stderr=subprocess.PIPE, text=True
    )
    assert result.returncode == exit_code, result
    return result.stderr


def record(disc, *options):
    """Plays a disc, and returns its sound and its frames."""
    run("play", disc, "--audio", "a.wav", "--video", "a.gif", *options)
    return read_sound("a.wav"), read_frames("a.gif")


def check_restarts(disc, marks, sound, frames):
    """From each mark, the disc has to play the rest of this sound and these frames."""
    for mark, start in marks.items():
        assert record(disc, "--from", mark) == (sound[start * 882 :], frames[start:]), mark
