#!/usr/bin/env python3
"""Tries outputs that are links or pipes, on a real disk.

However its outputs are named, `play` keeps both recordings or refuses, and spares the disc. Neither
`pack` nor `play` writes over a song under another name, or waits on a pipe.
"""
import itertools
import os
import tempfile
from pathlib import Path

from program import run

LINKS = {"to-a": "a", "also-to-a": "./a", "to-to-a": "to-a", "to-b": "b", "to-disc": "disc", "here": "."}

# Each name, and the file that it leads to.
NAMES = {
    "a": "a", "here/a": "a", "to-a": "a", "also-to-a": "a", "to-to-a": "a",
    "b": "b", "to-b": "b",
    "disc": "disc", "to-disc": "disc",
}

Path("song").write_text("notes C4")
run("pack", "song", "disc")
run("play", "disc", "--audio", "wav", "--video", "gif")
disc, wav, gif = (Path(name).read_bytes() for name in ["disc", "wav", "gif"])

for audio, video, outputs_exist in itertools.product(NAMES, NAMES, [False, True]):
    case = (audio, video, outputs_exist)
    with tempfile.TemporaryDirectory(dir=".") as name:
        folder = Path(name)
        (folder / "disc").write_bytes(disc)
        for link, target in LINKS.items():
            (folder / link).symlink_to(target)
        older = {file: "RIFF older" if file == NAMES[audio] else "GIF8 older" for file in "ab"}
        if outputs_exist:
            for file, text in older.items():
                (folder / file).write_text(text)

        arguments = ["play", "disc", "--audio", audio, "--video", video]
        if len({"disc", NAMES[audio], NAMES[video]}) == 3:
            run(*arguments, cwd=folder)
            assert (folder / audio).read_bytes() == wav and (folder / video).read_bytes() == gif, case
        else:
            message = run(*arguments, exit_code=2, cwd=folder)
            assert "are the same file" in message, case
            if outputs_exist:
                assert all((folder / file).read_text() == text for file, text in older.items()), case
        assert (folder / "disc").read_bytes() == disc, case

# A song is spared under any name, and a pipe is refused without waiting to read it.
os.symlink("song", "to-song")
os.link("song", "also-song")
os.mkfifo("pipe")
Path("other").write_text("notes D4")
for name in ["song", "to-song", "also-song", "pipe"]:
    for arguments in [["pack", "other", name], ["play", "disc", "--audio", name], ["play", "disc", "--video", name]]:
        message = run(*arguments, exit_code=2, timeout=20)
        assert name in message, arguments
        assert Path("song").read_text() == Path("also-song").read_text() == "notes C4", arguments
