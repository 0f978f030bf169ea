#!/usr/bin/env python3
"""However its outputs are named, play keeps both recordings or refuses, and spares the disc."""
import itertools
import os
import subprocess
import tempfile
from pathlib import Path

from recordings import run

LINKS = {"to-a": "a", "also-to-a": "./a", "to-to-a": "to-a", "to-b": "b", "to-disc": "disc", "here": "."}

# Each name, and the file that it leads to.
NAMES = {
    "a": "a", "here/a": "a", "to-a": "a", "also-to-a": "a", "to-to-a": "a",
    "b": "b", "to-b": "b",
    "disc": "disc", "to-disc": "disc",
}

Path("song").write_text("notes C4")
run("pack", "song", "disc")
run("play", "disc", "--audio", "wav", "--video", "gif")
disc, wav, gif = (Path(name).read_bytes() for name in ["disc", "wav", "gif"])

for audio, video, outputs_exist in itertools.product(NAMES, NAMES, [False, True]):
    case = (audio, video, outputs_exist)
    with tempfile.TemporaryDirectory(dir=".") as name:
        folder = Path(name)
        (folder / "disc").write_bytes(disc)
        for link, target in LINKS.items():
            (folder / link).symlink_to(target)
        older = {file: "RIFF older" if file == NAMES[audio] else "GIF8 older" for file in "ab"}
        if outputs_exist:
            for file, text in older.items():
                (folder / file).write_text(text)

        command = [os.environ["PROGRAM"], "play", "disc", "--audio", audio, "--video", video]
        result = subprocess.run(command, cwd=folder, capture_output=True, text=True)
        assert (folder / "disc").read_bytes() == disc, case
        if len({"disc", NAMES[audio], NAMES[video]}) == 3:
            assert result.returncode == 0, case
            assert (folder / audio).read_bytes() == wav and (folder / video).read_bytes() == gif, case
        else:
            assert result.returncode == 2 and "are the same file" in result.stderr, case
            if outputs_exist:
                assert all((folder / file).read_text() == text for file, text in older.items()), case

# A song is spared under any name, and a pipe is refused without waiting to read it.
os.symlink("song", "to-song")
os.link("song", "also-song")
os.mkfifo("pipe")
Path("other").write_text("notes D4")
for name in ["song", "to-song", "also-song", "pipe"]:
    for arguments in [["pack", "other", name], ["play", "disc", "--audio", name], ["play", "disc", "--video", name]]:
        result = subprocess.run([os.environ["PROGRAM"], *arguments], capture_output=True, text=True, timeout=20)
        assert result.returncode == 2 and name in result.stderr, arguments
        assert Path("song").read_text() == Path("also-song").read_text() == "notes C4", arguments
