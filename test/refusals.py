#!/usr/bin/env python3
"""Crowded 80-minute songs are refused promptly, even if both of the lines to find are near the end."""
import os

from program import run


def refusal(lines, *options):
    with open("a.song", "w") as song:
        song.write("tempo 3000\nnotes r:214\n" + "".join(lines))
    message = run("pack", "a.song", "a.disc", *options, exit_code=1, timeout=30)
    assert not os.path.exists("a.disc"), message
    return message


TOO_SHORT = "notes r\ncaption End\n"

# The widest lines, and then a run of them that's too quick for an allowance of 7.
WIDE = "notes C4:{0}\nwords {1:040}\n"
lines = [WIDE.format(24, number) for number in range(9900)]
lines += [WIDE.format(21, number) for number in range(100)]
message = refusal(lines + [TOO_SHORT], "--allowance", "7")
assert 19802 < int(message.split(":")[2]) <= 20002, message
assert message.endswith("This would fit with --allowance 8, but no allowance fits line 20004.\n"), message

# A line and a mark in nearly every sector, and then a run of lines that is too much for 7.
lines = [f"mark m{number}\nnotes C4\nwords a\n" for number in range(239_000)]
lines += ["notes C4:2\nwords aaa\n"] * 100
message = refusal(lines + [TOO_SHORT], "--allowance", "7", "--notice", "20ms")
assert 717_002 < int(message.split(":")[2]) <= 717_202, message
assert message.endswith("This would fit with --allowance 8, but no allowance fits line 717204.\n"), message
