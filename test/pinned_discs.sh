#!/bin/sh
# Pins the bytes that the two sample songs pack to, so that no change alters a disc unnoticed.
set -e
songs=$(dirname "$0")/../songs

"$PROGRAM" pack "$songs/twinkle.song" twinkle.disc
test "$(wc -c < twinkle.disc)" -eq $((22 + 3 * 32 + 1420 * 909))
test "$(cksum < twinkle.disc)" = "2785556135 1290898"

# This one has counts and captions too.
"$PROGRAM" pack "$songs/amazing-grace.song" grace.disc --linger 0s
test "$(cksum < grace.disc)" = "2877402456 2123542"
