#!/bin/sh
# Runs the built program on the sample songs.
set -e
songs=$(dirname "$0")/../songs

"$PROGRAM" pack "$songs/twinkle.song" twinkle.disc
test "$(wc -c < twinkle.disc)" -eq $((22 + 3 * 32 + 1420 * 909))

# A song with no counts or captions packs to the bytes that it did before there were any.
test "$(cksum < twinkle.disc)" = "2785556135 1290898"

# With no lingering, one that has both packs to the bytes that it did before lines could linger.
"$PROGRAM" pack "$songs/amazing-grace.song" grace.disc --linger 0s
test "$(cksum < grace.disc)" = "2877402456 2123542"
