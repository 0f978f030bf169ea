# Notes

## Open questions
- Should a line of one letter that begins at a mark be refused `--notice 4s`? Every longer line is, but one letter fits in the run-in's first sector at an allowance of 5 or more. It's accepted, since a song that fits isn't refused (rule 6).

## Rules that must always hold
1. Every syllable is fully drawn and in view before its highlight begins. Otherwise no disc is made, and I'm told which line cannot fit.
2. No sector carries more commands than its allowance.
3. Playing from a mark gives the same pictures and sound as playing straight through.
4. A syllable lights up in the very sector in which its note starts.
5. I never see a half-drawn line, or the remains of an old one.
6. My song isn't refused if some other order of its commands would have met every deadline.
7. A damaged disc is reported. It's never played wrongly, and never crashes the player.
8. A disc pieced together from different packs is never played as if it were whole, wherever the join falls in what's read.
9. A disc just as `pack` wrote it is never refused, from its start or from any mark.

## Other rules
- A song's time is the disc's time. No silence is added at the start, and one second is added at the end.
- A restart begins with empty memory at most 4 seconds before its mark, and gives no sound or picture until the mark. This run-in limits the notice of a line that begins at a mark, as README.md says.
- A whole line is in view at least 500 ms before it's sung. `--notice` changes that, down to one frame.
- Lines take the screen's four text rows in turn, and are centered. A line that's too wide is refused, not wrapped.
- A song file's lines end with LF or CR LF. One with a CR in the middle of a line is refused.
- A hyphen that splits nothing, such as a dash between words, is shown as it's written, and lights up with the syllable before it. A line can't begin with one.
- `_` is a hold only if it stands alone between spaces or hyphens. Otherwise it's drawn, so punctuation goes before a hold, as in `star, _`.
- A line can't be drawn until the line four before it is finished, nor before the run-in of the last mark above it.
- A drawn line stays hidden until it's at most two lines and six seconds away, unless `--notice` asks for more. That never gets a song refused. If the song can't afford it, all of its lines may be shown sooner, by the least time that makes it fit.
- A line is hidden as its last note ends, or within half a second if the side channel is busy, and always by the next mark.
- The sweep across a held syllable never gets a song refused. If the song can't afford a smooth one, all of its sweeps use only leftover room, and may jump or be left out.
- `--notice` is rounded up to whole sectors.
- Only the first line that cannot fit is named, along with the smallest allowance that fits the whole song, if there is one.
- If no allowance fits, the advice is to add a rest. It's to go after the last mark between the named line and the line of words before it (or the song's start), or with no mark there, before the line.
- `--show-hidden` shows memory that a viewer never sees, so rule 3 doesn't cover it.
- Damage is whatever a CRC-32 or an impossible value gives away. `play` stops at it and records nothing, but doesn't read or check sectors before its run-in. `info` checks them all.
- A sector is damaged if it's from a different pack than the table of contents, whether they differ in words, sound, timing, marks or options. It's named as having a wrong checksum. A mix whose size is wrong, or whose table is part of one and part of another, is refused for that, and no sector is named.
- Packing a song again with the same options gives the same bytes. So does an edit or an option that changes nothing on the disc, and those count as one pack.
- `play` and `info` refuse any file that begins with `SING` and the byte 1, and say to pack it again. That format had no fingerprint.
- Each output file is replaced whole or not at all. It can't be the input, the other output or a pipe, and a disc can't be read from a pipe. The sound is saved first, and stays if the pictures are then refused or can't be saved.
