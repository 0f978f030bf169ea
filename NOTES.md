# Notes

## Open questions
None.

## Rules that must always hold
1. Every syllable is fully drawn and in view before its highlight begins. Otherwise no disc is made, and I'm told which line cannot fit.
2. No sector carries more commands than its allowance.
3. Playing from a mark gives the same pictures and sound as playing straight through, dots and captions included.
4. A syllable lights up in the very sector in which its note starts.
5. I never see a half-drawn line, caption or dot, or the remains of an old one.
6. My song isn't refused if some other order of its commands would have met every deadline, those of counts and captions included.
7. A damaged disc is reported. It's never played wrongly, and never crashes the player.
8. A disc pieced together from different packs is never played as if it were whole, wherever the join falls in what's read.
9. A disc just as `pack` wrote it is never refused, from its start or from any mark.
10. Each dot of a count goes out in the very sector in which its beat starts, as a note there would.
11. Lingering changes no sound, and no syllable's or dot's time.
12. Without `--linger`, or with 0s, a song packs to the same bytes as before there was that option, or is still refused.
13. No command writes over a file of another kind, such as my song.
14. A refused song packs once the named words, caption or count, and those after it, are taken out. With only those after it out, it's still refused.

## Other rules
- A song's time is the disc's time. No silence is added at the start, and one second is added at the end.
- A restart begins with empty memory at most 4 seconds before its mark, and gives no sound or picture until the mark. This run-in limits the notice of a line that begins at a mark, as README.md says. A line of one letter keeps its 4 seconds.
- A whole line is in view at least 500 ms before it's sung. `--notice` changes that, down to one frame.
- Lines take the screen's four text rows in turn, and are centered. A line that's too wide is refused, not wrapped.
- A song file's lines end with LF or CR LF. One with a CR in the middle of a line is refused.
- A hyphen that splits nothing, such as a dash between words, is shown as it's written, and lights up with the syllable before it. A line can't begin with one.
- `_` is a hold only if it stands alone between spaces or hyphens. Otherwise it's drawn, so punctuation goes before a hold, as in `star, _`.
- A line can't be drawn until the line four before it is finished and has lingered, nor before the run-in of the last mark above it.
- A drawn line stays hidden until it's at most two lines and six seconds away, unless `--notice` asks for more. That never gets a song refused. If the song can't afford it, all of its lines and counts may be shown sooner, by the least time that makes it fit. Its captions never are.
- A line is hidden once its last note has ended and it has lingered, or within half a second if the side channel is busy, and always by the next mark. If the disc ends while it lingers, it stays in view.
- A line of words lingers for `--linger`, in its place and in the colors that it ended with. Captions and dots don't linger.
- A line that lingers as far as a mark is hidden in the mark's own sector. In a song that needs a head start, for that or any other reason, it may go one sector sooner, as a line that ends at the mark does. That goes for all of the lines that linger to one mark, even if it gets the song refused.
- The sweep across a held syllable never gets a song refused. If the song can't afford a smooth one, all of its sweeps use only leftover room, and may jump or be left out.
- `--notice` and `--linger` are rounded up to whole sectors.
- A caption is in view within 2 seconds of its notes' start and at least 1 second before their end, whatever `--notice` says, and never before they start. Rests count as its notes.
- Otherwise a caption is a line that starts and ends with its notes, in every rule here but lingering. One that's too wide is refused in the same words as a line.
- A `count` between a `notes` line and its `words` is refused, as any other line there is.
- A count's dots stand for the beats before its line's first sounded note, counted back through any changes of tempo. It passes over captions to reach the next words.
- A count's dots appear together, with the usual notice before their first beat. They stay hidden until 2 seconds before it, unless the notice is longer. They may appear before their line does.
- Dots can't be drawn until the line four before theirs is finished and has lingered, nor before the run-in of any mark that's in an earlier sector than their last beat.
- A dot costs two tile commands and a color command to put it out, and showing a count's dots costs one more.
- A count that would begin before the song is refused as the file is read, like a line that's too wide, so rule 14 doesn't cover it. It's always told just to add a rest before its line, or to shorten or drop the count.
- Words, captions and counts are taken in the file's order, but each count just after its own words. A refusal names the first that doesn't fit together with those before it, keeping all notes and marks. If it's an earlier one that then misses its deadline, the reason says which one is crowded out.
- A refusal gives the smallest allowance that fits the whole song with the same `--linger`, if there is one. If the song would fit at the allowance asked for with no lingering, the message ends by saying so.
- If no allowance fits the whole song, but one fits it as far as what's named, the refusal gives the smallest such allowance, and the line that `--allowance 8` would name.
- If none fits it even that far, a caption is told to add a line of rests before its notes, or to take more time if they last under a second, in whole sectors. Words and counts are told to add a rest, and a count may also be shortened or dropped. The rest is to go after the last mark between the line and the words or caption before it (or the song's start), or with no mark there, before the line.
- That advice for words or a count ends with ", or lower --notice" only if a notice of one frame would fit the song as far as them, at some allowance and with the same `--linger`.
- `--show-hidden` shows memory that a viewer never sees, so rule 3 doesn't cover it.
- Damage is whatever a CRC-32 or an impossible value gives away. `play` stops at it and records nothing, but doesn't read or check sectors before its run-in. `info` checks them all.
- A sector is damaged if it's from a different pack than the table of contents, whether they differ in words, sound, timing, marks or options. It's named as having a wrong checksum. A mix whose size is wrong, or whose table is part of one and part of another, is refused for that, and no sector is named.
- Packing a song again with the same options gives the same bytes. So does an edit or an option that changes nothing on the disc, and those count as one pack.
- `play` and `info` refuse any file that begins with `SING` and the byte 1, and say to pack it again. That format had no fingerprint.
- Each output file is replaced whole or not at all. It can't be the input, the other output or a pipe, and a disc can't be read from a pipe. The sound is saved first, and stays if the pictures are then refused or can't be saved.
- An existing regular file that isn't empty is replaced only if it begins as that output does: `SING` and the byte 1 or 2 for a disc, `RIFF` for sound and `GIF8` for pictures. Otherwise, or if it can't be read, the command exits with 2, names the file and writes nothing, not even `play`'s other output. Outputs are looked at once, before the song or the disc is read.
