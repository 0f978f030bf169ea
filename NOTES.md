# Notes

## Open questions
None.

## Rules that must always hold
1. Every syllable is fully drawn and in view before its highlight begins. Otherwise no disc is made, and I'm told the first words, caption or count that doesn't fit together with those before it. They're taken in the file's order, but each count just after its own words. Keeping all notes and marks, the song packs without that one and those after it, and is still refused without just those after it.
2. No sector carries more commands than its allowance.
3. Playing from a mark gives the same pictures and sound as playing straight through. This doesn't cover `--show-hidden`, which shows memory that a viewer never sees.
4. A syllable lights up, and a dot goes out, in the very sector in which its note or beat starts. Lingering changes neither those times nor the sound.
5. I never see a half-drawn line, caption or dot, or the remains of an old one.
6. My song isn't refused if some other order of its commands would have met every deadline.
7. A damaged disc, or one pieced together from different packs, is reported wherever the fault falls in what's read. It's never played wrongly, and never crashes the player.
8. A disc just as `pack` wrote it is never refused, from its start or from any mark.
9. No command writes over a file of another kind, such as my song.

## Other rules

### Song files
- A song's time is the disc's time. No silence is added at the start, and one second is added at the end.
- A song file's lines end with LF or CR LF. One with a CR in the middle of a line is refused.
- A hyphen that splits nothing, such as a dash between words, is shown as it's written, and lights up with the syllable before it. A line can't begin with one.
- A count's beats are counted back from its line's first sounded note, through any changes of tempo. It passes over captions to reach the next words.

### The screen
- Lines take the screen's four text rows in turn, and are centered. A caption counts as a line that starts and ends with its notes, rests included, and is never shown before they start.
- `--notice` and `--linger` are rounded up to whole sectors. The least notice is one frame.
- Neither a line nor its dots can be drawn until the line four before it is finished and has lingered.
- A line can't be drawn before the run-in of the last mark above it, nor dots before that of any mark in an earlier sector than their last beat.
- A drawn line of words stays hidden until it's at most two lines and six seconds away, unless `--notice` asks for more. A song that can't afford that isn't refused, but gets a head start: all of its words and counts may be shown sooner, by the least time that makes it fit.
- A count's dots appear together, by one color command, and may appear before their line does.
- A line is hidden once its last note has ended and it has lingered, or within half a second if the side channel is busy, and always by the next mark. If the disc ends while it lingers, it stays in view.
- A line that lingers as far as a mark is hidden in the mark's own sector. In a song that needs a head start, for that or any other reason, it may go one sector sooner, as a line that ends at the mark does. That goes for all of the lines that linger to one mark, even if it gets the song refused.
- The sweep across a held syllable never gets a song refused. If the song can't afford a smooth one, all of its sweeps use only leftover room, and may jump or be left out.

### Refusals
- Mistakes that are found as the file is read come first, and rule 1 doesn't cover what they name. One is a line or a caption that's too wide, which is refused in the same words and isn't wrapped. Another is a count that would begin before the song, which is always told just to add a rest before its line, or to shorten or drop the count.
- If what's named makes an earlier line or count miss its deadline, the reason says which one is crowded out.
- A refusal gives the smallest allowance that fits the whole song with the same `--linger`. If there's none, it gives the smallest that fits as far as what's named, and the line that `--allowance 8` would name.
- If none fits even that far, a caption is told to add a line of rests before its notes, or to take more time if they last under a second, in whole sectors. Words and counts are told to add a rest, and a count may also be shortened or dropped. The rest is to go after the last mark between the line and the words or caption before it (or the song's start), or with no mark there, before the line.
- That advice for words or a count ends with ", or lower --notice" only if a notice of one frame would fit the song as far as them, at some allowance and with the same `--linger`.

### Discs and files
- Damage is whatever a CRC-32 or an impossible value gives away. `play` stops at it and records nothing, but doesn't read or check sectors before its run-in. `info` checks them all.
- A sector from a different pack than the table of contents is named as having a wrong checksum. A mix whose size is wrong, or whose table is part of one and part of another, is refused for that, and no sector is named.
- Packing a song again with the same options gives the same bytes. So does an edit or an option that changes nothing on the disc, and those count as one pack. Any other change to words, sound, timing, marks or options makes a different pack.
- A file's kind is known by how it begins: `SING` and the byte 1 or 2 for a disc, `RIFF` for a WAV and `GIF8` for a GIF. The byte 1 means a disc from before there were fingerprints, whatever follows it.
- Outputs are looked at once, before the song or the disc is read. If one is a regular file that isn't empty, and is of another kind or can't be read, it's named, and not even `play`'s other output is written.
- Each output file is replaced whole or not at all. It can't be the input, the other output or a pipe, and a disc can't be read from a pipe. The sound is saved first, and stays if the pictures are then refused or can't be saved.
