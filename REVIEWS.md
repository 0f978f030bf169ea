# Reviews

## 2027-01-08, of 790ee6f

One small bug, in a refusal. I found no wrong disc, lost file or panic.

### Tried
- 10,000 made-up songs with marks, captions, counts, holds, changes of tempo and up to 10 s of lingering.
  A separate player checked each disc's highlights, dots, notice, hiding, kept colors, sound and restarts.
  For each refusal, I checked the allowance that it gives, "It would fit without --linger" and any
  advice to add a rest.
- 27,000 plainer songs, to see whether a refused song would pack without the words after the named line.
- 1,500 songs with no lingering, against the build before `--linger`: the same bytes or the same refusal.
- About 600 flipped bits and mixes of two packs, all refused with nothing recorded. Discs cut short,
  doubled, and overwritten or replaced during a play. Links, pipes and devices as inputs and outputs.
- Odd values of `--linger`, odd hyphens and holds, an empty song, and Go's decoder on the GIFs.
- Crowded 80-minute songs, one with 239,000 marks. Each packed or was refused in 2 s or less.

### Bug: a refusal can name a line that fits, and not the one that doesn't

    tempo 60
    notes r:4 C4
    words a
    notes C4
    words b
    notes C4
    words c
    notes C4
    words d
    notes C4
    words e

    singalong pack e.song e.disc --allowance 1 --notice 1s --linger 2020ms

**The right answer** names "e", on line 11, since SPEC.md says that the planner "names the line that cannot
fit". Its row is free at 0:07.00, just when it's due, and it takes 5 commands. "d" does fit: without the
last two lines, the song packs with the same options. With `--linger 2000ms` or `2040ms`, "e" is named.

**The program** exits with 1, and says:

    e.song:9: "d" cannot fit: highlighting it takes 1 command, and there's room for 0 from 0:07.00 to 0:07.00. The song would fit with --allowance 7. It would fit without --linger.

It's rare. With options in whole or half seconds, 2 of about 14,000 refusals named a line that fits without
the words after it, one of them at the default allowance.

### For the owner to decide
NOTES.md allows each of these, but they could hurt a user.

1. **A line that ends at a mark hardly lingers.** This is NOTES.md's open question. With `--linger 1s`,
   Twinkle's lines 2 and 4 gain 20 ms, so a late singer still loses the last word of each verse, and `pack`
   doesn't say so. The cut is made even where a restart does receive the whole line. In
   `notes r:6 C4` / `words one` / `mark m` / `notes r:8`, the run-in goes back to the start of the disc, yet
   with `--linger 2s` the line is hidden at the mark, 0:03.50, and not at 0:05.48.
2. **Lines that linger to the same mark can get a song refused,** since they all have to be hidden in its
   sector or the one before. Put `r:8` before Twinkle's first note, and pack it with `--allowance 1`. It fits
   with `--linger 3980ms`. With `4s`, "Up above the world so high," is refused for want of room to highlight
   it, though hiding line 1 a frame sooner would do. The message doesn't mention the mark. Should a line
   that's being cut short anyway go as much sooner as the song needs?
3. **"Give this caption more time" can be advice that never works.** Take the song above as far as "d",
   at tempo 120 and with `r:8` for its rest, and add `notes r:8` / `caption Solo`. With `--linger 4s` it's
   refused with that advice, and so it is with the caption's notes at `r:800`. A rest of two beats before the
   caption's notes makes it fit, and the message doesn't suggest one.

## 2027-01-08, of 8ddf7e2

A second look at the same code, where the review above didn't look. I found no new bug. Its bug is still open.

### Tried
- About 17,500 made-up songs with triplets, odd tempos, marks, captions and counts, against a separate model
  in exact fractions. It agreed on which songs fit (rule 6), the smallest allowance, and each highlight's and
  dot's sector. Following the advice for a caption or a rest never got the same advice for that line again.
- The pitch of all 189 note names, measured in the WAV. The font and dots, by eye. Pictures that stand still
  for longer than a GIF's frame can last. Crowded 80-minute discs to a GIF, with and without `--show-hidden`,
  in under 2 s each.
- 1,500 discs with a changed command or table and a *right* checksum. None crashed `play` or `info`, and the
  two always gave the same exit code.
- Four signals and a limit on file size during a save, and four packs to one file at once. The file was
  always the old one or a whole new one. A signal leaves a hidden part file, which the next save of that
  file removes.
- Odd text: UTF-16, Unicode spaces, control characters, `#` and `|` among words, malformed lengths, and the
  largest numbers. Songs at and past the disc's end, marks named like options, and odd file names and times.

### For the owner to decide
NOTES.md allows each of these, but they could hurt a user.

1. **`pack` writes over another song without a word.** In a copy of songs/, `singalong pack *.song` exits
   with 0, and twinkle.song is now a disc of Amazing Grace. Should `pack` refuse to replace a file that isn't
   a disc?
2. **"No allowance fits" may be the fault of a later line, while the advice is for the named one.** So the
   advice for a caption can be useless without `--linger` too. At `--allowance 1`, the song below is refused
   for line 2 with "give this caption more time", though it has 400 s and more never helps. It needs allowance
   2. What no allowance fits is "End": give that `r:4`, and the message offers `--allowance 2`.

       notes r:800
       caption Twinkle, Twinkle, Little Star
       notes C4
       words go
       notes r
       caption End

3. **A count that opens the song is refused, and isn't given the advice that would keep it.** `count 4` /
   `notes r:4 C4` / `words go` is told to "shorten or drop this count, or lower --notice". The lowest notice
   doesn't help, even at allowance 8. Putting `notes r:2` first does, and the message doesn't suggest a rest.
4. **A line can be named for room that a later count or line took,** if that one is due first. At
   `--allowance 1`, `notes r:8` / `caption Twinkle, twinkle, little` / `count 5` / `notes C4` / `words go` is
   refused for the caption, with no word of the count. Without the count, it packs. 13 of about 6,500
   refusals named a line that fits without the lines after it.
