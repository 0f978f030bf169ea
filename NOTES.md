# Notes

## Open questions
- May a player read anything before a restart point? If it may not, the screen has to be blank at every mark, and a chorus could never follow its verse without a pause. So it may: it starts with empty memory at most 4 seconds before the mark, and gives no sound or picture until the mark.
- How long before its highlight does a singer need a syllable? The spec only says "before". The whole line is shown at least half a second ahead, and `--notice` changes that, down to one frame.

## Rules that must always hold
1. Every syllable is fully drawn and in view before its highlight begins. Otherwise no disc is made, and I'm told which line cannot fit.
2. No sector carries more commands than its allowance.
3. Playing from a mark gives the same pictures and sound as playing straight through.
4. A syllable lights up in the very sector in which its note starts.
5. I never see a half-drawn line, or the remains of an old one.
6. My song isn't refused if some other order of its commands would have met every deadline.
7. A damaged disc is reported. It's never played wrongly, and never crashes the player.
