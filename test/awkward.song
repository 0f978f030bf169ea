# Quick lines of very different widths, and marks in every awkward place.
tempo 3000
mark start
notes r:230
notes C4:40 D4:2 E4 F4:30
words A-ny--old _
mark first
mark same-sector
notes C5:60 r:1/3 D5:90
words WWWWWWWWWWWWWWWWWWW ggggggggggggggggggg|
notes E4
words i
tempo 2100
notes F4 G4:3
words o-h
mark quick
notes A4:50 B4:50
words row one
notes C4:20
words .
mark solo
notes A3:260
mark late
notes C4:20 C4:20
words the end
mark last
