# Amazing Grace. Words by John Newton, 1779, to the tune New Britain.
tempo 90
notes G4 B4 D5 | G4:5
caption Amazing Grace

mark verse
count 3
notes D4 | G4:2 B4:1/2 G4:1/2 | B4:2 A4 | G4:2 E4 | D4:2
words A-ma-zing _ grace, how sweet the sound
notes D4 | G4:2 B4:1/2 G4:1/2 | B4:2 A4 | D5:5
words That saved a _ wretch like me!

mark break
notes B4 | D5:2 B4 | G4:2 A4 | B4:2
caption (Instrumental)

# The last beat of this count is in the slower tempo.
count 4
tempo 75
notes r
mark ending
notes B4 | D5:2 B4:1/2 G4:1/2 | B4:2 A4 | G4:2 E4 | D4:2
words I once was _ lost, but now am found,
notes D4 | G4:2 B4:1/2 G4:1/2 | B4:2 A4 | G4:3
words Was blind, but _ now I see.
