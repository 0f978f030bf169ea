# Twinkle, Twinkle, Little Star. Words by Jane Taylor, 1806, to a French folk tune.
tempo 120
notes C5:1/2 G4:1/2 E4:1/2 G4:1/2 C4 r

mark verse
notes C4 C4 G4 G4 | A4 A4 G4:2
words Twin-kle, twin-kle, lit-tle star,
notes F4 F4 E4 E4 | D4 D4 C4:2
words How I won-der what you are!

mark bridge
notes G4 G4 F4 F4 | E4 E4 D4:2
words Up a-bove the world so high,
notes G4 G4 F4 F4 | E4 E4 D4:2
words Like a dia-mond in the sky.

mark refrain
notes C4 C4 G4 G4 | A4 A4 G4:2
words Twin-kle, twin-kle, lit-tle star,
tempo 100
notes F4 F4 E4 E4 | D4 D4:3/4 E4:1/4 C4:3
words How I won-der what you _ are!
