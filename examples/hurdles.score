# A study that the standard violin can't quite play.
tempo 132

G3/8 A3 B3 C4 D4 E4 F#4 G4 | G4~D5/2 B4/4 G4 |
G3/16 C4 A3 C4 D4/4 G3+B3/2 |    # quick leaps, and a chord, on the one string that reaches them
D4/4 A3 D3/2 | G3+D4+B4+G5/1 |   # D3 is below the violin
