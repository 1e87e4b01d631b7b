# Frère Jacques, as a round for two voices. The second is an octave lower.
tempo 112

f  G5/4 A5 B5 G5 | G5 A5 B5 G5 | B5 C6 D6/2 | B5/4 C6 C6~D6/2 |
   D6/8 E6 D6 C6 B5/4 G5 | D6/8 E6 D6 C6 B5/4 G5 | G5 D5 G5/2 |
mp G5/4 D5 D5~G5/2 | r/1 | r/2 f B4+G5 |

voice
   r/1 | r |
mf G4/4 A4 B4 G4 | G4 A4 B4 G4 | B4 C5 D5/2 | B4/4 C5 D5/2 |
   D5/8 E5 D5 C5 B4/4 G4 | D5/8 E5 D5 C5 B4/4 G4 | G4 D4 G4/2 |
   G4/4 D4 f G3+D4/2 |
