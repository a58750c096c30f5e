# After "In the Hall of the Mountain King", by Edvard Grieg (1875).

# The floppies creep in.
tempo 116
horn:  pp F#3:2
tempo 116
tune:  mp B2:1/2 C#3 D3 E3 F#3 D3 F#3:1 | F3:1/2 C#3 F3:1 E3:1/2 C3 E3:1
bass:  p  B1:1 F#2 B1 F#2               | B1 F#2 B1 F#2
tune:  B2:1/2 C#3 D3 E3 F#3 D3 F#3 B3   | A3 F#3 D3 F#3 A3:2
bass:  B1 F#2 B1 F#2                    | D2 A2 D2 A2

# Held notes use up the long tracks, and it's too quiet to win them back.
tempo 132
tune:  mf F#3:1/2 G#3 A#3 B3 C#4 A#3 C#4:1 | D4:1/2 A#3 D4:1 C#4:1/2 A#3 C#4:1
horn:  F#4:4                               | F#4
bass:  F#1 C#2 F#1 C#2                     | D2 A#2 F#1 C#2
tune:  F#3:1/2 G#3 A#3 B3 C#4 A#3 C#4:1    | D4:1/2 A#3 D4:1 C#4:2
horn:  A#4                                 | A#4:2 F#4
bass:  F#1 C#2 F#1 C#2                     | D2 A#2 F#1 C#2

# From here it's loud, and the idle heads move.
tempo 160
tune:  f  B3:1/2 C#4 D4 E4 F#4 D4 F#4:1 | F4:1/2 C#4 F4:1 E4:1/2 C4 E4:1
horn:  p  D3+F#3:4                      | C#3+G#3:2 C3+G3
bass:  mp B1 F#2 B1 F#2                 | B1 F#2 B1 F#2
tune:  B3:1/2 C#4 D4 E4 F#4 D4 F#4 B4   | A4 F#4 D4 F#4 A4:2
horn:  D3+F#3:4                         | F#3+A3
bass:  B1 F#2 B1 F#2                    | D2 A2 D2 A2

tempo 196
tune:  ff B4:1/2 C#5 D5 E5 F#5 D5 F#5:1  | F5:1/2 C#5 F5:1 E5:1/2 C5 E5:1
horn:  mp B3+D4+F#4:2 B3+D4+F#4          | C#4+F4+G#4 C4+E4+G4
bass:  mf B1:1/2 B2 F#2 B2 B1 B2 F#2 B2  | B1 B2 F#2 B2 B1 B2 F#2 B2
tune:  B4:1/2 C#5 D5 E5 F#5 D5 F#5 B5    | A#5 F#5 A#5 C#6 B5:2
horn:  B3+D4+F#4 B3+D4+F#4               | A#3+C#4+F#4 B3+D4+F#4
bass:  B1 B2 F#2 B2 B1 B2 F#2 B2         | F#1 F#2 C#2 F#2 B1:2
tune:  r:1 A#5:1/4 B5:3/4 r:1 A#5:1/4 B5:3/4 | B5:8
bass:  r:1 B1+B2 r B1+B2                     | B1+F#2+B2:8

# A soft chord, on the tracks that the noise won back.
tempo 72
horn:  pp r:1/2 B2+F#3+D4+B4:3
bass:  pp r:1/2 B1:3
