# The shelf that's used when no other is given. Copy it to make your own.
# name     kind     lowest  highest  travel  click
floppy-a   floppy   C1      G3       158     30
floppy-b   floppy   C1      G3       158     30
floppy-c   floppy   E1      A4       158     25
floppy-d   floppy   E1      A4       158     25
dot-matrix printer  A0      C5       960     50
inkjet     printer  C2      G5       1400    40
cd-sled    disc     G3      C7       520     20
dvd-sled   disc     C4      C8       780     20
film-scan  scanner  G2      C7       2000    45
flatbed    scanner  C2      E6       3500    60
