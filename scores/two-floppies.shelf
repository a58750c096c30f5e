# A first shelf. It's too small for most scores, which shows what gets left out.
# name  kind    lowest  highest  travel  click
left    floppy  C1      A4       80      40
right   floppy  C2      C5       80      40
