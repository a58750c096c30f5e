# For two floppies: all of the tune, then the bass, and the horn where there's room.
tune fold
bass mono +12
horn mono
