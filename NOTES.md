# Notes

## Open questions
- **Is turning round just as a note begins "reversing"?** It clicks, so it's counted as one, but as a lesser harm than a click in the middle. A long note takes a motor that needn't reverse at all, failing that one that only turns as the note begins, and only then any other. That meets both readings.
- **How long is a long note?** Taken as half a second or more.
- **How loud is a loud passage?** Taken as any time when the notes being played have, together, the power of one fortissimo note.
- **What if no motor can take a note?** It's left out and reported. It's never delayed, shortened or transposed, and it never cuts off another note.
- **What if the motor that suits a long note is the only one that reaches another note?** The spec's rule wins, and the other note is left out.
- **Should a head begin a seek that it may not finish?** It does. Cut short, the seek can use up the room that a long note had, which then turns as it begins. Holding back would avoid that, but forgo other seeks that help.
- **Which press does a MIDI release end, if a key is down twice?** The older one, in the same track. So one missing release draws out every later note of that key, and a release in another track is ignored. Ending a note when its key is pressed again would mend the first, but cut real unisons short.

## Rules that always hold
1. No head ever steps beyond its travel.
2. Each motor plays at most one note at a time.
3. A long note goes to a motor that can finish it without reversing whenever a suitable one is free.
4. No motor is given a pitch outside its range.
5. Every note is played on time, in tune and in full, or else reported. It's left out only if no motor that reaches it is free.
6. Idle heads move only during loud passages, and a moving head never keeps a note waiting.
7. A click sounds when a head reverses, and at no other time.

## Other rules
- Every head starts at position 0, facing outward. A travel of 80 allows positions 0 to 80.
- A note's first step is on its first tick. A head that runs out of track reverses and carries on in tune. It turns as a note begins only if that saves a reversal in the middle.
- Of notes that start together, the longest chooses its motor first, and then the highest. None of them reverses in a long note or is left out, if that could be helped at no cost to those that choose before it. Other things being equal, a note takes the motor with the shortest travel.
- The lookahead is a heuristic, so it can leave out or break a note that would have been played cleanly if an earlier chord had chosen otherwise.
- A head is short of room when less than half of its track is ahead, or when the lookahead sees a long note in its range that would fit after a seek. For that, the lookahead's two seconds count from the next change of the chord. A seek pauses when the music softens, and the report counts each stretch of it between two changes of the chord.
- A line of a score or a shelf ends with LF or CR LF. A CR alone doesn't end a line, or a comment.
- A length in a text score has to be a multiple of 1/20160 of a beat, which allows halves down to 1/64, and thirds, fifths, sevenths and ninths. A tempo is a whole number.
- A MIDI file has to be of format 0 or 1, and timed in beats. Only its notes and tempos are used. Drums (channel 10) and notes of no length are counted in the report, and not played. A note that's never released lasts to the end of the score.
- Motors need different names, and stand from left to right in the stereo picture in the shelf's order.
- The audio runs 1,024 samples past the end of the score, so that the last step can die away.
- An output replaces any file of its name, all at once, but may not be an input or the other output. The audio is written before the chart, and stays if the chart can't be written.
- An output counts as standard output under any name, such as a link to it or the file that it's redirected to.
- Ctrl-C stops a run within two seconds, and leaves no unfinished file. A run that's killed outright leaves a hidden one, until the next run writes that output.
