# Notes

## Open questions
None.

## Rules that always hold
1. No head ever steps beyond its travel. A travel of 80 allows positions 0 to 80.
2. Each motor plays at most one note at a time, and no pitch outside its range.
3. **A long note goes to a motor that can finish it without reversing whenever a suitable one is free.** Failing that, it goes to one that only has to turn as it begins. It takes the best fit even if that motor is the only one that reaches another note, but it never cuts a note to get a better one. A note is judged by its length after `mono`, and before any cut.
4. **A note goes to the motor that its part names, if that's free and reaches it when its turn comes, unless the note is long and another free motor fits it better.** Such a note chooses as if it had no name. If no free motor has the room for it in either direction, it stays on the named one. A name counts only on its own note's turn, so earlier notes, the lookahead and seeks take no notice of it, and the rest of the chord share out the motors that are left.
5. Every written note is played as arranged (on time, in tune and in full), or else counted as dropped, cut or left out. One that `mono` shortens counts as neither dropped nor cut.
6. No note is left out while a motor that reaches it is free or playing a lower part, and none is cut except for a higher part. A motor counts as busy until the very note that takes it has its turn.
7. **Idle heads move only during loud passages that last at least a tenth of a second, and a moving head never keeps a note waiting.** Between two changes of the chord, a head seeks if it's short of room and the music will have been loud for that long, without a break, by the second change. The start of a note that's left out counts as a change. A head is short of room when less than half of its track is ahead, or when a long note in its range would fit only after a seek, and is in the lookahead's sight from that second change. It seeks even if no note is left to play, and even if it may not finish, which can use up the room that a long note had. A seek pauses when the music softens.
8. A click sounds when a head reverses, even if it's only turning as a note begins, and at no other time. Apart from its clicks, no lone note or seek peaks at more than twice the peak that its pitch and loudness have once held.
9. No output overwrites an input or the other output, under any name. Standard output counts under any name too, such as a link to it or the file that it's redirected to, so `-` is refused if it's redirected to an input.

## Other rules

### Heads and motors
- Every head starts at position 0, facing outward, and a note's first step is on its first tick. A head that runs out of track reverses and carries on in tune. It turns as a note begins only if that saves a reversal in the middle.
- A finished seek leaves one step less than the whole track ahead, so a note that needs all of it reverses on its last step.
- Of notes that start together, the highest part's choose their motors first, then the longest, and then the highest. None of them reverses in a long note or goes without a free motor, if that could be helped at no cost to those that choose before it, unless one of them takes its named motor. A note that cuts another doesn't spare the motor that the rest of its chord needs, so a later one can be left out where another pick would have left it a note to cut.
- The lookahead is a heuristic, so it can leave out or break a note that would have been played cleanly if an earlier chord had chosen otherwise. It doesn't weigh ranks, and counts any note that would find no free motor as lost. Other things being equal, it takes the motor with the shortest travel.

### Text files
- A line of a score, a shelf or an arrangement ends with LF or CR LF. A CR alone doesn't end a line, or a comment.
- A byte order mark counts only at the start of a file, so joining two scores that have one can split a part in two.
- A length in a score has to be a multiple of 1/20160 of a beat, which allows halves down to 1/64, and thirds, fifths, sevenths and ninths. A tempo is a whole number.
- If a part's name is empty or can't be printed, it's shown with its place in front and its odd characters replaced, as in `2~fl�te`, so that `--parts` still prints a valid arrangement. An arrangement may use that or the score's own spelling.
- Motors need different names, and an arrangement has to spell one just as the shelf does. Naming the same one twice on a line is a mistake, but naming one that reaches none of the part's notes isn't.
- A part that has only rests, drums or notes of no length is unknown to an arrangement.
- A shift can't be out of range for a muted part, but can for a note that `mono` would go on to drop.

### MIDI files
- A file has to be of format 0 or 1, and timed in beats. Only its notes, tempos and tracks' names are used, so "all notes off" is ignored. Drums (channel 10) and notes of no length are counted in the report, and not played.
- A release ends the oldest press of its key that's still down in its own track and channel, even in a real unison. If there's none, it does nothing, so a release that comes just before its own press doesn't end it.
- A track's name is the first that it gives that isn't blank, without any padding. Whatever can't be printed in it is shown as �.

### Outputs
- The report counts each stretch of a seek between two changes of the chord as one seek. Its count of drums and notes of no length names no part, and comes before the cuts, which are in the order of the notes that made them.
- The chart draws each note and seek as one line, from its start to its end on the cue sheet. A column is idle only if its motor has no cue during it, and is playing if a note shares it with a seek.
- In the audio, the motors stand from left to right in the shelf's order. It runs 1,024 samples past the end of the score, so that the last step can die away.
- An output replaces any file of its name, all at once. The audio is written before the chart, and stays if the chart can't be written.
- Ctrl-C leaves no unfinished file, whenever and however often it comes. It stops a run at once, or as soon as that file has been removed. A run that's killed outright leaves a hidden one, until the next run writes that output.
