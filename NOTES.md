# Notes

## Open questions
None.

## Rules that always hold
1. No head ever steps beyond its travel, even when a note is cut.
2. Each motor plays at most one note at a time, even when a note is cut.
3. A long note goes to a motor that can finish it without reversing whenever a suitable one is free. This goes by its uncut length, and holds even if its part names a motor.
4. No motor is given a pitch outside its range.
5. Every written note is played as arranged (on time, in tune and in full), or else counted as dropped, cut or left out.
6. Idle heads move only during loud passages that last at least a tenth of a second, and a moving head never keeps a note waiting.
7. A click sounds when a head reverses, and at no other time. Apart from its clicks, no lone note or seek peaks at more than twice the peak that its pitch and loudness have once held.
8. No note is left out while a motor that reaches it is free or playing a lower part, and none is cut except for a higher part.
9. A note goes to the motor that its part names, if that's free and reaches it when its turn comes, unless the note is long and another free motor fits it better.
10. No output overwrites an input or the other output, under any name.

## Other rules
- Every head starts at position 0, facing outward. A travel of 80 allows positions 0 to 80.
- A note's first step is on its first tick. A head that runs out of track reverses and carries on in tune. It turns as a note begins only if that saves a reversal in the middle.
- Turning as a note begins clicks, so it counts as a reversal, though a lesser one than in the middle.
- A long note takes the free motor that fits it best, even if that's the only one that reaches another note.
- Of notes that start together, the highest part's choose their motors first, then the longest, and then the highest. None of them reverses in a long note or goes without a free motor, if that could be helped at no cost to those that choose before it, unless one of them takes its named motor. Other things being equal, a note takes the motor with the shortest travel.
- A motor's name counts only on its own note's turn. Earlier notes, the lookahead and seeks take no notice of it. Once a note has taken its named motor, the rest of its chord share out those that are left.
- A long note that passes over its named motor chooses as if it had none. If no free motor has the room for it in either direction, it stays on the named one, however often that reverses.
- A note that cuts another doesn't spare the motor that the rest of its chord needs. So a later note of the chord can be left out, where another pick would have left it a note to cut.
- The lookahead is a heuristic, so it can leave out or break a note that would have been played cleanly if an earlier chord had chosen otherwise. It doesn't weigh ranks, and counts any note that would find no free motor as lost.
- A long note doesn't cut another to get a better fit. A motor counts as busy until the very note that takes it has its turn.
- Between two changes of the chord, heads seek only if the music will have been loud for a tenth of a second, without a break, by the second change. So in a run of quick loud notes, seeking begins with the one that completes the tenth. The start of a note that's left out counts as a change too.
- The chart draws each note and seek as one line, from its start to its end on the cue sheet. A column is idle only if its motor has no cue during it, and is playing if a note shares it with a seek.
- The chart shades the whole of each loud passage of a tenth of a second or more, and no shorter burst.
- A head is short of room when less than half of its track is ahead, or when the lookahead sees a long note in its range that would fit after a seek. For that, the lookahead's two seconds count from the next change of the chord. A seek pauses when the music softens, and the report counts each stretch of it between two changes of the chord.
- A head begins a seek even if it may not finish it. That can use up the room that a long note had, which then turns as it begins.
- A line of a score, a shelf or an arrangement ends with LF or CR LF. A CR alone doesn't end a line, or a comment.
- A length in a text score has to be a multiple of 1/20160 of a beat, which allows halves down to 1/64, and thirds, fifths, sevenths and ninths. A tempo is a whole number.
- A MIDI file has to be of format 0 or 1, and timed in beats. Only its notes, tempos and tracks' names are used. Drums (channel 10) and notes of no length are counted in the report, and not played. A note that's never released lasts to the end of the score.
- If a MIDI key is down twice, a release ends the older press, even in a real unison. A release in another track is ignored.
- A MIDI track's name is the first that it gives that isn't blank, without any padding. Whatever can't be printed in it is shown as �.
- If a part's name in a text score is empty or can't be printed, it's shown with its place in front and its odd characters replaced, as in `2~fl�te`, so that `--parts` still prints a valid arrangement. An arrangement may use that or the score's own spelling.
- A part that has only rests, drums or notes of no length is unknown to an arrangement.
- A motor is named just as the shelf spells it. Naming the same one twice on a line is a mistake too, but naming one that reaches none of the part's notes isn't.
- A shift can't be out of range for a muted part, but can for a note that `mono` would go on to drop.
- A note that `mono` shortens counts as neither dropped nor cut, and is long or short by its new length.
- The report's count of drums and notes of no length names no part, and comes before the cuts. The cuts are in the order of the notes that made them.
- Motors need different names, and stand from left to right in the stereo picture in the shelf's order.
- The audio runs 1,024 samples past the end of the score, so that the last step can die away.
- An output replaces any file of its name, all at once. The audio is written before the chart, and stays if the chart can't be written.
- An output counts as standard output under any name, such as a link to it or the file that it's redirected to. So `-` is refused if standard output is redirected to an input file.
- Ctrl-C leaves no unfinished file, whenever and however often it comes. It stops a run at once, or as soon as that file has been removed. A run that's killed outright leaves a hidden one, until the next run writes that output.
