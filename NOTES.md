# Notes

## Open questions
- **Is turning round just as a note begins "reversing"?** It clicks, so it's counted as one, but as a lesser harm than a click in the middle. A long note takes a motor that needn't reverse at all, failing that one that only turns as the note begins, and only then any other. That meets both readings.
- **How long is a long note?** Taken as half a second or more.
- **How loud is a loud passage?** Taken as any time when the notes being played have, together, the power of one fortissimo note.
- **What if no motor can take a note?** It's left out and reported. It's never delayed, shortened or transposed, and it never cuts off another note.
- **What if the motor that suits a long note is the only one that reaches another note?** The spec's rule wins, and the other note is left out.

## Rules that always hold
1. No head ever steps beyond its travel.
2. Each motor plays at most one note at a time.
3. A long note goes to a motor that can finish it without reversing whenever a suitable one is free.
4. No motor is given a pitch outside its range.
5. Every note is played on time, in tune and in full, or else reported. It's left out only if no motor that reaches it is free.
6. Idle heads move only during loud passages, and a moving head never keeps a note waiting.
7. A click sounds when a head reverses, and at no other time.
