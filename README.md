# Disk Drive Orchestra

Plays a score on the stepper motors of simulated floppy drives, disc drives, printers and scanners. It writes the sound as a WAV file, and charts every head's position on the terminal and as an SVG.

    stet build -o tmp/orchestra
    tmp/orchestra scores/mountain-king.score --audio tmp/king.wav --chart tmp/king.svg

That prints:

    motor       notes  seeks  clicks  head position
    floppy-a       67      7      14  ▁▂▅▆▇▄▃▇▂▃▆▇▅▃▂▅▇▇▇▇▆▄▁▄█▆▃▁▃▇▆▂▃▇▇▅▃▁▁▁▂▄▆█
    floppy-b       29      7      10  ▁▄██▄▂▂▅▅▃▄▆▇▇▇▇▅▄▂▁▁▁▁▄▇▆▆▅▅▅▁▁▂▂▂▃▄▁▁▁▁▁▁▁
    floppy-c       43     10      25  ▁▁▃▇▇▇▇▇▇▂▂▂▅▄▂▆▂▃▄▆▇▂▆▅█▁█▁▁███▂▂███▆▄▂▁▁▁▁
    floppy-d       20     10      19  ▁▁▁▅▇▇▇▇▇▇▇▇▇▅▇▁▁▁▆▅▇▇▇▃▃█▂▃▁▁███▁▃█████████
    dot-matrix     17      7       3  ▂▂▂▂▃▃▄▄▄▄▄▄▄▄▄▄▄▄▄▆▇████▇▅▄▃▁▃▅▇█▆▅▅▅▄▃▃▃▃▃
    inkjet         14      6       2  ▁▁▁▁▁▁▁▁▁▁▁▁▁▁▂▃▄▄▄▄▅▆▇███▇▆▆▄▂▁▁▃▃▃▃▃▃▄▄▅▅▆
    cd-sled        29      3      12  ▁▁▁▁▁▁▁▁▁▁▂▄▄▄▄▄▄▄▄▄▆███▇▆▆█▄▁▅▄▅▂▄▂▄▁▁▁▁▁▁▁
    dvd-sled        8      3       3  ▁▁▁▁▁▁▁▁▁▁▁▁▃▆▇▇▇▇▇▇▇████████▆▃▁▃▅███████▆▃▁
    film-scan       6      4       3  ▁▁▁▁▁▁▁▁▁▁▁▁▁▁▁▁▁▃▄▄▄▄▅█████████▇▇▆▅▅████▆▅▄
    flatbed         3      0       0  ▁▁▁▁▁▁▁▁▁▁▁▁▁▁▁▁▁▁▁▁▁▁▁▁▁▁▁▁▁▁▁▁▁▁▁▁▁▃▄▆▆▆▇▇

    Played 236 of 236 notes in 0:34.07.

| Option | What it does |
|-|-|
| `--audio FILE` | Writes 48 kHz stereo. With `-` it goes to standard output, and the report to standard error. |
| `--chart FILE` | Draws each head's notes, seeks and clicks, with the loud passages shaded. It takes `-` too. |
| `--shelf FILE` | Uses your motors in place of the ten in [src/standard.shelf](src/standard.shelf). |
| `--arrange FILE` | Ranks the parts and changes them to fit the shelf, as [below](#arrangements). |
| `--cues` | Lists what each motor does, and when. |
| `--parts` | Lists the score's parts, and plays nothing. It takes no other option. |

Any of the files may be a pipe, as in `--arrange <(echo 'tune @flatbed')` or `--audio >(wc -c)`.

It exits with 1 for a mistake in a score, a shelf or an arrangement, and with 2 for a bad command line or a file that can't be read or written. A note that no motor can take is listed in the report, and isn't an error.

## Scores
A score is a MIDI file, or text like this. It may last up to six hours, which nearly fills a WAV file.

    # A comment
    tempo 120
    tune: mf E4:1/2 F#4 G4:1 r Bb4 | ff C4+E4+G4:4
    bass: p  C2:2 G2               |    C2:4

- Each line adds to the part that it names. Parts play at the same time.
- `C4` is middle C, `r` is a rest, and `+` makes a chord. Bar lines are only for the eye.
- `:1/2` is a length in beats. The dynamics are `pp p mp mf f ff`. A part keeps both until it changes them, and starts with one beat and `mf`.
- `tempo` gives the beats in a minute, which start at 120. It begins a new section, where all the parts start together once the longest has finished.

If a MIDI note's release is missing, the next release of that key in its track and channel ends it instead. So every later note of that key is drawn out to the following one's release, and the last sounds to the end of the score. Arranging the part with `mono` ends each of them where the part's next note begins.

## Shelves
A shelf has a line for each motor. The kind is `floppy`, `disc`, `printer` or `scanner`, and sets its tone. The travel is in steps, and the click is a loudness from 0 to 100.

    # name  kind    lowest  highest  travel  click
    left    floppy  C1      A4       80      40

To see how two drives cope:

    tmp/orchestra scores/mountain-king.score --shelf scores/two-floppies.shelf --cues

## Arrangements
Those two drives play only 98 of the song's 236 notes, and lose 73 of the tune's 107. An arrangement says what matters, without editing the song. Start from the list of its parts, which is itself an arrangement:

    $ tmp/orchestra scores/mountain-king.score --parts
    horn # 44 notes, B2 to B4
    tune # 107 notes, B2 to C#6
    bass # 85 notes, F#1 to B2

A MIDI file has a part for each track and channel with pitched notes, listed as in `t2c1 # 720 notes, C4 to E5, Melody`. Put the lines in order of importance, and add words to them, as in [scores/mountain-king.arrangement](scores/mountain-king.arrangement):

    tune fold
    bass mono +12
    horn mono

Now the whole tune is played:

    $ tmp/orchestra scores/mountain-king.score --shelf scores/two-floppies.shelf \
        --arrange scores/mountain-king.arrangement
    motor  notes  seeks  clicks  head position
    left     102      0     110  ▃▄▇▆▇▃▄▇▂▆▅▅▇▅▅▆▅▅▆▁▅▄▁▃▇▆▃▂▄▇▅▇▅▃▄▆▇▇▄▁▇▁▇▄
    right     88      0     120  ▁▆▄▁▅▆▃▁▆▇▇▆▅▄▆▄▆▄▃▁▄▂▄▂▇▄▅▇▇▂▄▄▄▅█▂▇▂▅▆▅▆▁▇

    part  notes  dropped  folded  cut  left out
    tune    107        0      28    0         0
    bass     85        4       0    0         0
    horn     44       24       0    0        18

    Left out F#4 of horn at 0:09.31: every motor that reaches it is busy.
    …
    Played 190 of 208 notes in 0:34.07.

The words may be written in any order, and apply in this one. The score keeps its length.

| Word | What it does |
|-|-|
| `mute` | Drops the part's notes. |
| `+N` or `-N` | Shifts it by N semitones. No note may leave C-1 to G9. |
| `mono` | Of its notes that start together, keeps the highest, then the longest, then the loudest. A note that's still sounding when the part's next begins ends there. |
| `fold` | Moves a note that no motor reaches by the fewest octaves to a pitch that one does, downward on a tie. If there's none, it stays. |
| `@MOTOR` | Plays it on that motor where it can, as [below](#naming-a-motor). |

The first line's part ranks highest, and parts that aren't named share the lowest rank. Of notes that start together, higher parts choose their motors first. When no free motor reaches a note, it takes one from a lower part, whose note is cut there for good. It picks the lowest part; then, if it's long, the motor whose head fits it best; then the note that would end soonest; and then the first on the shelf.

The report has a line for each cut, such as `Cut C3 of pad at 0:01.00, for tune.` Its last line counts the arranged notes, and cut ones as played.

### Naming a motor
A part usually wanders among the motors, and its tone and its place in the stereo picture go with it. To keep it on one, add `@` and a name from the shelf in use. With this line, the standard shelf's flatbed sings all 107 notes of the demo's tune:

    tune @flatbed

- When its turn comes, each note goes to that motor if it's free and reaches the note, even if a later note has no other.
- **A long note is the exception.** One of half a second or more passes over the named motor if another free one fits it better: with no reversal where the named one would make one, or with just a turn as it begins where the named one would reverse in the middle. So a motor with a long travel holds a tune best.
- Otherwise the note is placed like any other: on another free motor, by a cut, or not at all. The name plays no part in what's cut, and `fold` still goes by the whole shelf.
- The motor isn't reserved. Other parts use it too, and several may name it.

A name that isn't on the shelf, a bare `@` or two motors on one line is a mistake, even for a muted part.

## How it works
Any arrangement is carried out first (arrangement and arranger, in src/), and its notes are then the score.

1. **Assigning** (planner, seating, lookahead, cutting and schedule). A long note, of half a second or more, may only go to the free motors that fit it best. A note takes its named motor, if that's among those allowed. Failing that, a note in a chord leaves alone those that the rest of the chord needs, if it has a choice. Among the motors allowed, the planner rehearses the next eight notes, up to two seconds ahead, and takes the one that leads to the fewest lost notes and then the fewest reversals.
2. **Repositioning** (seeking). In a loud passage, where the music is as loud as a fortissimo note for a tenth of a second or more, an idle head that's short of room runs to the nearer end of its track, and gets its click over with. On the way it quietly doubles a note of the chord.
3. **Stepping** (timer, phase and head). One loop drives every motor from a 32-bit phase accumulator, at 48,000 ticks a second. Each carry is a step, and the loop leaps over the ticks that have none.
4. **Sounding** (timbre and mixer). Each step adds a small knock to the mix, and each reversal a click. As a note begins or changes in loudness, it rings as if it had always been held at that level, so it doesn't pop.

On one core, six hours of six-part music (389,000 notes) took about 6 seconds and 90 MB.

## What's proved
These hold for any motors and notes, from the point where they've been read to the steps that the heads take. Reading the files is only tested, and so is turning the results into the audio, the chart and the report. [src/rules.stet](src/rules.stet) states the rules, and [src/forecast.stet](src/forecast.stet) the steps that a list of cues calls for.

**The arrangement**
- In each part, the notes that are kept and those counted as dropped add up to those written. A muted part keeps none, and one that's neither muted nor `mono` keeps as many as were written. That's only a count: that no note is doubled in place of another is only tested.
- Each note that's kept has its part's rank and named motor, and the start and loudness of one of that part's written notes. Its pitch differs only by the shift and, with `fold`, by whole octaves. Only `mono` changes its end, and only to an earlier one.
- `mono` keeps a highest note of each chord, and leaves no part overlapping itself. `fold` finds the nearest octave that's reached, downward on a tie. That they're applied to every part that asks, the rest of `mono`'s rule, and the count of folded notes are only tested.

**The plan**

Here a motor is free unless it's playing a note of the score, so a seek never counts as keeping it busy.
- Even when a note is cut, no motor is given two things to do at once, or a pitch outside the range that the shelf gave it.
- Every note is either played in full, played and listed as cut, or listed as left out, exactly once. It's left out only if every motor that reaches it is playing another note, whose part ranks at least as high.
- Notes that start together choose their motors in turn, and a motor that one has taken isn't free for the rest. Of those that are played, the highest part's choose first, and within a rank the longest. That a shorter note never crowds out a longer one of its rank, and that each spares the motors that the rest need, are only tested.
- A long note, of half a second or more, is played without a reversal if any free motor that reaches it has the room ahead. Failing that, it reverses only as it begins, if any has the room behind. A note that's cut is judged by its uncut length.
- A note goes to its named motor if that's free and reaches it when its turn comes, unless it's long and goes to one that fits it better. The other rules here hold whatever is named. That a name changes nothing else is only tested.
- A note is cut only for a higher part's note that no free motor reaches, and which takes over its motor at that moment. Of the notes that could be cut, one of the lowest part is picked. Which of those, and which part the report blames, are only tested.
- All through a seek, the notes being played are together as loud as a fortissimo note, going by their written dynamics, in a passage that stays so for a tenth of a second or more. The chart is given the whole of each such passage to shade, and nothing else.

**The performance**
- The plan is made for the shelf and the score that were read, after any arrangement. All of it is performed, on those motors, to its end.
- The heads take exactly the steps that were planned: each once, in order, on time, and with the planned position and reversal. So the rules above hold of the real steps. The timer never crashes or hangs in taking one.
- A note's steps begin on its first tick, and keep to its pitch's rate up to its end with no drift. That each rate is the right one for its pitch is only tested.
- Each step moves one head by exactly one, and no head is ever beyond the travel that the shelf gave its motor.
- A step is a reversal exactly when the head moves the other way from its last step. For each reversal that they're given, the mixer adds one click and the motor's count of clicks goes up by one, and neither happens for any other step. That they're given every step is only tested. Nothing is proved of how it sounds.

## What's only tested
- **Reading.** Examples cover the text, MIDI and arrangement readers, including which motor an `@` names. Generated shelves are read back, and so is the list of parts for generated names. Of the readers, it's only proved that a motor's travel is the number on its line.
- **Arranging.** Generated arrangements are compared with a plain model, note by note.
- **Choosing.** Each cut in a generated performance is compared with the one that the rule calls for, from where the heads really were. That a cut note counted as sounding is checked on every call. A chord's motors are compared with every other way to share them out, with and without names. That a note is always left one of them is checked on every call. Examples cover the lookahead's choices, and when and where a head seeks, and generated passages check that it seeks in time for a long note, and begins with the note that completes the tenth of a second. A planner that never moved an idle head would pass the proofs.
- **Timing.** The timer is compared with a plain loop that visits every tick, which also covers the fractions of a tick. Every pitch is checked against equal temperament.
- **Sound.** A recording is compared with a plain mix of its steps, and its clicks are matched with the heads' changes of direction. The peaks of lone notes and seeks are compared with their held peak, for every pitch and kind of motor, and for generated lengths and loudnesses. The built program's audio is measured for pitch and loudness.
- **Charts and the report.** Each column of the chart's data is compared with the steps that were taken in it, and each line that's drawn with the cues. Examples cover the rest of the drawing and the report's text.
- **Files.** The built program is given every mix of pipes and plain files, and an output that's another of its files under various names. It's interrupted all through a run, while slowed almost to a stop, and has to leave each output old or whole.

Apart from the proofs, generated performances and the demo are audited against the rules in [NOTES.md](NOTES.md), from the steps that were really taken.

Outside the timer's steps, the heads and the accumulators, indexes and arithmetic may be checked at run time, where a bug would stop the program.
