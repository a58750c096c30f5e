# Disk Drive Orchestra

Disk Drive Orchestra is a command that plays music on the stepper motors of simulated floppy drives, disc drives, printers and scanners. A motor sings by stepping its head along a track, and it clicks whenever the head has to reverse. You give the program a MIDI file or a score in plain text, and it shares the notes among the motors so that no head runs off its track and long notes are seldom broken by a click. It writes the sound as a WAV file, and charts every head's position.

## Playing a score
Build the program, and play the demo. Run these commands, and the others on this page, in bash from the top of the project.

    $ stet build -o tmp/orchestra
    $ tmp/orchestra scores/mountain-king.score --audio tmp/king.wav --chart tmp/king.svg
    motor       notes  seeks  clicks  head position
    floppy-a       67      7      14  ▁▂▅▆▇▄▃▇▂▃▆▇▅▃▂▅▇▇▇▇▆▄▁▄█▆▃▁▃▇▆▂▃▇▇▅▃▁▁▁▂▄▆█
    floppy-b       29      7      10  ▁▄██▄▂▂▅▅▃▄▆▇▇▇▇▅▄▂▁▁▁▁▄▇▆▆▅▅▅▁▁▂▂▂▃▄▁▁▁▁▁▁▁
    floppy-c       43     10      25  ▁▁▃▇▇▇▇▇▇▂▂▂▅▄▂▆▂▃▄▆▇▂▆▅█▁█▁▁███▂▂███▆▄▂▁▁▁▁
    floppy-d       20     10      19  ▁▁▁▅▇▇▇▇▇▇▇▇▇▅▇▁▁▁▆▅▇▇▇▃▃█▂▃▁▁███▁▃█████████
    dot-matrix     17      7       3  ▂▂▂▂▃▃▄▄▄▄▄▄▄▄▄▄▄▄▄▆▇████▇▅▄▃▁▃▅▇█▆▅▅▅▄▃▃▃▃▃
    inkjet         14      6       2  ▁▁▁▁▁▁▁▁▁▁▁▁▁▁▂▃▄▄▄▄▅▆▇███▇▆▆▄▂▁▁▃▃▃▃▃▃▄▄▅▅▆
    cd-sled        29      3      12  ▁▁▁▁▁▁▁▁▁▁▂▄▄▄▄▄▄▄▄▄▆███▇▆▆█▄▁▅▄▅▂▄▂▄▁▁▁▁▁▁▁
    dvd-sled        8      3       3  ▁▁▁▁▁▁▁▁▁▁▁▁▃▆▇▇▇▇▇▇▇████████▆▃▁▃▅███████▆▃▁
    film-scan       6      4       3  ▁▁▁▁▁▁▁▁▁▁▁▁▁▁▁▁▁▃▄▄▄▄▅█████████▇▇▆▅▅████▆▅▄
    flatbed         3      0       0  ▁▁▁▁▁▁▁▁▁▁▁▁▁▁▁▁▁▁▁▁▁▁▁▁▁▁▁▁▁▁▁▁▁▁▁▁▁▃▄▆▆▆▇▇

    Played 236 of 236 notes in 0:34.07.

You can now listen to tmp/king.wav, and open tmp/king.svg in a browser. The report has a line for each motor. A *seek* is a quiet run that an idle head makes while the music is loud, to win back room on its track.

A MIDI file is played in the same way. This one is played on a *shelf* of just two motors, in place of the standard ten:

    $ tmp/orchestra scores/ode-to-joy.mid --shelf scores/two-floppies.shelf --audio tmp/ode.wav
    motor  notes  seeks  clicks  head position
    left      19      0      34  ▅▇▁▄▃▇▆▃█▅▂▆█▂▇▅▂▄▇▅▂▃▇▅▂▇▅▂▄▇▅▂▃▇▅▂▇▅▂▄▇▁▇▃
    right     27      0      56  ▅█▃▇▅▇▇▄▅▂▃█▄▃▃▇▇▃▃▇▄▂▆▆▄▂▂▂▂▄█▅▂▆█▄▂▆▆▁▃▃▅▇

    Played 46 of 46 notes in 0:16.00.

| Option | What it does |
|-|-|
| `--audio FILE` | Writes 48 kHz stereo. With `-` it goes to standard output, and the report to standard error. |
| `--chart FILE` | Draws each head's notes, seeks and clicks, with the loud passages shaded. It takes `-` too. |
| `--shelf FILE` | Uses your motors in place of the ten in [src/standard.shelf](src/standard.shelf). |
| `--arrange FILE` | Ranks the parts and changes them to fit the shelf, as [below](#arrangements). |
| `--cues` | Lists what each motor does, and when. |
| `--parts` | Lists the score's parts, and plays nothing. It takes no other option. |

Any of the files may be a pipe. The program exits with 1 for a mistake in a score, a shelf or an arrangement, and with 2 for a bad command line or a file that can't be read or written. A note that no motor can take is listed in the report, and isn't an error.

## Scores
A score is a MIDI file, or text like this. It may last up to six hours, which nearly fills a WAV file.

    # A comment
    tempo 120
    tune: mf E4:1/2 F#4 G4:1 r Bb4 | ff C4+E4+G4:4
    bass: p  C2:2 G2               |    C2:4

- Each line adds to the part that it names. Parts play at the same time.
- `C4` is middle C, `r` is a rest, and `+` makes a chord. Bar lines are only for the eye.
- `:1/2` is a length in beats. The dynamics are `pp p mp mf f ff`. A part keeps both until it changes them, and starts with one beat and `mf`.
- `tempo` gives the beats in a minute, which start at 120. It begins a new section, where all the parts start together once the longest has finished.

A MIDI file has a part for each track and channel with pitched notes. If a note's release is missing, the next release of that key in its track and channel ends it instead. So every later note of that key is drawn out to the following one's release, and the last sounds to the end of the score. Arranging the part with `mono` ends each of them where the part's next note begins.

## Shelves
A shelf has a line for each motor. The kind is `floppy`, `disc`, `printer` or `scanner`, and sets its tone. The travel is the length of its track, in steps, and the click is a loudness from 0 to 100.

    # name  kind    lowest  highest  travel  click
    left    floppy  C1      A4       80      40

## Arrangements
Two floppy drives can play only 98 of the demo's 236 notes, and they lose 73 of the tune's 107. An *arrangement* says what matters, without editing the song. Start from the list of its parts, which is itself an arrangement:

    $ tmp/orchestra scores/mountain-king.score --parts
    horn # 44 notes, B2 to B4
    tune # 107 notes, B2 to C#6
    bass # 85 notes, F#1 to B2

    $ tmp/orchestra scores/ode-to-joy.mid --parts
    t2c1 # 30 notes, C4 to G4, Melody
    t3c2 # 16 notes, C2 to C3, Bass

Put the lines in order of importance, and add words to them, as in [scores/mountain-king.arrangement](scores/mountain-king.arrangement):

    tune fold
    bass mono +12
    horn mono

Now the whole tune is played. The `grep` hides the report's line for each note that's left out.

    $ tmp/orchestra scores/mountain-king.score --shelf scores/two-floppies.shelf \
        --arrange scores/mountain-king.arrangement | grep -v '^Left out'
    motor  notes  seeks  clicks  head position
    left     102      0     110  ▃▄▇▆▇▃▄▇▂▆▅▅▇▅▅▆▅▅▆▁▅▄▁▃▇▆▃▂▄▇▅▇▅▃▄▆▇▇▄▁▇▁▇▄
    right     88      0     120  ▁▆▄▁▅▆▃▁▆▇▇▆▅▄▆▄▆▄▃▁▄▂▄▂▇▄▅▇▇▂▄▄▄▅█▂▇▂▅▆▅▆▁▇

    part  notes  dropped  folded  cut  left out
    tune    107        0      28    0         0
    bass     85        4       0    0         0
    horn     44       24       0    0        18

    Played 190 of 208 notes in 0:34.07.

The words may be written in any order, and apply in this one. The score keeps its length.

| Word | What it does |
|-|-|
| `mute` | Drops the part's notes. |
| `+N` or `-N` | Shifts it by N semitones. No note may leave C-1 to G9. |
| `mono` | Of its notes that start together, keeps the highest, then the longest, then the loudest. A note that's still sounding when the part's next begins ends there. |
| `fold` | Moves a note that no motor reaches by the fewest octaves to a pitch that one does, downward on a tie. If there's none, it stays. |
| `@MOTOR` | Plays it on that motor where it can, as [below](#naming-a-motor). |

The first line's part ranks highest, and parts that aren't named share the lowest rank. Of notes that start together, higher parts choose their motors first. When no free motor reaches a note, it takes one from a lower part, whose note is cut there for good. It picks the lowest part; then, if it's long, the motor whose head fits it best; then the note that would end soonest; and then the first on the shelf.

The report has a line for each cut, such as `Cut C3 of pad at 0:01.00, for tune.` Its last line counts the arranged notes, and cut ones as played.

### Naming a motor
A part usually wanders among the motors, and its tone and its place in the stereo picture go with it. To keep it on one, add `@` and a name from the shelf in use. Here the standard shelf's flatbed sings all 107 notes of the demo's tune:

    $ tmp/orchestra scores/mountain-king.score --arrange <(echo 'tune @flatbed') | grep flatbed
    flatbed       107      0       3  ▁▁▁▂▂▂▂▃▃▃▄▄▄▅▅▅▆▆▇▇▇██▇▆▆▅▅▄▃▂▁▂▄▅▆▇▆▄▃▂▂▂▂

Each note goes to that motor if it's free and reaches the note, even if a later note has no other. The exception is a *long* note, of half a second or more, which goes to another free motor that fits it better: with no reversal where the named one would make one, or with just a turn as it begins where the named one would reverse in the middle. So a motor with a long travel holds a tune best.

A note that can't have its named motor is placed like any other. The name plays no part in what's cut, and `fold` still goes by the whole shelf. The motor isn't reserved, so other parts use it too, and several may name it.

A name that isn't on the shelf, a bare `@` or two motors on one line is a mistake, even for a muted part.

## How it works
The command is in src/main.stet, and the other modules that are named here are beside it. It reads the files and carries out any arrangement (arrangement and arranger). Then there are four stages.

1. **It assigns the notes** (planner, seating, lookahead, cutting and schedule). A long note may only go to the free motors that fit it best, which are those with room for it ahead, or else those that have room after turning round. A note takes its named motor, if that's among those allowed. Failing that, it leaves alone the motors that the rest of its chord needs, if it has a choice. Among those that remain, the planner rehearses the next eight notes, up to two seconds ahead, and takes the motor that leads to the fewest lost notes and then the fewest reversals.
2. **It repositions idle heads** (passages and seeking). In a *loud passage*, the music is as loud as a fortissimo note for a tenth of a second or more. There an idle head that's short of room runs to the nearer end of its track, and gets its click over with. On the way it quietly doubles a note of the chord. If it reaches none of them, in any octave, it seeks at its highest pitch.
3. **It steps the motors** (timer, phase and head). One loop drives every motor from a 32-bit phase accumulator, at 48,000 ticks a second. Each carry is a step, and the loop leaps over the ticks that have none.
4. **It makes the sound** (timbre and mixer). Each step adds a small knock to the mix, and each reversal a click. As a note begins or changes in loudness, it rings as if it had always been held at that level, so it doesn't pop.

On one core, six hours of six-part music (389,000 notes) took about 6 seconds and 90 MB. [NOTES.md](NOTES.md) has the finer rules and the program's limits.

## What's proved
`stet prove` proves the following for any motors and notes, from the point where they've been read to the steps that the heads take. [src/rules.stet](src/rules.stet) states the rules, and [src/forecast.stet](src/forecast.stet) the steps that a plan calls for. A motor counts as free unless it's playing a note of the score, so a seek never excuses it.

**The motors are safe.** No head is ever beyond its travel. No motor is given two things to do at once, or a pitch outside its range.

**Long notes are played cleanly where they can be.** A long note has no reversal if any free motor that reaches it has the room ahead. Failing that, it reverses only as it begins, if any has the room behind. A note that's cut is judged by its uncut length.

**No note is lost without cause.** Each one is played in full, listed as cut or listed as left out, exactly once. It's left out only if every motor that reaches it is playing a part that ranks at least as high. It's cut only for a higher part's note that no free motor reaches, and only if no lower part could be cut in its place.

**Ranks and names are heeded.** Of the played notes that start together, the highest part's choose their motors first, and within a rank the longest. A note goes to its named motor if that's free and reaches it when its turn comes, unless it's long and goes to one that fits it better.

**Seeks are hidden.** A head seeks only in a loud passage, going by the written dynamics of the notes that are played. The chart is given the whole of each passage to shade, and nothing else.

**The heads do just what was planned.** The whole plan is performed, and each step is taken once, on time, and moves one head by one position. A note keeps to its pitch's rate with no drift, and the timer never crashes or hangs in taking a step. Of the steps that the mixer and the report's counts are given, each reversal makes one click, and no other step does.

**An arrangement makes up no notes.** In each part, the numbers kept and dropped add up to the number written. `mute` drops them all, and only `mute` and `mono` drop any. Each note that's kept is a written one with its part's rank and motor, changed only by the shift, by whole octaves with `fold`, or by an earlier end with `mono`. The routine for `mono` keeps a highest note of each chord and leaves no overlap, and the one for `fold` finds the nearest octave that's reached.

## What's only tested
`stet test --scripts` runs the tests. Each module's are beside it, the whole command's are in src/command/, and the scripts in test/ try the built program.

**Reading the files** is tested by examples, and by reading back generated shelves and lists of parts. All that's proved of it is that a motor's travel is the number on its line.

**The rest of arranging** is compared with a plain model, note by note. That covers which notes `mono` keeps and where it ends them, that none is doubled in place of another, that each part gets the `mono` or `fold` that it asks for, and the count of folded notes.

**How well the planner chooses** is tested, so one that never moved an idle head would still pass the proofs. A chord's motors are compared with every other way to share them out, and each cut with the one that the rule calls for. Examples and generated music cover the lookahead, when and where a head seeks, that a shorter note never crowds out a longer one of its rank, and that a name changes nothing else. Generated performances and the demo are also audited against the rules in NOTES.md, from the steps that were really taken.

**The sound** isn't proved at all, and nor is it proved that the mixer and the report are given every step. Every pitch is checked against equal temperament, the timer against a plain loop that visits every tick, and a recording against a plain mix of its steps. The audio is also measured for pitch, loudness, clicks and pops.

**The chart and the report** are tested by examples, including which part is blamed for a cut. Each column and line of a generated chart is compared with the steps and the cues.

**The handling of files** is tested on the built program. It's given every mix of pipes and plain files, and outputs that would overwrite another file. It's also interrupted all through a run, and has to leave each output old or whole.

Two things are checked on every call, where a bug would stop the program: that a note which is cut was sounding, and that the rest of a chord leaves each note a motor if any is free for it. Outside the timer's steps, the heads and the accumulators, indexes and arithmetic may be checked in the same way.
