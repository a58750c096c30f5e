# Reviews

## 2027-01-09, at 724afcc

### Bugs
1. **A very high note begins with a loud click, though no head reverses.**
   - Input: the score `a: B7:1/4`, on the standard shelf, with `--audio`.
   - Right: no click, by rule 7 in NOTES.md. The report itself counts 0 clicks.
   - Seen: in the right channel, the first 2 ms peak at 22,312 of 32,767. From 10 to 20 ms the peak is 3,708, and the held note's is 3,005. That motor's real reversal click peaks at about 3,600, so this one is six times as high. It's the same with every click on the shelf set to 0. G7, A7 and C8 on dvd-sled do it too, as do G6 and C7 on film-scan (15,641, against a click of 6,200). At C4 the start is only 1.6 times the held note. This was measured, and not listened to.
2. **A file given as `<(…)` is refused as soon as an output file is named.**
   - Input: `tmp/main scores/mountain-king.score --arrange <(echo 'tune @flatbed') --audio out.wav`
   - Right: it writes out.wav. The input can be read and overwrites nothing: the same command works without `--audio`, or with `--audio -`, and so does a named pipe or /dev/stdin.
   - Seen: `orchestra: "/dev/fd/63": access is denied`, exit 2, and no audio. The same goes for the score, `--shelf`, `--chart`, a pipe named /dev/fd/0, and an output such as `--audio >(wc -c)`.
3. **Ctrl-C can leave an unfinished chart behind.**
   - Input: the score that this prints, with `--chart out/x.svg` and no audio. Send one SIGINT a little over two seconds before the run would end, as by `timeout --foreground -s INT 0.4`. The window is a few tenths of a second, so try several delays.

         python3 -c "for p in 'C2 G2 C3 G3 C4 E4 G4 C5 E5 G5'.split(): print(p+': '+(p+':1/2 ')*86400)"
   - Right: out/ stays empty. NOTES.md says that Ctrl-C "leaves no unfinished file".
   - Seen: `stopped: the grace period after a signal ran out`, and a hidden file of 2.7 MB, `out/.x.svg.….saving~`. It happened in 4 of 16 runs with delays of 0.1 to 0.8 s, and three times with another six-hour score.

### For the owner to decide
The first is the open question in NOTES.md. The second isn't written down anywhere, and the rest are known gaps that I tried.
- **A soft or middling tune leaves its named motor for whole phrases.** One beat at the default tempo is already a long note. Play this with `tune @flatbed`:

      tune: E4 E4 F4 G4 G4 F4 E4 D4 C4 C4 D4 E4 E4:3/2 D4:1/2 D4:2
      tune: E4:1 E4 F4 G4 G4 F4 E4 D4 C4 C4 D4 E4 D4:3/2 C4:1/2 C4:2

  From 0:10.50, eight notes in a row go to four other motors while the flatbed is free, which is what the ticket set out to stop. The flatbed then turns anyway, for the next short note. At tempo 100 it's 11 of the 30 notes, and at 121 none.
- **A finished seek can spoil a note that needs the whole track.** On the shelf `a floppy A3 A3 220 30` and `b scanner C2 C3 3500 30`, play `tempo 60`, `x: p A3 r A3` and `y: ff r C2`. A seek of one step leaves 219, so the second A3 reverses on its last step. With `mf` there's no seek, and it only turns as it begins.
- **A higher part can lose a note to save a lower part's.** On `low floppy C2 C4 400 30` and `high floppy C4 C6 400 30`, play `tune: p C4:2`, `horn: p r:1/2 C5` and `bass: p r:1/2 C2 D2`, ranked in that order. The tune takes `high`, so the horn is left out and the bass is played.
- **A long note can cost another its only motor.** On `wide scanner C2 C6 3500 30` and `small floppy C4 C5 80 30`, `a: C4:2` with `b: C2:1/2` leaves out C2, while `small` stands idle.
- **A file whose lines end in CR alone is silently ignored, if its first line has a comment.** The score `# song␍tune: C4 E4␍` plays "0 of 0 notes", and the arrangement `horn # 44 notes␍tune mute␍` doesn't mute the tune. Both exit with 0.
- **A missing MIDI release gets no warning.** The key's last note sounds to the end of the score, as README.md says, and the report says that all were played.

### Tried, with nothing found
- The given cases, and the README's examples.
- 20,000 random scores, shelves and arrangements, against a model written for this review: `mute`, shifts, `mono`, `fold`, names, the long-note rule, sharing out a chord, 5,800 cuts, the cover for 12,800 seeks, clicks and the report's counts.
- 1,500 random MIDI files against their known notes, with tempo changes, running status, drums and odd names. Each was also cut short (always exit 1) and damaged (never a panic).
- Odd names of parts and motors, empty files, travels of 1 and 4,294,967,295, `--parts` piped into `--arrange`, outputs through links and pipes, a full disk, three runs writing one file, and Ctrl-C while recording.
- Six hours of 518,400 notes: 8 s and 115 MB with audio and a chart. On 512 motors it took 262 s even without them, which would be about 3 s for a four-minute song.
