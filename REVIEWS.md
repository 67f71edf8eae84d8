# Reviews

## 2027-01-07: the whole program, after `--meter` was added

**No bug was found.**

### What was tried
- 4,000 random sheets, each run for the report, `--beats` and `--meter`, and compared with a separate
  solver that uses exact fractions and 70-digit logarithms. They mixed spellings, written ratios and
  pitches from 20 to 20,000 Hz. 1,458 fixed every note, 1,940 left some free and 602 had a circle.
  Every figure, ranking, warning, step and offset matched, and each circle needed all its wishes.
- The 24 given cases, which match.
- Sheets that were searched for large denominators (about 2,000), with ratios too close to equal
  temperament for floats to rank. They matched too, in about half a second at most.
- Odd text: ways to write a frequency or a ratio, numbers at their limits, B# and Cb, mixed line ends,
  control characters, byte order marks, UTF-16, repeated wishes, and the report fed back as a sheet.
- Odd use: repeated and clashing options, a link, a pipe, a folder, closed input or output, a full disk.
- Large sheets: 240,000 steps on one line, 20,000 lines of ten-digit ratios, a circle after 50,000
  lines, and 20 MB comments. None took more than 3 seconds.

### For the owner to decide
None of these breaks a written rule, but each could hurt a user. The first three give no warning.

1. **A pitch from the wrong octave is taken as it stands.** C forks are often marked 523.3 Hz, which is
   the C above middle C. With Werckmeister III and `pitch C 523.3`, `--beats` still says that the notes
   are in the octave from middle C, and gives `Set G from C, 3/2: lower to 5.31 beats`. At middle C
   the rate is 2.65, so a tuner who works there narrows the fifth twice as much. `--meter` asks for
   A = 874.14 Hz. Should a pitch that's far from its key's usual one get a warning?
2. **A space before a sharp turns the rest of the line into a comment.** `pure A-C #` is solved as
   the minor third A-C, and not as A-C#. So is the same line with a thin space, which is hard to see in
   pasted text. With meantone's eleven equal fifths, that gives third-comma meantone in place of
   quarter-comma. Should a lone `#` at the end of a line be refused?
3. **Joining sheets can lose a line.** If the first ends in a comment with no line end, the comment
   swallows the next sheet's first line, even when a byte order mark shows where that sheet begins.
   Meantone ending in `pure C-E  # meantone`, joined to `pitch A 415`, is solved at A = 440 Hz.
   README.md does say that each sheet has to end its last line.
4. **The worst fifth may be a free one, which isn't ranked.** With `equal Bb-F-C-G-D-A-E-B-F#-C#-G#`
   and `pure C-E`, the worst fifth "of those that aren't free" is 5.38 cents narrow. But the two free
   ones have 30.31 cents between them, so one will be at least 15 cents wide. The report gives that
   total only in its list of fifths.
5. **A comment can get a sheet refused, if the file isn't UTF-8.** `pure C-G # café` saved as
   Windows-1252 gets `the wishes aren't UTF-8 text`, with no line number. NOTES.md says that a comment
   may hold anything, and neither it nor README.md mentions UTF-8.

## 2027-01-07: a second look, where the review above didn't go

**No bug was found.**

### What was tried
- Ten historical tunings (Vallotti, Young II, Kellner, Kirnberger I to III, Pythagorean and three
  meantones), each from all twelve reference notes at four pitches, against frequencies worked out
  from their definitions. The reports matched. Following only the printed steps of `--beats`, or the
  printed offsets of `--meter`, came within 0.05 cents of every note.
- 1,000 random sheets with their lines shuffled, repeated and turned over (G-C for C-G). No tuning,
  step or offset changed. Each of the 241 circles was typed back in. It was refused again, and was
  accepted with any one wish left out.
- Sheets that were searched for wishes that magnify each other, up to 3,500 times, which put notes
  as much as 289 octaves apart. None panicked, printed an infinity or took over a second, and the
  offsets matched an exact solver.
- Every control, format, space and dash character, and every digit outside ASCII, between two wishes
  and in a comment. Line numbers in 2,000 mixes of line ends. Refusals of words of up to 2 MB.
- Two examples cut short at every byte, and each joined to itself.
- A two-minute pause at a terminal, in a named pipe, and in the reader of the output. Non-blocking
  pipes, input that comes a byte at a time, a named pipe replaced while it's read, signals, a limit on
  file size, a full or closed standard error, and odd file names.

### For the owner to decide
None of these breaks a written rule, and none gives a warning. The five above are still open.

1. **Fifths that are written downward are widened, and not narrowed.** Tuners often lay out meantone
   both ways from C, as in `equal C-G-D-A-E-B-F#-C#-G# C-F-Bb-Eb` with `pure C-E`. C-F is read as a
   fourth and narrowed, as README.md says, so F-C, Bb-F and Eb-Bb come out 5.38 cents *wide*. The
   report says that line 1 is "each 5.38 cents narrow", and shows the wide fifths in its other lists.
   `--meter` gives Eb as -11.73 where meantone has +20.53. Should an `equal` line that mixes fifths
   and fourths get a warning?
2. **A wish that's spelled against the chain of fifths can give quite another tuning.** With
   `equal Eb-Bb-F-C-G-D-A-E-B-F#-C#-G#`, `pure Ab-C` looks as good a way to ask for meantone as
   `pure C-E`. But Ab is the chain's G#, so the fifths are only 0.24 cents narrow, and C-E is 20.53
   cents wide. Should a sheet that has both names of one key get a note?
3. **A sheet that's cut short in its `pitch` line is solved at the wrong pitch.** examples/meantone.txt
   without its last two bytes is solved at A = 41 Hz. The warning that the first review's item 1 asks
   about would catch this too.

Harmless, but a tuner with a calculator may notice: a frequency that's exactly halfway between two
hundredths can be rounded down, though a beat rate is always rounded up. `pure A-E-B` with
`pitch A 415` puts B at exactly 466.875 Hz, which is shown as 466.87.

## 2027-01-07: what the owner decided

Nothing above is still open. Fifths that are written downward, and a pitch that's far from its key's,
now get a warning. A comment that looks like a sharp is refused, and any other may hold any bytes.
The rest stays as built.
