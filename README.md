# temper

Solves a twelve-note organ tuning from the intervals that you want pure or equally narrowed, and
shows where the leftover error must go.

    stet build -o tmp/temper
    tmp/temper examples/meantone.txt
    tmp/temper --beats examples/werckmeister.txt
    tmp/temper --meter examples/werckmeister.txt
    echo 'pure C-E-G#-C' | tmp/temper

## Writing wishes

Put your wishes in a text file, or send them to standard input. This is quarter-comma meantone:

    equal Eb-Bb-F-C-G-D-A-E-B-F#-C#-G#   # eleven fifths share the error
    pure C-E
    pitch A 415

| Write | To say |
|-|-|
| `pure C-G F-A` | These intervals are pure. |
| `equal C-G B-F#` | These all miss pure by the same amount, in the same direction. Each `equal` line has its own amount. |
| `pitch A 415` | This note has this frequency, in the octave from middle C up. Without such a line, A is 440 Hz. |

- An interval goes **up** from its first note, so C-G is a fifth and G-C is a fourth.
- `C-G-D-A` is short for `C-G G-D D-A`.
- A note is a capital letter, with or without a `#` or a `b`. G# and Ab are the same key.
- Fifths are pure at 3/2, fourths at 4/3, thirds at 5/4 and 6/5, and sixths at 5/3 and 8/5. For
  any other interval or ratio, write it, as in `C-D=9/8` or `C-Eb=7/6`.
- A ratio has to be less than half a semitone (50 cents) from the equal-tempered step between its
  keys, so a slip such as `C-E=6/5` is refused. An interval that only follows from your wishes may
  come out any size.
- A ratio at the end of a chain is for **every** step of it, so `C-D-E=9/8` is `C-D=9/8 D-E=9/8`.
  `C-E-G=6/5` is refused, and the message names the first step that doesn't fit. To give a ratio to
  one step, write that step apart, as in `C-E E-G=6/5`.
- A `#` at the start of a word begins a comment, so put no space before a sharp. A line is refused
  if its last word ends in a capital from A to G, and its comment is `#` with only spaces after it,
  or begins `#-` or `#=`. That's as far as the check goes: `pure A-C # D-F#` is A-C and a comment.
- Wishes are UTF-8 text, but a comment may hold any bytes, such as an accent saved as Windows-1252.
  Outside a comment, a byte that isn't UTF-8 is refused, with its line's number.
- You can paste wishes from a document, or join saved sheets that each end their last line. No-break
  spaces, thin spaces and their like count as plain ones. A zero-width space, or an en dash for `-`,
  is refused, and the message ends by naming it, as in `(the line has U+2013)`.

## What you get

First comes each note's exact form, with its approximate size and frequency:

    Note  Exact form        Cents      Hz
    C     1                  0.00  248.23
    C#    2^-4 * 5^(7/4)    76.05  259.37
    D     2^-1 * 5^(1/2)   193.16  277.53

Then come how far each fifth and third is from pure, which fifths carry the leftover error, the
amount that each `equal` line came to, and the worst intervals. Fifths and thirds are always judged
against 3/2, 5/4 and 6/5 there, so a third that you made pure at 7/6 is shown as narrow, and may be
listed as the worst. Only the amount for an `equal` line is measured from your own ratios.

The note whose pitch is given is the *reference*. A note is marked `free`, and gets no pitch, if
your wishes don't fix its distance from the reference (try examples/unfinished.txt). If they do tie
it to a lower free note, it's shown as a multiple of that note.

If your wishes can't all hold, you get the circle of those that are to blame, and how far it is from
closing (try examples/impossible.txt). If there are several circles, you get one of those that close
earliest in the sheet, which needn't be the shortest.

The exit code is 0 for a tuning, even with free notes, 1 for a circle, 2 for input that can't be
read, and 3 if the output couldn't be written. A pipe that's closed early, as by `head`, gives 141.

## Warnings

Some sheets can be solved, but may not say what you meant. They're solved as written, with the same
figures and exit code, and get a block of warnings. It follows the notes in the report, and ends the
output of `--beats` and `--meter`. A circle or a refused sheet gets none. They come in this order:

    Warning: C at 523.3 Hz is far from its usual 261.63 Hz in the octave from middle C.
    Warning: line 1 mixes C-G with C-F. Intervals go up, so narrowing C-F widens F-C.
    Warning: C# isn't higher than the C to its left.

- Your pitch is half an octave or more from that key's unrounded frequency in equal temperament at
  A = 440, as Eb is at exactly 220 or 440. That's judged to about 15 digits. A C fork's 523.3 suits
  a four-foot rank, but gives twice the beat rates that you'd want at middle C.
- An `equal` line has two intervals whose semitones differ and add up to twelve, such as a fifth and
  a fourth. For the fifths below C, write `Eb-Bb-F-C`, and not `C-F-Bb-Eb`. Such a line is warned of
  once, whatever its ratios, and even if its error is free or nothing.
- Your wishes make two notes meet or cross, however slightly.

## The tuner's sheet

With `--beats`, you get an order of work for tuning by ear, in place of the report:

    Set A to 440.00 Hz
    Set E from A, 4/3: pure
    Set B from E, 3/2: pure
    Set C from A, 5/3: lower to 2.98 beats (wide)
      check with E, 5/4: 2.98 beats (wide)

For each step, make the pair beatless, and then raise or lower the new note until it beats that many
times a second. The checks are the other usable pairs between it and the notes that are already set.

- All notes are in the octave from middle C, and a ratio n/d is for the right key over the left. So
  a wish that goes up past B is turned over: G-D at 3/2 is the pair D and G at 4/3.
- A pair's ratio comes from your first wish on its two keys whose n is then 10 at most, in lowest
  terms. Otherwise it's the usual ratio, and a second, seventh or tritone isn't used.
- The rate is d times the right note's frequency, less n times the left note's, and is `wide` if
  that's positive. A pair that's all but pure is `under 0.01 beats`. One that would show as more
  than 12.00 is too fast to count, and isn't used.
- Each step takes a pure pair, or else the slowest as shown. Ties go to the smallest n, then to the
  note that was set earliest, and then to the leftmost new note.
- If no usable pair reaches any note that's left, the leftmost of them is set by frequency.
- Free notes are left out. The report's line of free notes and its warnings follow the steps.

Circles, mistakes and exit codes are the same as without `--beats`.

## Offsets for a meter

With `--meter`, you get the settings for an electronic tuner, in place of the report. There's a line
for each key from C to B:

    Set the meter to A = 440.00 Hz. Offsets are in cents from equal temperament.

    C   +11.73
    C#   +1.96
    D    +3.91

- The meter is calibrated to A, whichever note your `pitch` line names, so A's own offset is zero.
- An offset is how far a note is above (`+`) or below (`-`) the same key in equal temperament from
  that A, in the octave from middle C. It stays with its own key, however large it is. One that
  rounds to zero is `0.00`, with no sign.
- A free note's line says `free`. If A is free, the first line says that the meter can't be set, and
  the notes that are fixed say `no offset`. Add a wish that ties A to them.
- The report's warnings follow the offsets.

Circles, mistakes and exit codes are the same as without `--meter`. Giving both `--meter` and
`--beats` is refused, with exit code 2.

## What's proved, and what's tested

The rules below are proved for any list of wishes. They're about the exact ratios and lists that the
command works out, and not about reading your sheet or printing the answer, unless they say so. A
tuning *grants* your wishes if they all hold in it, as src/meaning.stet sets down.

**The tuning**
- Pure wishes have no error, and those that share the error have exactly the same one, unless it's
  free for all of them.
- An interval and its inversion make exactly an octave. If all twelve fifths are fixed, their ratios
  make exactly seven octaves.
- An interval gets a ratio only if it has that ratio in every tuning that grants the wishes.
- An interval or a note is free just if it can be moved without breaking a wish.
- A note's exact form is the distance that the wishes force between it and the note that the table
  is measured from. A free note that's tied to lower ones gets its distance from the lowest of them.

**The errors**
- The numbers of a ratio are split into real primes, which multiply back to them.
- An interval is called pure, in the table or in the list of fifths, just if the wishes force it to
  exactly the usual ratio.
- Every fifth is listed as free or under its own exact error. What's left for the free fifths is
  what their errors come to together, however they're tuned.
- Each `equal` line is given the error of every interval on it, measured from your own ratios.
- Some fifth is listed as the worst unless all the fixed ones are pure. Those listed are exactly as
  far from pure as each other, and no exact tie is left out. The same goes for each kind of third.
  That they're the furthest from pure is only tested.

**The warnings**
- An `equal` line is picked for a warning just if two of its intervals have semitones that differ and
  add up to twelve. It's picked once, in the sheet's order, with its first interval that has such a
  partner before it, and that one's earliest partner.
- To find crossed notes, each is compared with the nearest one to its right that it's tied to. Which
  of the two is higher is only tested.
- The warning about the pitch is only tested. So is that the report, `--beats` and `--meter` give the
  same warnings, and that a warning changes no figure.

**The circle**
- A circle is found, and the command chooses exit code 1 and not 0, just if the wishes can't all
  hold. It's made of your own wishes, it can't hold, and it can if any one of them is left out.
- No circle closes earlier in the sheet.
- The amount by which it misses is how far its last wish is from being pure, or from its share of
  the error, whenever the others hold. That amount is never zero.

**The tuner's sheet**
- The steps begin with the note whose pitch is given. They set every note that isn't free exactly
  once, and no free note.
- A step and its checks compare its new note only with notes that earlier steps have set.
- A pair in a step or a check is called pure just if the wishes force it to exactly its ratio.
- That following the steps gives the frequencies in the report is only tested. So are each pair's
  ratio and rate, whether to raise or lower, which step comes next, that a note is set by ear
  whenever it can be, and that no check is left out.

**The meter**
- A note gets an offset just if neither it nor A is free. Free notes, and no others, are marked free.
- Before it's turned into cents, an offset is the exact distance from the key's equal-tempered pitch,
  counted from A, to the pitch that the wishes force. A's own offset is exactly zero.
- That a meter set as shown gives the frequencies in the report is only tested. So are the first
  line, which gives A's frequency or says that the meter can't be set, and that the frequency on the
  `pitch` line changes no offset.

**Input and output**
- A written ratio passes the half-semitone limit just if it's nearer to the step between its keys
  than to any other number of semitones.
- If the output or the help can't be written, other than at a closed pipe, the exit code is 3.

**Only tested, for all of the above**
- Reading your wishes and your pitch, holding each step of a chain to the half-semitone limit, and
  handing what was read to the solver.
- That a comment changes nothing, whatever bytes it holds, unless it's refused as a likely sharp.
- The usual ratios, which keys make a fifth or a third, and the names of the commas.
- Every figure in cents or Hz, with its sign and rounding, and which of two ratios is larger.
- Printing: turning each result into text, the order of each list, and putting each result on the
  right line of the output that you asked for.
- That the command really exits with 0, 1 or 2 when it should.

The tests use historical tunings and ratios too close for floats to tell apart. They check that every
wish is read from random sheets with comments, byte order marks and every kind of space and line end.
They also read back the report on random wishes, and compare it with a separate, plain solver. The
tuner's sheet is compared with a plain model too, and is followed step by step to the report's
frequencies. The meter's offsets are compared with the plain solver, and turned back into those
frequencies.

No proof says that the command finishes. That the solver's divisions come out whole, that its numbers
don't overflow, and that a note with a frequency also has an exact form, is checked on every run. If
one of those failed, the command would stop with an error.
