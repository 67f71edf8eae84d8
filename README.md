# temper

temper helps you plan how an organ should be tuned. You say which intervals you want pure, and which
should be out of tune by the same amount. It works out all twelve notes exactly, or shows you why
your wishes can't all hold.

An interval is *pure* if its frequencies are in a simple ratio, such as 3/2 for a fifth. No keyboard
can have every interval pure. Going up twelve fifths has to bring you back to the same key, seven
octaves higher, but twelve pure fifths overshoot it by 23.46 cents, where a cent is a hundredth of an
equal-tempered semitone. That's the *leftover error*. Octaves always stay pure, so the fifths have to
take it up between them, and a tuning is a choice of where it goes.

## An example

The file examples/werckmeister.txt is a *sheet* of wishes. It asks for four fifths to share the
leftover error equally, and for the other eight to be pure:

    # Werckmeister III: four fifths share the error, and the other eight are pure.
    equal C-G-D-A B-F#
    pure A-E-B
    pure F#-C#-G#-Eb-Bb-F-C

From the project's folder, build the program and give it that sheet:

    stet build -o tmp/temper
    tmp/temper examples/werckmeister.txt

It prints this report:

    A is 440 Hz. Exact forms and cents are from C.

    Note  Exact form         Cents      Hz
    C     1                   0.00  263.40
    C#    2^8 * 3^-5         90.22  277.50
    D     2^(13/2) * 3^-4   192.18  294.33
    Eb    2^5 * 3^-3        294.13  312.18
    E     2^(33/4) * 3^-5   390.22  330.00
    F     2^2 * 3^-1        498.04  351.21
    F#    2^10 * 3^-6       588.27  369.99
    G     2^(15/4) * 3^-2   696.09  393.77
    G#    2^7 * 3^-4        792.18  416.24
    A     2^(41/4) * 3^-6   888.27  440.00
    Bb    2^4 * 3^-2        996.09  468.27
    B     2^(29/4) * 3^-4  1092.18  495.00

    Cents from pure, where + is wide and - is narrow:

    From  Fifth  Major third  Minor third
    Eb     pure       +15.64       -21.51
    Bb     pure        +9.78       -21.51
    F      pure        +3.91       -21.51
    C     -5.87        +3.91       -21.51
    G     -5.87        +9.78       -15.64
    D     -5.87        +9.78        -9.78
    A      pure       +15.64        -3.91
    E      pure       +15.64        -9.78
    B     -5.87       +15.64       -15.64
    F#     pure       +21.51       -15.64
    C#     pure       +21.51       -15.64
    G#     pure       +21.51       -15.64

    Twelve fifths make exactly seven octaves, so together they're
    23.46 cents narrow (the Pythagorean comma). Each one's part of that:
      5.87 cents narrow (1/4 of the Pythagorean comma):
        C-G G-D D-A B-F#
      pure:
        Eb-Bb Bb-F F-C A-E E-B F#-C# C#-G# G#-Eb

    The errors that you asked to share:
      line 2: each 5.87 cents narrow (1/4 of the Pythagorean comma)

    The worst intervals:
      Fifth, 5.87 cents narrow (1/4 of the Pythagorean comma):
        C-G G-D D-A B-F#
      Major third, 21.51 cents wide (the syntonic comma):
        F#-Bb C#-F G#-C
      Minor third, 21.51 cents narrow (the syntonic comma):
        Eb-F# Bb-C# F-G# C-Eb

So each of the four fifths is 5.87 cents narrow, and the price is three major thirds that are 21.51
cents wide. To set this tuning on an organ, add `--beats` for an order of work by ear, or `--meter`
for the settings of an electronic tuner. Both are described below.

## Writing wishes

Put your wishes in a text file, or send them to standard input. There are three kinds of line:

| Write | To say |
|-|-|
| `pure C-G F-A` | These intervals are pure. |
| `equal C-G B-F#` | These all miss pure by the same amount, in the same direction. Each `equal` line has its own amount. |
| `pitch A 415` | This note has this frequency, in the octave from middle C up. Without such a line, A is 440 Hz. |

- An interval goes **up** from its first note, so C-G is a fifth and G-C is a fourth.
- `C-G-D-A` is short for `C-G G-D D-A`.
- A note is a capital letter, with or without a `#` or a `b`. G# and Ab are the same key.
- Fifths are pure at 3/2, fourths at 4/3, thirds at 5/4 and 6/5, and sixths at 5/3 and 8/5. For
  any other interval or ratio, write it, as in `C-D=9/8` or `C-Eb=7/6`.
- A ratio has to be less than half a semitone (50 cents) from the equal-tempered step between its
  keys, so a slip such as `C-E=6/5` is refused. An interval that only follows from your wishes may
  come out any size.
- A ratio at the end of a chain is for **every** step of it, so `C-D-E=9/8` is `C-D=9/8 D-E=9/8`.
  `C-E-G=6/5` is refused, and the message names the first step that doesn't fit. To give a ratio to
  one step, write that step apart, as in `C-E E-G=6/5`.
- A `#` at the start of a word begins a comment, so put no space before a sharp. A line is refused
  if its last word ends in a capital from A to G, and its comment is `#` with only spaces after it,
  or begins `#-` or `#=`. That's as far as the check goes: `pure A-C # D-F#` is A-C and a comment.
- Wishes are UTF-8 text, but a comment may hold any bytes, such as an accent saved as Windows-1252.
  Outside a comment, a byte that isn't UTF-8 is refused, with its line's number.
- You can paste wishes from a document, or join saved sheets that each end their last line. No-break
  spaces, thin spaces and their like count as plain ones. A zero-width space, or an en dash for `-`,
  is refused, and the message ends by naming it, as in `(the line has U+2013)`.

## Reading the report

The first table gives each note's exact form, which is its ratio to the note that the table is
measured from, written as primes raised to powers. Its cents and its frequency are rounded.

Then the report shows how far each fifth and third is from pure, which fifths carry the leftover
error, the amount that each `equal` line came to, and the worst intervals.

Fifths and thirds are always judged against 3/2, 5/4 and 6/5 there, so a third that you made pure at
7/6 is shown as narrow, and may be listed as the worst. Only the amount for an `equal` line is
measured from your own ratios.

The note whose pitch is given is the *reference*. Two notes are *tied* if your wishes fix the
distance between them. A note that isn't tied to the reference is marked `free`, and gets no pitch
(try examples/unfinished.txt). If it's tied to a lower free note, it's shown as a multiple of that.

If your wishes can't all hold, you get the *circle* of those that are to blame in place of the
report, and how far it is from closing (try examples/impossible.txt). A circle closes at its last
wish. If there are several, you get one of those that close earliest in the sheet, which needn't be
the shortest.

The exit code is 0 for a tuning, even with free notes, 1 for a circle, 2 for input that can't be
read, and 3 if the output couldn't be written. A pipe that's closed early, as by `head`, gives 141.

## Warnings

Some sheets can be solved, but may not say what you meant. They're solved as written, with the same
figures and exit code, and get a block of warnings. It follows the notes in the report, and ends the
output of `--beats` and `--meter`. A circle or a refused sheet gets none. They come in this order:

    Warning: C at 523.3 Hz is far from its usual 261.63 Hz in the octave from middle C.
    Warning: line 1 mixes C-G with C-F. Intervals go up, so narrowing C-F widens F-C.
    Warning: C# isn't higher than the C to its left.

- Your pitch is half an octave or more from that key's unrounded frequency in equal temperament at
  A = 440, as Eb is at exactly 220 or 440. That's judged to about 15 digits. A C fork's 523.3 suits
  a four-foot rank, but gives twice the beat rates that you'd want at middle C.
- An `equal` line has two intervals whose semitones differ and add up to twelve, such as a fifth and
  a fourth. For the fifths below C, write `Eb-Bb-F-C`, and not `C-F-Bb-Eb`. Such a line is warned of
  once, whatever its ratios, and even if its error is free or nothing. Reading from the left, the
  warning stops at the first interval that completes such a pair, and pairs it with the first one
  that fits. So `equal C-E D-A C-G C-F C-Ab` is said to mix D-A with C-F.
- Your wishes make two notes meet or cross, however slightly. Each note is compared with the nearest
  one to its right that it's tied to.

## The tuner's sheet

With `--beats`, you get an order of work for tuning by ear, in place of the report. For the example
above, the steps begin like this:

    Set A to 440.00 Hz
    Set E from A, 4/3: pure
    Set B from E, 3/2: pure
    Set C from A, 5/3: lower to 2.98 beats (wide)
      check with E, 5/4: 2.98 beats (wide)

For each step, make the pair beatless, and then raise or lower the new note until it beats that many
times a second. The checks are the other usable pairs between it and the notes that are already set.

- All notes are in the octave from middle C, and a ratio n/d is for the right key over the left. So
  a wish that goes up past B is turned over: G-D at 3/2 is the pair D and G at 4/3.
- A pair's ratio comes from your first wish on its two keys whose n is then 10 at most, in lowest
  terms. Otherwise it's the usual ratio, and a second, seventh or tritone isn't used.
- The rate is d times the right note's frequency, less n times the left note's, and is `wide` if
  that's positive. A pair that's all but pure is `under 0.01 beats`. One that would show as more
  than 12.00 is too fast to count, and isn't used.
- Each step takes a pure pair, or else the slowest as shown. Ties go to the smallest n, then to the
  note that was set earliest, and then to the leftmost new note.
- If no usable pair reaches any note that's left, the leftmost of them is set by frequency.
- Free notes are left out. The report's line of free notes and its warnings follow the steps.

Circles, mistakes and exit codes are the same as without `--beats`.

## Offsets for a meter

With `--meter`, you get the settings for an electronic tuner, in place of the report. There's a line
for each key from C to B, and the example's list begins like this:

    Set the meter to A = 440.00 Hz. Offsets are in cents from equal temperament.

    C   +11.73
    C#   +1.96
    D    +3.91

- The meter is calibrated to A, whichever note your `pitch` line names, so A's own offset is zero.
- An offset is how far a note is above (`+`) or below (`-`) the same key in equal temperament from
  that A, in the octave from middle C. It stays with its own key, however large it is. One that
  rounds to zero is `0.00`, with no sign.
- A free note's line says `free`. If A is free, the first line says that the meter can't be set, and
  the notes that are fixed say `no offset`. Add a wish that ties A to them.
- The report's warnings follow the offsets.

Circles, mistakes and exit codes are the same as without `--meter`. Giving both `--meter` and
`--beats` is refused, with exit code 2.

## What's proved

Stet's prover has checked the statements below for any list of wishes. Unless they say otherwise,
they're about the exact ratios and lists that the program works out, and not about reading your sheet
or printing the answer. What it means for a wish to hold is set down in src/meaning.stet.

**The tuning**
- An interval that you wished pure has no error. The intervals on an `equal` line have exactly the
  same error, unless it's free for all of them.
- An interval and its inversion, such as C-G and G-C, make exactly an octave. If all twelve fifths
  are fixed, they make exactly seven octaves.
- An interval gets a ratio only if it has that ratio in every tuning in which your wishes hold.
- An interval or a note is free just if it can be moved without breaking a wish.
- A note's exact form is the distance that your wishes force between it and the note that the table
  is measured from. A free note that's tied to lower ones gets its distance from the lowest of them.

**The errors**
- The two numbers of a ratio are split into real primes, which multiply back to them.
- An interval is called pure, in the table or in the list of fifths, just if your wishes force it to
  exactly the usual ratio.
- Every fifth is listed as free or under its own exact error. The amount that's left for the free
  fifths is what their errors come to together, however they're tuned.
- The amount for an `equal` line is the error of every interval on it, measured from your own ratios.
- Some fifth is listed as the worst, unless all the fixed ones are pure. The fifths that are listed
  are exactly as far from pure as each other, and no other that's just as far is left out. The same
  goes for each kind of third.

**The circle**
- The program finds a circle, and chooses exit code 1 in place of 0, just if your wishes can't all
  hold.
- The circle is made of your own wishes. They can't all hold, but they can if any one is left out.
- No other circle closes earlier in the sheet.
- The amount by which it misses is how far its last wish is from being pure, or from its share of
  the error, whenever the others hold. That amount is never zero.

**The warnings**
- An `equal` line is picked for a warning just if two of its intervals have semitones that differ and
  add up to twelve. Such lines are picked once each, in the sheet's order, and the two intervals
  that are picked to be named are the ones described under Warnings.
- In looking for crossed notes, the note that's picked to compare with another is the nearest one to
  its right that it's tied to.

**The tuner's sheet**
- The steps begin with the reference. They set every note that isn't free exactly once, and they set
  no free note.
- A step and its checks compare the new note only with notes that earlier steps have set.
- A pair in a step or a check is called pure just if your wishes force it to exactly its ratio.

**The meter**
- A note gets an offset just if neither it nor A is free. Free notes, and no others, are marked free.
- Before it's turned into cents, an offset is the exact distance from the key's equal-tempered pitch,
  counted from A, to the pitch that your wishes force. A's own offset is exactly zero.

**Input and output**
- A written ratio passes the half-semitone limit just if it's nearer to the step between its keys
  than to any other number of semitones.
- If the output or the help can't be written, other than at a closed pipe, the exit code is 3.

No proof says that the program finishes. Three more things aren't proved, but are checked on every
run: that the solver's divisions come out whole, that its numbers don't overflow, and that a note
with a frequency also has an exact form. If one of those failed, the program would stop with an
error.

## What's only tested

- **Reading the sheet.** Tests check that your wishes and your pitch are read and handed to the
  solver, and that each step of a chain is held to the half-semitone limit. They check that a comment
  changes nothing, whatever bytes it holds, unless it's refused as a likely sharp.
- **Facts about music.** The usual ratios, which keys make a fifth or a third, and the names of the
  commas are only tested.
- **Sizes.** Every figure in cents or Hz is only tested, with its sign and its rounding. So is which
  of two ratios is larger, and with it that the intervals listed as the worst are the furthest from
  pure.
- **The warnings.** The warning about the pitch is only tested, and so is which of two notes is the
  higher. Tests also check that the report, `--beats` and `--meter` give the same warnings, and that
  a warning changes no figure.
- **The tuner's sheet.** Tests check that following the steps gives the frequencies in the report.
  They check each pair's ratio and rate, whether to raise or lower, which step comes next, that a
  note is set by ear whenever it can be, and that no check is left out.
- **The meter.** Tests check that a meter set as shown gives the frequencies in the report, and that
  the frequency on the `pitch` line changes no offset. They also check the first line, which gives
  A's frequency or says that the meter can't be set.
- **Printing and exiting.** Turning each result into text, the order of each list, and putting each
  result on the right line of the output that you asked for are only tested. So is that the program
  really exits with 0, 1 or 2 when it should.

The tests use historical tunings, ratios that are too close for floats to tell apart, and random
sheets with comments, byte order marks and every kind of space and line end. On random wishes, they
compare the report and the meter's offsets with a separate, plain solver (src/model.tests), and the
tuner's sheet with a plain model of its own (src/steps_model.tests).

To check all of this, run `stet prove --thorough`, and then `stet test --thorough --scripts`.
NOTES.md has the rules that must always hold, and the finer ones that this page leaves out.
