# Notes

## Open questions about the spec
None.

## Rules that must always hold
Comments in the code and the tests cite these by number.

1. Every wish holds exactly in the tuning that I'm shown: pure intervals are pure, and those that
   share the error get the very same error.
2. Octaves are exactly pure, and the twelve fifths add up to exactly seven octaves.
3. An interval in the report, or a pair on the tuner's sheet, is called pure just if its exact
   exponents put it at the ratio that it's judged against, however close it comes in cents.
4. A note gets a pitch only if my wishes force that pitch. Otherwise it's reported as free, and a
   note that's reported as free really can move.
5. My wishes are refused as a circle only if they really can't all hold. The circle that I'm shown is
   made of my own wishes, can't hold, and has none in it that isn't to blame. A mistake in the sheet
   is another matter, and is refused whether or not the wishes could hold.
6. A ratio that I write is accepted just if no other number of semitones is nearer to it than the
   one between its keys.
7. Neither the kind of space that I type nor what a comment holds ever changes the answer, unless
   the comment is refused for looking like a sharp.
8. Following the steps of the tuner's sheet gives the tuning in the report. Every note that isn't
   free is set exactly once, before it's used, and no free note is ever set or used.
9. A meter that's set as shown gives the tuning in the report, to within the rounding. Changing only
   the frequency on my `pitch` line changes none of its offsets.
10. The report, the tuner's sheet and the meter's offsets give the same warnings, and a warning
    changes no figure or exit code.

## Other rules that a user would notice
These are the ones that neither SPEC.md nor README.md gives.

**Reading a sheet**
- A line, and any comment on it, ends at LF, CR LF, CR, a vertical tab, a form feed, U+0085, U+2028
  or U+2029. Each counts as one line where a line's number is shown.
- The characters that count as a plain space, also before the `#` of a comment, are the tab and
  Unicode's space separators (Zs). Byte order marks at the very start of a line are ignored.
- A byte that isn't UTF-8 is never a space or a line end, and never hides a line end.
- Wishes that repeat or follow from others are accepted.

**Refusals**
- A wish between two names of one key, a number in a ratio that's above 4,294,967,295, an `equal`
  line with one interval, a second `pitch` line and a pitch outside 20 to 20,000 Hz are refused.
- Only the first mistake in a sheet is reported. Within a line, a byte that isn't UTF-8 comes ahead
  of any other mistake, and a comment that looks like a sharp comes after them all.
- If the words of a refused line, before its comment, hold any character but printable ASCII, ♯ and
  ♭, the message ends by naming the first, in at least four capital hex digits. The message about a
  byte that isn't UTF-8 names no character.
- `--meter` with `--beats` is refused before the sheet is read, so also if it has a circle or a
  mistake.

**The report**
- The error that's shared on an `equal` line may be wide, as it has to be for the three major thirds
  of an octave. The report says which way it went.
- Exact forms and cents are measured from C. If C is free, they're measured from the reference note,
  and lower notes are below 1.
- The worst intervals are ranked exactly. Free ones aren't ranked, even where the error that's left
  for them means that one will be worse.
- An error below 0.01 cents is shown as `<0.01`, with no direction.
- The report has one spelling for each key: C# Eb F# G# Bb. So has the warning about the pitch. A
  circle, and a warning about an `equal` line, are in my own spelling.

**Rounding**
- A beat rate that's halfway between two hundredths is rounded up, so 4.125 is shown as 4.13, and
  12.005 is too fast. One of 0.007 is `under 0.01 beats`, and one of exactly 0.01 isn't. A rate that
  falls short of such a boundary by less than a trillionth of the beating harmonic's frequency
  counts as on it.
- A step that's `under 0.01 beats` has no direction, so it doesn't say raise or lower.
- A frequency that's halfway between two hundredths may be rounded either way.
- A note that's set by frequency on the tuner's sheet, and the meter's A, get the very figure that
  the report's table shows, to two decimals, even if the `pitch` line gives more.
