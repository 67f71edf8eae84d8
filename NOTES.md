# Notes

## Open questions about the spec
None.

## Rules that must always hold
1. Every wish holds exactly in the tuning that I'm shown: pure intervals are pure, and those that
   share the error get the very same error.
2. Octaves are exactly pure, and the twelve fifths add up to exactly seven octaves.
3. An interval is called pure only if its exact exponents say so, however close it comes in cents.
4. A note gets a pitch only if my wishes force that pitch. Otherwise it's reported as free, and a
   note that's reported as free really can move.
5. My wishes are refused as a circle only if they really can't all hold. The circle that I'm shown is
   made of my own wishes, can't hold, and has none in it that isn't to blame. A mistake in the sheet
   is another matter, and is refused whether or not the wishes could hold.
6. A ratio that I write is accepted just if no other number of semitones is nearer to it than the
   one between its keys.
7. The kind of space that I type never changes the answer.
8. Following the steps of the tuner's sheet gives the tuning in the report. Every note that isn't
   free is set exactly once, before it's used, and no free note is ever set or used.
9. A pair on the tuner's sheet is called pure just if it's exactly at the ratio shown.
10. A meter that's set as shown gives the tuning in the report, to within the rounding.
11. Changing only the frequency on my `pitch` line changes no offset for the meter.
12. The report, the tuner's sheet and the meter's offsets give the same warnings, and a warning
    changes no figure or exit code.
13. What a comment holds never changes the answer, unless it's refused for looking like a sharp.

## Other rules that a user would notice
- Intervals that share the error get the same error in the same direction, and that may be wide, as
  it has to be for the three major thirds of an octave. The report says which way it went.
- A note is free if the wishes don't fix its distance from the reference note, whose pitch is given.
- Seconds, sevenths and tritones need a written ratio, since they have rivals such as 9/8 and 10/9.
- Exact forms and cents are measured from C. If C is free, they're measured from the note whose
  pitch is given, and lower notes are below 1.
- A free note that's at a fixed distance from a lower free note is shown as a multiple of that note.
- A written ratio, on a `pure` or an `equal` line, is refused unless it's less than half a semitone
  from the equal-tempered step between its keys, judged exactly. Its two numbers go up to
  4,294,967,295. An interval that follows from the wishes may come out any size.
- A ratio after a chain is for every step, so such a chain is refused if its steps differ in size.
  The message names the first step that doesn't fit.
- A wish between two names of one key, an `equal` line with one interval, a second `pitch` line and
  a pitch outside 20 to 20,000 Hz are refused. Only the first mistake in a sheet is reported.
- A line, and any comment on it, ends at LF, CR LF, CR, a vertical tab, a form feed, U+0085, U+2028
  or U+2029. Each counts as one line where a line's number is shown.
- A tab, and every character that Unicode classes as a space separator (Zs), counts as a plain
  space, also before the `#` of a comment. Byte order marks at the very start of a line are ignored.
- If the words of a refused line, before its comment, hold any character but printable ASCII, ♯ and
  ♭, the message ends by naming the first, in at least four capital hex digits.
- A byte that isn't UTF-8 is never a space or a line end, and never hides a line end. Outside a
  comment it's that line's mistake, ahead of any other, and the message names no character.
- A comment that looks like a sharp is a line's mistake only if it has no other.
- Wishes that repeat or follow from others are accepted.
- If there are several circles, one is shown, of those that close earliest in the sheet. It needn't
  be the shortest.
- Wishes that fix a note no higher than one to its left are solved, with a warning, however slightly
  the two cross. Each note is compared with the nearest one to its right that's at a fixed distance.
- An `equal` line gets one warning if two of its intervals have semitones that differ and add up to
  twelve, whatever their ratios, and even if its error is free or nothing. The warning's second name
  is the line's first interval with such a partner before it, and its first is the earliest partner.
- A pitch gets a warning if it's half an octave or more from its key's unrounded frequency in equal
  temperament at A = 440, as Eb is at exactly 220 or 440. That's judged to about 15 digits.
- The table of errors and the worst intervals cover only fifths and thirds, and judge them by 3/2,
  5/4 and 6/5, whatever ratio she wrote. They're ranked exactly, and exact ties for the worst are
  all listed. Free ones aren't ranked, even where the error that's left for them means that one will
  be worse.
- An error below 0.01 cents is shown as `<0.01`, with no direction, and never as pure.
- The report has one spelling for each key: C# Eb F# G# Bb. So has the warning about the pitch. A
  circle, and a warning about an `equal` line, are in her own spelling.
- On the tuner's sheet, a wish whose n is above 10 is passed over, and a later wish on the same two
  keys can still give the pair its ratio. That n is taken after turning over and reducing.
- A beat rate that's halfway between two hundredths is rounded up, so 4.125 is shown as 4.13, and
  12.005 is too fast. One of 0.007 is `under 0.01 beats`, and one of exactly 0.01 isn't. A rate that
  falls short of such a boundary by less than a trillionth of the beating harmonic's frequency
  counts as on it.
- A frequency that's halfway between two hundredths may be rounded either way.
- A step that's `under 0.01 beats` has no direction, so it doesn't say raise or lower.
- A note that's set by frequency gets the very figure that the report shows for it.
- The meter's A is the figure in the report's table, to two decimals, even if the `pitch` line gives
  it more.
- `--meter` with `--beats` is refused before the sheet is read, so also if it has a circle or a
  mistake.
