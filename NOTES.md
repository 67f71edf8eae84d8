# Notes

## Open questions about the spec
- **Must an "equally narrowed" interval come out narrow?** Here it needn't. Intervals that share the
  error get the same error in the same direction, and that may be wide, as it has to be for the
  three major thirds of an octave. The report says which way it went.
- **Free with respect to what?** Wishes only relate notes to each other, so one note has to be given
  a frequency: A at 440 Hz, unless she names another. A note is free if the wishes don't fix its
  distance from that one.
- **Which ratio is "pure"?** The fifth, the fourth, the thirds and the sixths have one that everyone
  agrees on. Other intervals have rivals, such as 9/8 and 10/9, so she has to write the ratio.
- **Should the report judge an interval by the ratio that she wrote?** Here it doesn't. With
  `pure C-Eb=7/6 E-G=32/27`, C-Eb is tuned as she asked, but it's shown as 48.77 cents narrow and as
  the worst minor third. The report could call it pure, and leave it out of the worst.
- **Is a ratio after a chain meant for every step?** Here it is. So `pure C-E-G=6/5` makes C-E 6/5
  too, which leaves C-G 70.67 cents narrow, with no warning. It could apply to the last step alone,
  or be refused if the steps differ in size.
- **Should a ratio be refused if it's nearer to other keys?** Here it's accepted up to a semitone
  away, so a slip such as `pure C-E=6/5` or `pure C-Ab=3/2` is solved as written. A limit of half a
  semitone would catch those, but would refuse some wide wolves that she might mean.

## Rules that must always hold
1. Every wish holds exactly in the tuning that I'm shown: pure intervals are pure, and those that
   share the error get the very same error.
2. Octaves are exactly pure, and the twelve fifths add up to exactly seven octaves.
3. An interval is called pure only if its exact exponents say so, however close it comes in cents.
4. A note gets a pitch only if my wishes force that pitch. Otherwise it's reported as free, and a
   note that's reported as free really can move.
5. My wishes are refused only if they really can't all hold. The circle that I'm shown is made of my
   own wishes, can't hold, and has none in it that isn't to blame.

## Other rules that a user would notice
- Exact forms and cents are measured from C. If C is free, they're measured from the note whose
  pitch is given, and lower notes are below 1.
- A free note that's at a fixed distance from a lower free note is shown as a multiple of that note.
- A written ratio is refused unless it's less than a semitone from the equal-tempered step between
  its keys, which catches one that's upside down. Its two numbers go up to 4,294,967,295.
- A wish between two names of one key, an `equal` line with one interval, a second `pitch` line and
  a pitch outside 20 to 20,000 Hz are refused. Only the first mistake in a sheet is reported.
- A line, and any comment on it, ends at LF, CR LF, CR, a vertical tab, a form feed, U+0085, U+2028
  or U+2029. Each counts as one line where a line's number is shown.
- Wishes that repeat or follow from others are accepted.
- If there are several circles, one is shown, of those that close earliest in the sheet. It needn't
  be the shortest.
- Wishes that fix a note no higher than one to its left are solved, with a warning, however slightly
  the two cross. Each note is compared with the nearest one to its right that's at a fixed distance.
- The table of errors and the worst intervals cover only fifths and thirds. They're ranked exactly,
  and exact ties for the worst are all listed. Free ones aren't ranked, even where the error that's
  left for them means that one will be worse.
- An error below 0.01 cents is shown as `<0.01`, with no direction, and never as pure.
- The report has one spelling for each key: C# Eb F# G# Bb. A circle is listed in her own spelling.
