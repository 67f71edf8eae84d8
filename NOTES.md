# Notes

## Open questions about the spec
- **Must an "equally narrowed" interval come out narrow?** Here it needn't. Intervals that share the
  error get the same error in the same direction, and that may be wide, as it has to be for the
  three major thirds of an octave. The report says which way it went.
- **Free with respect to what?** Wishes only relate notes to each other, so one note has to be given
  a frequency: A at 440 Hz, unless she names another. A note is free if the wishes don't fix its
  distance from that one.
- **Which ratio is "pure"?** The fifth, the fourth, the thirds and the sixths have one that everyone
  agrees on. Other intervals have rivals, such as 9/8 and 10/9, so she has to write the ratio.

## Rules that must always hold
1. Every wish holds exactly in the tuning that I'm shown: pure intervals are pure, and those that
   share the error get the very same error.
2. Octaves are exactly pure, and the twelve fifths add up to exactly seven octaves.
3. An interval is called pure only if its exact exponents say so, however close it comes in cents.
4. A note gets a pitch only if my wishes force that pitch. Otherwise it's reported as free, and a
   note that's reported as free really can move.
5. My wishes are refused only if they really can't all hold. The circle that I'm shown is made of my
   own wishes, can't hold, and has none in it that isn't to blame.
