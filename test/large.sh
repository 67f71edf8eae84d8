#!/bin/sh
# Runs sheets far longer than anyone would write, so that work that grows with the square of a
# sheet's length shows up as a timeout.
set -eu

repeat() { awk -v count="$1" -v line="$2" 'BEGIN { while (count--) print line }'; }

repeat 50000 'equal C-G-D-A-E-B-F#-C#-G#-Eb-Bb-F-C' > sheet
timeout 60 "$PROGRAM" sheet > out
grep -qF '2^(7/12)' out
test "$(grep -c 'each 1.96 cents narrow' out)" = 50000

# The circle's first two members are at the top of the sheet, and the last is at the bottom.
{ echo 'pure C-E-G#'; repeat 100000 'equal D-A-F#'; echo 'pure G#-C'; } > sheet
code=0
timeout 60 "$PROGRAM" sheet > out || code=$?
test "$code" = 1
test "$(grep -c '^  line' out)" = 3
grep -qF 'G#-C=5/4 on line 100002' out
