#!/bin/sh
# Runs sheets far longer than anyone would write, so that work that grows with the square of a
# sheet's length shows up as a timeout.
set -eu

repeat() { awk -v count="$1" -v line="$2" 'BEGIN { while (count--) print line }'; }

repeat 50000 'equal C-G-D-A-E-B-F#-C#-G#-Eb-Bb-F-C' > sheet
timeout 60 "$PROGRAM" sheet > out
grep -qF '2^(7/12)' out
test "$(grep -c 'each 1.96 cents narrow' out)" = 50000

timeout 60 "$PROGRAM" --beats sheet > equal_steps
test "$(grep -c '^Set' equal_steps)" = 12
grep -qxF 'Set D from A, 3/2: raise to 0.99 beats (narrow)' equal_steps

timeout 60 "$PROGRAM" --meter sheet > equal_offsets
test "$(grep -c '^[A-G][#b ]  0\.00$' equal_offsets)" = 12

# The circle's first two members are at the top of the sheet, and the last is at the bottom.
{ echo 'pure C-E-G#'; repeat 100000 'equal D-A-F#'; echo 'pure G#-C'; } > sheet
code=0
timeout 60 "$PROGRAM" sheet > out || code=$?
test "$code" = 1
test "$(grep -c '^  line' out)" = 3
grep -qF 'G#-C=5/4 on line 100002' out

# Every line gets a warning, and the last has its only fourth after 100,000 fifths.
{ repeat 50000 'equal C-G C-F'; printf 'equal'; repeat 100000 ' D-A' | tr -d '\n'; echo ' E-A'; } > sheet
for option in '' --beats --meter; do
  timeout 60 "$PROGRAM" $option sheet > out
  test "$(grep -c '^Warning: line' out)" = 50001
  grep -qF 'line 50001 mixes D-A with E-A.' out
done

# One comment has five million bytes that aren't UTF-8.
{ printf 'pure C-G #'; head -c 5000000 /dev/zero | LC_ALL=C tr '\0' '\351'; printf '\npitch A 415'; } > sheet
timeout 60 "$PROGRAM" sheet > out
grep -qF 'A is 415 Hz.' out

# A search found these lines, which give exponents a denominator of 1,697. Every ratio is within a
# float's rounding of equal temperament, so each ranking has to be multiplied out in full. The worst
# intervals were checked with 60-digit logarithms.
cat > sheet <<'END'
equal C#-G#=906033270/604704659 F#-C#=2481854820/1656439363
equal B-F#=1779220883/1187487472 Eb-D=1106560846/586180189
equal E-C=1244975923/784285686 F#-E=2630921926/1476555007
equal F-B=2096406757/1482383434 B-D=703748801/591779844
equal D-A=2664439749/1778300183 A-G#=974805106/516385017
equal F#-Bb=2477564819/1966444500 Bb-C#=2307546097/1940407241
equal B-G#=1753774677/1042800662 G#-E=1850726858/1165884863
equal Eb-Bb=307364263/205141034 F#-Eb=1328366716/789851575
equal D-F=2136871759/1796887802 F-E=730358056/386893703
equal A-G=1878740942/1054407703 G-B=2210896301/1754789557
equal D-C=3268674806/1834481709 C-G=2068848031/1380790402
END
timeout 60 "$PROGRAM" sheet > out
grep -qF '2^(-4039/1697)' out
test "$(tail -n 6 out | grep '^    ' | tr -d ' ' | tr '\n' ' ')" = 'F-C C-E E-G '

# None of its ratios can be heard, so its tuner's sheet is that of equal temperament.
timeout 60 "$PROGRAM" --beats sheet > out
cmp out equal_steps

# Its offsets aren't exactly zero, but they're too small to get a sign.
timeout 60 "$PROGRAM" --meter sheet > out
cmp out equal_offsets
