# The white keys are settled, and most of the black ones aren't yet.
equal F-C-G-D-A-E-B
pure C-E
pure Eb-Bb D-F#
