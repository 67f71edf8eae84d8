# Werckmeister III: four fifths share the error, and the other eight are pure.
equal C-G-D-A B-F#
pure A-E-B
pure F#-C#-G#-Eb-Bb-F-C
