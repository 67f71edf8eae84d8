# Quarter-comma meantone: eleven equal fifths, narrowed until the major thirds are pure.
equal Eb-Bb-F-C-G-D-A-E-B-F#-C#-G#
pure C-E
pitch A 415
