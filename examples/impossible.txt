# Four pure fifths overshoot a pure major third.
pure F-C-G-D-A-E
pure C-E
