# A jazz waltz, in triplets.
tempo 132
seed 4

ride   x   x.x x
snare  .   ..g x
kick   x   .   .
pedal  .   x   .

section Theme,  8 bars, energy 2
section Bridge, 8 bars, energy 4
section Theme,  8 bars, energy 3
