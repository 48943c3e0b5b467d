# Two choruses of a twelve-bar blues.
tempo 104
swing 66

hat    xx xx xx xx
snare  .. X. .. X.
kick   x. .x x. .. | x. .x x. .x

section Count-in, 1 bar,   energy 0
section Head,     12 bars, energy 2
section Solo,     12 bars, energy 5
