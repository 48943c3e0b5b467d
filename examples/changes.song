# A slow intro, a bar of 2/4, a half-time bridge and a stop.
tempo 120

hat    xx xx xx xx
snare  .  X  .  X
kick   x  .  x  .

groove short
hat    xx xx
kick   x  .

groove half-time
ride   x x x x
snare  . . X .
kick   x . . .

groove stop
crash  X . . .
kick   X . . .

section Count-in, 1 bar,  energy 0
section Intro,    4 bars, energy 1, tempo 80, swing 60
section Verse,    8 bars, energy 2
section Turn,     1 bar,  energy 2, groove short, no cue
section Chorus,   8 bars, energy 5
section Bridge,   4 bars, energy 3, groove half-time
section Stop,     1 bar,  energy 3, groove stop, no cue
section Outro,    4 bars, energy 1, no cue
