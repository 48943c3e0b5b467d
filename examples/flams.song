# A flam takes both hands, so the hat leaves room for it.
tempo 90

hat    xx .x xx .x
snare  .  f  .  f
kick   x  .  x  .

groove stop
snare  f . . .
floor  . . . f
kick   x . . .

section Intro,  4 bars, energy 3
section Stop,   1 bar,  energy 3, groove stop, no cue   # a crash would take the grace note's hand
section Chorus, 4 bars, energy 3, no cue
