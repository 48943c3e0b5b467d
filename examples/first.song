tempo 100

hat    x.x. x.x. x.x. x.x.
snare  .... X... .... X...
kick   x... .... x.x. ....

section Verse,  4 bars, energy 2
section Chorus, 2 bars, energy 5   # a comment
