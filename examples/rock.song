# A straight rock song.
tempo 112

hat    x.x. x.x. x.x. x.x.
snare  .... X..g .... X...
kick   x... .... x.x. .x..

section Count-in, 1 bar,  energy 0
section Intro,    4 bars, energy 1
section Verse,    8 bars, energy 2
section Lift,     4 bars, energy 3
section Chorus,   8 bars, energy 5
section Verse,    8 bars, energy 3
section Chorus,   8 bars, energy 5
section Outro,    4 bars, energy 4
