#!/bin/sh
# Runs the longest song that's allowed, six hours, through the built program.
set -eu

cat > song <<'END'
tempo 120
hat   xx xx xx xx
snare . X..g . X
kick  x . xx .
section Verse, 5400 bars, energy 3
section Chorus, 5400 bars, energy 5
END
"$PROGRAM" song -o /dev/null > chart
grep -q '^10,800 bars in 360:00.* and 0 main beats' chart

# This one has to be played again without its crash.
cat > song <<'END'
tempo 190
hat   xx xx xx xx
snare X X X X
kick  x . x .
section Verse, 8550 bars, energy 3
section Chorus, 8550 bars, energy 5
END
"$PROGRAM" song > chart
grep -q '^17,100 bars in 360:00.* and 0 main beats' chart

# This one changes its groove and its tempo on every bar line. Each pair of bars lasts a second.
cat > song <<'END'
tempo 240
hat   xx xx
snare . X
groove waltz
ride  x.x x x
END
awk 'BEGIN {
  for (pair = 0; pair < 21600; pair++) {
    print "section A, 1 bar, energy 5"
    print "section B, 1 bar, energy 3, groove waltz, tempo 360, no cue"
  }
}' >> song
"$PROGRAM" song > chart
grep -q '^43,200 bars in 360:00.* and 0 main beats' chart

# This one has a flam on every beat but the first, and each keeps its grace note.
cat > song <<'END'
tempo 400
snare . f f f
kick  x . x .
section Verse, 35999 bars, energy 3
section Click, 1 bar, energy 0, no cue
END
"$PROGRAM" song > chart
grep -q '^36,000 bars in 360:00. Dropped: 0 ornaments and 0 main beats' chart
