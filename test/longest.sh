#!/bin/sh
# Runs the longest song that's allowed, six hours, through the built program.
set -eu

cat > song <<'END'
tempo 120
hat   xx xx xx xx
snare . X..g . X
kick  x . xx .
section Verse, 5400 bars, energy 3
section Chorus, 5400 bars, energy 5
END
"$PROGRAM" song -o /dev/null > chart
grep -q '^10,800 bars in 360:00.* and 0 main beats' chart

# This one has to be played again without its crash.
cat > song <<'END'
tempo 190
hat   xx xx xx xx
snare X X X X
kick  x . x .
section Verse, 8550 bars, energy 3
section Chorus, 8550 bars, energy 5
END
"$PROGRAM" song > chart
grep -q '^17,100 bars in 360:00.* and 0 main beats' chart
