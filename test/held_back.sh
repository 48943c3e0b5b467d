#!/bin/sh
# Runs six hours of fast sections, each of which stays on the hat because the one before does. The
# slow section after them still has its crash and its ride.
set -eu

cat > song <<'END'
tempo 186
swing 60
hat   xx xx
snare X X
section Verse, 1 bar, energy 3
END
awk 'BEGIN { for (bar = 0; bar < 33474; bar++) print "section Solo, 1 bar, energy 5, no cue" }' >> song
echo 'section Outro, 2 bars, energy 5, tempo 80' >> song
"$PROGRAM" song > chart
grep -q '^33,477 bars in 359:59.* and 0 main beats' chart
[ "$(grep -c '^    ride' chart)" = 2 ]
grep -A 3 '^Outro' chart | grep -q 'crash  X'
