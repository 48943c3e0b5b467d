#!/bin/sh
# Tries the built program, $PROGRAM, in an empty folder.
set -eu

for song in "$(dirname "$0")"/../examples/*.song; do
  "$PROGRAM" "$song" > chart
  grep -q 'and 0 main beats' chart
done

code=0
"$PROGRAM" missing 2> err || code=$?
[ "$code" = 2 ]
grep -q 'no such file or folder' err
