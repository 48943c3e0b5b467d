# Notes

## Rules that must always hold
1. No hand or foot plays two things at once.
2. No hand or foot moves faster than its limit, counting the time to travel between drums.
3. No ornament, written or added, costs me a main beat, on any cymbal that its groove may use. A ghost
   note on the hat or the ride has its say in which those are, even if a stroke is then out of reach.
4. Every section has just the bars that I asked for, fill or no fill.
5. However much I swing it, the first beat of each bar stays where a metronome puts it, rounded down
   to the microsecond. That metronome is only reset on the bar lines where the tempo changes.
6. What I hear is what's printed.
7. The drummer never adds a hat on top of my ride, or a ride on top of my hat.
8. Each of my main beats that's played has the mark that I wrote, apart from the open hat that
   energy 4 and 5 add, an open hat that becomes an accent on the ride, and a cymbal that becomes a
   section's opening crash.
9. Each section plays its own groove, and starts just when the one before ends. Rules 1 to 3 hold
   across any change of groove, meter, tempo or swing.
10. A flam's accent sounds just when an `X` there would.
11. An easy section keeps its opening crash and its ride, however hard the song is elsewhere. Only
    a main beat just across the bar line outranks them.

## Other rules
These are the ones that neither SPEC.md nor README.md gives.

### The song file
- A song needs a tempo, even if every section gives its own. It lasts at most six hours, with or
  without `-o`, since a WAV can't hold much more. A limb's limit is from 1 to 1,000 milliseconds.
- A bar has at least two beats. A short row repeats under the longest one, and has to fit it a whole
  number of times. A groove can't have an open hat and the pedal on the same step.
- A section may name a groove that's further down the file. The unnamed groove can't be named.
- A swing of 50 is never a mistake, even for triplets.
- Any single bar of energy 0 is a count-in and has no fill, in mid-song too. It shares with the next
  section even if that's another count-in, or is in triplets and ignores its swing. It never shares
  `no cue`, and its heading only has a groove that it names itself.

### Energy
- Each section starts its groove from its first bar. More energy is louder, so a fill swells into a
  lift and fades into a drop. Only the click itself is loud at energy 0.
- Thinning always removes ghost notes, but never the last of a drum's other strokes in a bar: if none
  is on a beat or accented, it keeps the eighths, or failing that all of them.
- Each bar of the groove decides for itself which cymbal gets the added eighths, before any fill or
  crash, and its ghost notes count.
- The hat that energy 4 and 5 open is in a section's even bars. It may be a ghost note, which then
  becomes an accent on the ride.
- At energy 5 the hat stays, with no added pedal, in a bar that has any mark on the ride, even a ghost
  note. It stays in a whole section if the reach to the ride would cost a main beat. It stays in a
  whole groove if it has a mark on an "e", an "a" or the middle of a triplet, even if a fill covers
  that mark or the section ends before its bar.
- Energy 5's crash every four bars takes no stroke's place. So it's dropped if the snare and a cymbal
  take both hands on that beat, and a ghost note that's written there on the crash stays a ghost note.

### Fills and crashes
- A fill takes 3 beats if the energy rises by two or more, 1 if it falls, and otherwise 2, as far
  as the bar has room. Rule 3 doesn't cover the strokes that it replaces. It's slower when the hands
  haven't time, and in threes for triplets or eighths swung 60 or more.
- The same change of energy into a section of the same name has the same fill, so it works as a cue,
  wherever the bars that hold the fill have the same groove, tempo and swing.
- Every section but the first opens with a crash and a kick, unless its energy is 0 or it has
  `no cue`. They replace a ghost note on their own drum. The crash takes the place of the hat or the
  ride, and if the bar opens on both, of the ride, unless only the hat is a main beat. If that would
  cost a main beat, the cymbal stays and the crash needs a spare hand.
- The song ends with a crash and a kick on its last beat, after a beat of fill if the bar has three
  beats or more, unless its last energy is 0. It does so even after a stop.

### What gives way
- When main beats compete, the drums and the crash outrank the hat and the ride. Within each of
  those, strokes on the beat or with an accent outrank the others. One stroke is kept at the cost of
  any number that it outranks. That goes by the drum and the mark that were written.
- A main beat on the hat or the ride still counts as played when it moves to the ride or the crash,
  but the move is an ornament, and goes first. A section that can have its crash or its ride, but not
  both, keeps the ride, unless the crash saves a main beat. If two sections' crashes or rides are out
  of each other's reach, the earlier section gives way.
- The crash and the kick that open a section or end the song are the last ornaments to be dropped, so
  a fill gives up its last note for them. Grace notes outrank the other ornaments, but a section
  doesn't give up its ride for one.

### Flams
- The drummer adds no flam, and a fill may replace one, grace note and all. A grace note has the volume
  of its flam's section, even if it sounds in the section before. The accent changes hands if that's
  what it takes to play the grace note, but not to make that more comfortable. A dropped grace note
  gives no warning, and if the accent is dropped too, both are counted.

### The drummer and the sound
- The drummer is right-handed, and has one kick pedal.
- At a change of tempo the metronome restarts from the rounded-down bar line. The total time is
  rounded down too, even if 16 seconds then prints as 0:15.
- The WAV is 44.1 kHz, 16-bit stereo, and rings on for three seconds after the last bar. It replaces a
  file of that name, but never the song file.
