# Notes

## Rules that must always hold
1. No hand or foot plays two things at once.
2. No hand or foot moves faster than its limit, counting the time to travel between drums.
3. No ornament, written or added, costs me a main beat, on any cymbal that its groove may use. A ghost
   note on the hat or the ride has its say in which those are, even if a stroke is then out of reach.
4. Every section has just the bars that I asked for, fill or no fill.
5. However much I swing it, the first beat of each bar stays where a metronome puts it, rounded down
   to the microsecond. That metronome is only reset on the bar lines where the tempo changes.
6. What I hear is what's printed.
7. The drummer never adds a hat on top of my ride, or a ride on top of my hat.
8. Each of my main beats that's played has the mark that I wrote, apart from the open hat that
   energy 4 and 5 add, an open hat that becomes an accent on the ride, and a cymbal that becomes a
   section's opening crash.
9. Each section plays its own groove, and starts just when the one before ends. Rules 1 to 3 hold
   across any change of groove, meter, tempo or swing.
10. A flam's accent sounds just when an `X` there would.
11. A song with no flam prints and sounds exactly as it did before there were flams, except as rules
    3 and 12, a groove with a busy hat and the message about triplets call for.
12. An easy section keeps its opening crash and its ride, however hard the song is elsewhere. Only
    a main beat just across the bar line outranks them.

## Other rules
- Main beats are the written strokes other than ghost notes, and the click. Ghost notes and all else
  that the drummer adds are ornaments. A main beat on the hat or the ride still counts as played when
  the drummer moves it to the ride or the crash, but the move is an ornament, and goes first.
- If the main beats can't all be played, some are left out with a warning on standard error, and the
  song is still made, with exit code 0.
- A song lasts at most six hours, with or without `-o`, since a WAV can't hold much more.
- At a change of tempo the metronome restarts from the rounded-down bar line. The total time is
  rounded down too, even if 16 seconds then prints as 0:15.
- A bar has at least two beats. A limb's limit is from 1 to 1,000 milliseconds.
- A groove in triplets can't have beats of 2 or 4 marks. It ignores a swing that its section didn't
  give. A swing above 50 is a mistake if its section gives it, or if it's the song's and this is the
  main groove.
- The song needs a tempo, even if every section gives its own.
- A section may name a groove that's further down the file. The unnamed groove can't be named.
- A short row repeats under the longest one, and has to fit it a whole number of times.
- A groove can't have an open hat and the pedal on the same step.
- Each section starts its groove from its first bar, and more energy is also louder, so a fill swells
  into a lift and fades into a drop. Only the click itself is loud at energy 0.
- Thinning always removes ghost notes, but never the last of a drum's other strokes in a bar: if none
  is on a beat or accented, it keeps the eighths, or failing that all of them. A stroke that it keeps
  has the mark that was written.
- At energy 4 and 5, in a bar of the groove that has both hat and ride, only the one with more written
  strokes is filled out to eighths. Ghost notes count, and on a tie it's the ride. Each bar decides
  for itself, before any fill or crash. No eighth is added where the other cymbal has a written mark.
- At energy 4 and 5, a hat on the last "and" of a section's even bars is opened, unless the pedal is
  on that step. That hat may be a ghost note, which then becomes an accent on the ride.
- At energy 5, if the hat is busier than eighths in any bar of a groove, every bar of that groove stays
  on the hat, with no added pedal. That's any mark, even a ghost note, on an "e", an "a" or the middle
  of a triplet, even if a fill covers it or the section ends before its bar.
- In any other groove, the hat stays in a bar that has a ride already. It stays in a whole section if
  the reach to the ride would cost a main beat.
- A hat that moves to the ride keeps its mark, except that an open hat becomes an accent.
- Energy 5 has a crash every four bars, in a section's bars 5, 9, 13 and so on, however long it is.
  It takes no stroke's place. So it's dropped if the snare and a cymbal take both hands on that beat,
  and a ghost note that's written there on the crash stays a ghost note.
- A fill replaces the groove for its beats, so rule 3 doesn't cover those strokes. If no hand has time
  for the fill, the hands rest there, since a short stop also says that a change is coming.
- A fill takes 3 beats if the energy rises by two or more, 1 if it falls, and otherwise 2. It never
  takes a bar's first beat.
- Any single bar of energy 0 is a count-in and has no fill, in mid-song too.
- A count-in shares with the next section whichever of groove, tempo and swing it doesn't give, even
  if that's another count-in, or is in triplets and ignores its swing. It never shares `no cue`, and
  its heading only has a groove that it names itself.
- Fills are slower when the hands haven't time, and in threes for triplets or eighths swung 60 or more.
- The same change of energy into a section of the same name has the same fill, so it works as a cue,
  wherever the bars that hold the fill have the same groove, tempo and swing.
- Every section but the first opens with a crash and a kick, unless its energy is 0 or it has
  `no cue`. The crash takes the place of the hat or the ride. If that would cost a main beat, the
  cymbal stays and the crash needs a spare hand. A section that can have its crash or its ride, but
  not both, keeps the ride, unless the crash saves a main beat.
- The crash and the kick that open a section or end the song are the last ornaments to be dropped, so
  a fill gives up its last note for them. They replace a ghost note on their own drum. If a bar opens
  on both cymbals, the crash replaces the ride, unless only the hat is a main beat.
- If two sections' crashes or rides are out of each other's reach, the earlier section gives way.
- The song ends with a crash on its last beat, after a beat of fill if the bar has three beats or
  more, unless its last energy is 0. It does so even after a stop. The WAV then rings on for three
  seconds.
- A flam is an accent, which is a main beat, and a grace note, which is an ornament. That's a ghost note
  on the same drum, by the other hand, 30 milliseconds earlier. It has the volume of the flam's
  section, even if it sounds in the section before.
- Thinning, thickening and fills treat a flam as an `X`, and the drummer adds none. So a fill may
  replace a flam, grace note and all. If its accent is dropped, so is its grace note, and both are
  counted.
- A flam's accent changes hands if that's what it takes to play the grace note, but not to make that
  more comfortable. A section doesn't give up its ride for a grace note.
- A flam whose grace note is dropped prints as `X`, and counts as a dropped ornament, with no warning.
  That includes one on the song's first beat.
- A grace note outranks every ornament but an opening or final crash.
- If no grace note can be played, the song has the same pattern and sticking as with `X` for `f`.
- The drummer is right-handed, and has one kick pedal.
- When main beats compete, the drums and the crash outrank the hat and the ride. Within each of
  those, strokes on the beat or with an accent outrank the others. One stroke is kept at the cost of
  any number that it outranks. That goes by the drum and the mark that were written.
- The WAV is 44.1 kHz, 16-bit stereo. It replaces a file of that name, but never the song file.
