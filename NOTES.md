# Notes

## Open questions
- The spec doesn't say what a main beat is. Here it's any stroke of the groove but a ghost note,
  and the crash and kick that open a section or end the song. The rest are ornaments.
- The spec doesn't say what happens when the main beats alone can't be played. Here some are left
  out with a warning, and the song is still made.

## Rules that must always hold
1. No hand or foot plays two things at once.
2. No hand or foot moves faster than its limit, counting the time to travel between drums.
3. I never lose a main beat to make room for an ornament.
4. Every section has just the bars that I asked for, fill or no fill.
5. However much I swing it, the first beat of each bar stays where a metronome puts it.
6. What I hear is what's printed.
