# A Drummer for Practice

This program is a drummer for a guitarist who practices alone. You write down a groove and your
song's sections, and it builds the whole drum part. It thins or thickens the groove to suit each
section, and plays a fill before each change so that you hear the chorus coming. It gives every
stroke to a hand or a foot that has time to get there. You get a printed chart, and a WAV to play
along with.

## A first song
This is examples/first.song:

    tempo 100

    hat    x.x. x.x. x.x. x.x.
    snare  .... X... .... X...
    kick   x... .... x.x. ....

    section Verse,  4 bars, energy 2
    section Chorus, 2 bars, energy 5   # a comment

Build the program with Stet, and run it on that song, from the top of this project:

    stet build
    tmp/main examples/first.song -o first.wav

It saves the sound in first.wav, and prints this chart:

    100 bpm, 4 beats to the bar, straight
    x stroke, X accent, g ghost note, o open hat, ! dropped since no limb is free
    R right, L left: feet on the kick and the pedal, and hands on the rest

    Verse: 4 bars, energy 2
      Bars 1-3
               1e&a 2e&a 3e&a 4e&a   1e&a 2e&a 3e&a 4e&a
        hat    x.x. x.x. x.x. x.x.   R.R. R.R. R.R. R.R.
        snare  .... X... .... X...   .... L... .... L...
        kick   x... .... x.x. ....   R... .... R.R. ....
      Bar 4: fill into Chorus
               1e&a 2e&a 3e&a 4e&a   1e&a 2e&a 3e&a 4e&a
        hat    x.x. .... .... ....   R.R. .... .... ....
        snare  .... Xxx. X.xx Xx..   .... RLR. L.RL RL..
        floor  .... .... .... ..xx   .... .... .... ..RR
        kick   x... x... x... x...   R... R... R... R...

    Chorus: 2 bars, energy 5
      Bar 5
               1e&a 2e&a 3e&a 4e&a   1e&a 2e&a 3e&a 4e&a
        crash  X... .... .... ....   L... .... .... ....
        ride   ..x. x.x. x.x. x.x.   ..R. R.R. R.R. R.R.
        snare  .... X..g .... X..g   .... L..L .... L..L
        kick   x... x.x. x.x. x...   R... R.R. R.R. R...
        pedal  .... x... .... x...   .... L... .... L...
      Bar 6: ending
               1e&a 2e&a 3e&a 4e&a   1e&a 2e&a 3e&a 4e&a
        crash  .... .... .... X...   .... .... .... L...
        ride   x.x. x.x. .... ....   R.R. R.R. .... ....
        snare  .... X..g Xx.. ....   .... L..L RL.. ....
        floor  .... .... ..xx ....   .... .... ..RR ....
        kick   x... x.x. x... x...   R... R.R. R... R...
        pedal  .... x... .... x...   .... L... .... L...

    6 bars in 0:14. Dropped: 0 ornaments and 0 main beats.

The pattern is on the left and its sticking on the right. A section's bars that are played the same
way are drawn once. Without `-o`, the program only prints. There are longer songs in examples/.

The *main beats* are your written strokes other than ghost notes, and the click. All else is an
*ornament*, including fills. If the limbs have no time for everything, the ornaments go first, and
the chart has a `!` where a stroke was dropped. If a main beat has to go too, you get a warning
on standard error, but the song is still made and the exit code is 0. The exit code is 1 for a mistake
in the song, and 2 for a wrong option or a file that can't be read or saved.

## A song file
The groove has a row for each drum that it uses: `crash`, `ride`, `hat`, `tom1`, `tom2`, `snare`,
`floor`, `kick` and `pedal` (the hi-hat's). `x` is a stroke, `X` an accent, `f` a flam, `g` a ghost
note, `o` an open hat, and `.` or `-` a rest. Spaces separate the beats, so three groups make a waltz.
A beat has 1, 2 or 4 marks, or 3 for triplets. For a groove of several bars, put `|` between them.
A groove with triplets can't have a beat of 2 or 4 marks. That mistake's message also names the first
triplet, since it may be a beat that's missing a dot.

| Setting | Meaning | Default |
|-|-|-|
| `tempo 112` | beats a minute, from 20 to 400 | required |
| `swing 66`, `swing 58 sixteenths` | the first note's share of each pair of eighths or sixteenths, from 50 to 75 percent | 50, straight |
| `hand-limit 120` | the least milliseconds between one hand's strokes, plus 1 for each centimeter between the drums | 100 |
| `foot-limit 150` | the same for a foot | 130 |
| `seed 7` | change it for other fills | 1 |

| Energy | What's played |
|-|-|
| 0 | a click on the hi-hat. One bar of it is a count-in |
| 1 | only the strokes on the beats, and accents |
| 2 | the eighths too, but no ghost notes |
| 3 | the groove as you wrote it |
| 4 | adds eighths on one cymbal, ghost notes, a kick and an open hat |
| 5 | also moves to the ride if there's time, with a kick on every beat and a crash every four bars |

In a bar that has both hat and ride, the eighths go on the one with more marks, or on the ride if
it's a tie, and never on a step where the other has a mark. If the hat is busier than eighths in any
bar of a groove, even by a ghost note, that whole groove stays on the hat at energy 5.

A fill replaces the groove for its beats. At very fast tempos or with slow hands, no hand may have
time for it. The hands then rest there, and that short stop tells you that a change is coming.

## Flams

    hat   xx .x xx .x
    snare .  f  .  f

A flam goes on `snare`, `tom1`, `tom2` or `floor`. It's an accent with a grace note: a ghost note on
the same drum, which the other hand plays 30 milliseconds earlier. Thinning, thickening and fills
treat it as an `X`. The pattern shows one `f`, and the sticking shows the accent's hand.

A flam takes both hands. If the other one isn't free, the grace note is dropped and counted among the
ornaments, and the chart shows the `X` that you hear. examples/flams.song avoids the usual causes:

| The flam is | To hear its grace note |
|-|-|
| on the same step as a cymbal or another drum that takes a hand | leave that stroke out, as above |
| on a section's first beat, with the opening crash | give the section `no cue` |
| on the song's very first beat, with no time before it | add a count-in, and then `no cue` |

## Changes of groove, meter and tempo

    tempo 120
    hat xx xx xx xx
    snare . X . X

    groove short
    hat xx xx

    section Intro, 4 bars, energy 1, tempo 80, swing 60
    section Verse, 8 bars, energy 2
    section Turn, 1 bar, energy 2, groove short, no cue
    section Chorus, 8 bars, energy 5

`groove NAME` starts a groove, which owns the drum rows until the next such line, and has its own
beats, bars and triplets. A name is ASCII letters, digits and hyphens, and case matters. The file's
first groove, named or not, is the main one. Sections and settings may stand anywhere, and a setting
is always the whole song's.

After its energy, a section may have these, once each and in any order. They last for that section
alone. examples/changes.song also has a half-time bridge and a stop.

| Extra | Meaning |
|-|-|
| `groove short` | play this groove in place of the main one |
| `tempo 80`, `swing 60` | use these in place of the song's |
| `no cue` | no fill leads into this section, and it gets no opening crash or kick |

A count-in shares whichever of groove, tempo and swing it doesn't give with the next section. A
groove in triplets ignores a swing that its section didn't give. It's a mistake for a section to
swing triplets, or for the song to if they're its main groove.

The chart's first line gives the song's settings with the main groove. If it would read differently for any
section, every heading ends with its own:

    Turn: 1 bar, energy 2, groove short (120 bpm, 2 beats to the bar, straight)

## What you can count on
Some of these promises are proved for every song, some are checked as the program runs, and the rest
are only tested. `stet prove --thorough` checks the proofs, and `stet test --thorough --scripts` runs
the tests.

### What's proved
The proofs start from the song as it was read. They end at one list of notes, from which both the
chart and the WAV are made. They hold across any change of groove, meter, tempo or swing.

**A drummer could play it.** No limb plays two things at once. Nor does it play two strokes closer
together than its limit, plus a millisecond for each whole centimeter between the drums. Grace notes
count too.

**You won't lose your place.** Every section has exactly the bars that you asked for, fill or no fill.
Each bar has its section's beats, tempo and swing, and starts just when the one before ends.

**Swing never moves the first beat.** It falls where a metronome puts it, rounded down to the
microsecond, and that metronome is only reset where the tempo changes. Every note but a grace note is
inside its own bar, at the time that the tempo and swing give.

**The groove is yours,** from energy 1 up. These promises are about the part as it's composed, and any
of its notes may still be dropped.
- Every main beat is a stroke that you wrote in that section's groove. It stays on its drum, except
  that the hat may move to the ride. The hat or the ride may also move to the crash, in the first bar
  of a section that doesn't have `no cue`.
- Energy 3 and up keep all of your main beats. Energy 1 and 2 keep the accents, the flams and the
  strokes on a beat. This doesn't cover where a fill may be, which is the last three beats of a
  section's last bar, but never that bar's first beat. Before a section with `no cue`, it covers
  the whole bar.
- Each main beat has the mark that you wrote, with three exceptions. Energy 4 and 5 open the hat on
  the last "and" of every other bar, unless the pedal is there. An open hat that moves to the ride
  becomes an accent, and so does a cymbal that becomes a section's opening crash.
- The hat and the ride only share a step where you wrote both.
- At energy 5, a section's bars 5, 9, 13 and so on start with a note on the crash.
- Each flam that's kept has one grace note, unless that would come before the song starts, and there
  are no other grace notes. It's a ghost note on the same drum, 30 milliseconds earlier, and it's only
  played if another limb plays the accent.

**A note is only dropped when no limb is free for it.** In the sticking that was chosen, every limb
that could reach it is busy, and for a main beat they're all busy with other main beats. A grace note
is also dropped if its accent is. It isn't proved that no other sticking would keep the note, or which
of two ornaments gives way.

**No note goes missing on its way to the sound.** Each note that's composed is in the list once, on
its own drum, bar and step, with a limb or marked as dropped. The list has nothing else but grace
notes. The mixer is given each stroke that a limb plays, once and in order, and no dropped note.

### What's checked on every run
These aren't proved outright. The program checks them itself, and would stop with a panic if one
didn't hold. None has failed in the tests.
- A main beat is only dropped if it's also dropped when the song is played plainly, with every main
  beat on the drum that you wrote it for.
- A groove's bars fit its section's meter, and ghost notes are its only ornaments as it's written.

### What's only tested
Most of these are tried on generated songs, and the rest on examples.

**What you hear is what's printed.** Charts are read back and compared with the list note by note,
with an `f` just where a grace note is played. The saved WAV is compared with a slow mix of the
chart, at each stroke and about 200 times a second. That covers each stroke's drum, mark and time, its
ring across a change, grace notes, and bars that are drawn once for several. The chart doesn't show
volumes, so the test takes those from the list.

**If your main beats can all be played, they are.** A model tries every sticking, up to the fastest
tempo that's possible. If they can't, you only lose those that are also lost with nothing else to play.

**No ornament costs you a main beat.** A song loses the same ones without its flams and ghost notes.
Ghost notes on the hat and the ride are left out of this, since they have a say in which cymbal keeps
time. The model finds no room for a dropped main beat, even if a section gives up its crash or ride.

**You hear each change coming.** Fills have the right length, notes and swell. The crash and the kick
that open a section or end the song are played whenever the main beats leave time, and that crash
outranks a grace note. A section keeps its ride when it costs nothing. An easy section keeps its crash
and its ride however hard the rest is, though a main beat just across the bar line outranks both.
No fill, and no opening crash or kick, is added at a `no cue`.

**The sticking loses as little as it can.** It never drops a main beat for strokes that it outranks,
in the order that NOTES.md gives. For hand limits from 31 to 200, it keeps as many grace notes as it
can. This is compared with every sticking of short phrases. In very dense grooves or with very slow
hands the search is cut short, so it may drop more, or the wrong stroke.

**A flam changes little else.** A song is composed as if each `f` were an `X`, and has that sticking
too if no grace note is heard. On examples, a flam's accent has the hand that an `X` would.

**Each energy plays what its table says.** The tests cover the click, the rest of what thinning keeps,
the added eighths and other ornaments, and when a groove stays on the hat. A ghost note on the hat is
still one on the ride, and no crash but energy 5's is added inside a section. On examples, each energy
from 1 to 5 is louder than the one below, and the click is as loud as energy 4. The order of the
volume settings is proved, but not that the strokes get them.

Reading the song file is only tested too, including its six-hour limit, and which groove, tempo and
swing a section or a count-in gets. So are the chart's headings and total time, and the pitch,
brightness and ring of each drum. The tests also check that the right foot plays the kick, the left
foot the pedal, and the hands the rest.

## Finding your way in the code
src/main.stet reads a song (song.stet), plans it (rehearsal.stet), and then draws and mixes it
(chart.stet and wav.stet). The top of rehearsal.stet lists the passes of that planning. Each module's
tests are beside it, and src/songs/ has whole charts by subject. NOTES.md has the rules that must
always hold, and the smaller ones that this page leaves out.
