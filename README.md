# A Drummer for Practice

Builds a whole song's drum part from its grooves and a list of sections. It thins or thickens a
groove to suit each section, plays a fill before each change so that you hear the chorus coming,
and gives every stroke to a hand or a foot that has time to get there. It prints the pattern with
its sticking, and synthesizes the kit into a WAV.

    stet build
    tmp/main examples/rock.song -o rock.wav

Without `-o` it only prints. It exits with 1 for a mistake in the song, and with 2 for a wrong
option or a file that can't be read or saved.

## A song file

    tempo 112

    hat    x.x. x.x. x.x. x.x.
    snare  .... X..g .... X...
    kick   x... .... x.x. .x..

    section Count-in, 1 bar,  energy 0
    section Verse,    8 bars, energy 2
    section Chorus,   8 bars, energy 5   # a comment

The groove has a row for each drum that it uses: `crash`, `ride`, `hat`, `tom1`, `tom2`, `snare`,
`floor`, `kick` and `pedal` (the hi-hat's). `x` is a stroke, `X` an accent, `f` a flam, `g` a ghost
note, `o` an open hat, and `.` or `-` a rest. Spaces separate the beats, so three groups make a waltz.
A beat has 1, 2 or 4 marks, or 3 for triplets. For a groove of several bars, put `|` between them.
A groove with triplets can't have a beat of 2 or 4 marks. That mistake's message also names the first
triplet, since it may be a beat that's missing a dot.

| Setting | Meaning | Default |
|-|-|-|
| `tempo 112` | beats a minute, from 20 to 400 | required |
| `swing 66`, `swing 58 sixteenths` | the first note's share of each pair of eighths or sixteenths, from 50 to 75 percent | 50, straight |
| `hand-limit 120` | the least milliseconds between one hand's strokes, plus 1 for each centimeter between the drums | 100 |
| `foot-limit 150` | the same for a foot | 130 |
| `seed 7` | change it for other fills | 1 |

| Energy | What's played |
|-|-|
| 0 | a click on the hi-hat. One bar of it is a count-in |
| 1 | only the strokes on the beats, and accents |
| 2 | the eighths too, but no ghost notes |
| 3 | the groove as you wrote it |
| 4 | adds eighths on one cymbal, ghost notes, a kick and an open hat |
| 5 | also moves to the ride if there's time, with a kick on every beat and a crash every four bars |

In a bar that has both hat and ride, the eighths go on the one with more marks, or on the ride if
it's a tie, and never on a step where the other has a mark. If the hat is busier than eighths in any
bar of a groove, even by a ghost note, that whole groove stays on the hat at energy 5.

A fill replaces the groove for its beats. At very fast tempos or with slow hands, no hand may have
time for it. The hands then rest there, and that short stop tells you that a change is coming.

## Flams

    hat   xx .x xx .x
    snare .  f  .  f

A flam goes on `snare`, `tom1`, `tom2` or `floor`. It's an accent with a grace note: a ghost note on
the same drum, which the other hand plays 30 milliseconds earlier. Thinning, thickening and fills
treat it as an `X`. The pattern shows one `f`, and the sticking shows the accent's hand.

A flam takes both hands. If the other one isn't free, the grace note is dropped and counted among the
ornaments, and the chart shows the `X` that you hear. examples/flams.song avoids the usual causes:

| The flam is | To hear its grace note |
|-|-|
| on the same step as a cymbal or another drum that takes a hand | leave that stroke out, as above |
| on a section's first beat, with the opening crash | give the section `no cue` |
| on the song's very first beat, with no time before it | add a count-in, and then `no cue` |

## Changes of groove, meter and tempo

    tempo 120
    hat xx xx xx xx
    snare . X . X

    groove short
    hat xx xx

    section Intro, 4 bars, energy 1, tempo 80, swing 60
    section Verse, 8 bars, energy 2
    section Turn, 1 bar, energy 2, groove short, no cue
    section Chorus, 8 bars, energy 5

`groove NAME` starts a groove, which owns the drum rows until the next such line, and has its own
beats, bars and triplets. A name is ASCII letters, digits and hyphens, and case matters. The file's
first groove, named or not, is the main one. Sections and settings may stand anywhere, and a setting
is always the whole song's.

After its energy, a section may have these, once each and in any order. They last for that section
alone. examples/changes.song also has a half-time bridge and a stop.

| Extra | Meaning |
|-|-|
| `groove short` | play this groove in place of the main one |
| `tempo 80`, `swing 60` | use these in place of the song's |
| `no cue` | no fill leads into this section, and it gets no opening crash or kick |

A count-in shares whichever of groove, tempo and swing it doesn't give with the next section. A
groove in triplets ignores a swing that its section didn't give. It's a mistake for a section to
swing triplets, or for the song to if they're its main groove.

## The chart
The pattern is on the left and its sticking on the right. `!` marks a note that was dropped since no
limb was free. This is the way into the chorus above:

      Bar 9: fill into Chorus
               1e&a 2e&a 3e&a 4e&a   1e&a 2e&a 3e&a 4e&a
        hat    x.x. .... .... ....   R.R. .... .... ....
        snare  .... Xxx. X.xx Xx..   .... RLR. L.RL RL..
        floor  .... .... .... ..xx   .... .... .... ..RL
        kick   x... x... x... x...   R... R... R... R...

The first line gives the song's settings with the main groove. If it would read differently for any
section, every heading ends with its own:

    Turn: 1 bar, energy 2, groove short (120 bpm, 2 beats to the bar, straight)

## What's proved
The proofs start from the song as it was read. They end at one list of notes, from which both the
chart and the WAV are made. They hold across any change of groove, meter, tempo or swing.

The *main beats* are your written strokes other than ghost notes, and the click. All else is an
*ornament*, including fills and grace notes.

**Limbs and time**
- No limb plays two things at once, or two strokes closer together than its limit plus a millisecond
  for each whole centimeter between the drums. That includes grace notes.
- Every section has exactly the bars that you asked for.
- Each bar has its own section's beats, tempo and swing, and starts just when the one before ends.
- Each note but a grace note is at the time that the tempo and swing give, inside its own bar. A bar's
  first beat is where a metronome puts it, rounded down to the microsecond. That metronome is only
  reset where the tempo changes.

**Your groove, from energy 1 up**
- The only main beats are strokes that you wrote in that section's groove. Each is on its own drum,
  except that the hat may move to the ride, and either may move to the crash in the first bar of a
  section that doesn't have `no cue`.
- Energy 3 and up keep all of your main beats. Energy 1 and 2 keep the accents, the flams and those on
  a beat. This leaves out where a fill may be: the last three beats of a section's last bar, though
  never that bar's first beat. Before a section with `no cue`, it leaves out nothing.
- Each main beat has the mark that you wrote, with three exceptions. Energy 4 and 5 open the hat on the
  last "and" of every other bar, unless the pedal is there. An open hat that moves to the ride becomes
  an accent. So does a cymbal that becomes a section's opening crash.
- The hat and the ride only share a step where you wrote both.
- At energy 5, a section's bars 5, 9, 13 and so on are given a note on the crash on their first beat.
- Each of your flams that's kept is given one grace note, unless that would come before the song
  starts, and there are no others. It's a ghost note on the same drum, 30 milliseconds earlier. It's
  only played if another limb plays its accent.

**Dropped notes**

Any of those notes may still be dropped, so being kept or given doesn't prove that it's heard.
- Each note that's composed is in the list once, on its own drum, bar and step, with a limb or marked
  as dropped. Nothing else is in it but grace notes.
- A note is only dropped if, in the sticking that was chosen, every limb that could reach it is busy.
  For a main beat, they must all be busy with other main beats. A grace note is also dropped if its
  accent is. It isn't proved that no other sticking would keep the note, or which of two ornaments
  gives way.
- A main beat is only dropped if it's also dropped when the song is played plainly, with every main
  beat on the drum that it was written for. This is checked on every song that drops one, and the
  program would stop with a panic if it didn't hold. That ornaments have no say in which main beats
  are dropped, on those drums or on another cymbal, is only tested.
- The mixer is given each stroke that a limb plays, once and in order, and no dropped note.

## What's only tested
- Reading the song file, including the six-hour limit, and which groove, tempo and swing a section or
  a count-in gets. That a groove's bars fit its section's meter, and that its only ornaments are ghost
  notes, is also checked on every run.
- That no fill's notes, and no opening crash or kick, are added at a `no cue`, on generated songs.
- The chart's headings and its total time, on examples.
- That only the right foot plays the kick, the left the pedal, and the hands the rest.
- Which cymbal is filled out to eighths, and on which steps, against a model on generated songs.
- That a ghost note on the hat is still one on the ride, and that no crash but energy 5's is added
  inside a section, on generated grooves.
- That each energy from 1 to 5 is played louder than the one below, on examples. Only the order of the
  volume settings is proved, and not that the strokes get them. The click is as loud as energy 4.
- The click of energy 0, the rest of what thinning keeps, the other ornaments that each energy adds,
  and each fill's length, notes and swell.
- That a groove with a busy hat stays on it, with a stroke or a ghost note on each step of three bars.
- That the crash and the kick that open a section or end the song are played whenever the main beats
  leave time for them, that a section keeps its ride when it costs nothing, and that an easy section
  keeps both however hard the rest is, on generated songs. A main beat just across the bar line can
  still cost it either. That an opening crash outranks a grace note, on examples.
- That no ornament costs a main beat, on any cymbal. Generated songs lose the same main beats without
  their flams, and their ghost notes other than the hat's and the ride's. A model that tries every
  sticking finds no room for one that's dropped, even if a section gives up its crash or its ride.
- That if two hands and two feet can play all the main beats, the chart does. Generated songs are
  compared with a model that tries every sticking, up to the fastest tempo that's possible. Where
  they can't, the chart loses only main beats that are also lost with nothing else to play.
- That the sticking loses as little as possible, and never a main beat for strokes that it outranks
  (NOTES.md has the order), against trying every sticking of short phrases. In very dense grooves or
  with very slow hands the search is cut short, so it may drop more, or the wrong stroke.
- That a song is composed as if each `f` were an `X`, and has that sticking too if no grace note is
  heard, on generated songs. That the sticking keeps as many grace notes as it can, against trying
  every sticking of short phrases, for hand limits from 31 to 200. That a flam's accent has the hand
  that an `X` would, on examples.
- That the chart shows the list, with an `f` just where a grace note is played: generated songs are
  printed, read back, and compared note by note.
- That what you hear is what's printed. On generated songs, the saved WAV is compared with a slow mix
  of the printed chart, at each stroke and about 200 times a second. That covers each stroke's drum,
  mark and time, its ring across a change, grace notes, and bars that are drawn once for several. The
  chart doesn't show a stroke's volume, so that's taken from the list.
- That each drum sounds like itself, by its pitch, its brightness and how long it rings.
