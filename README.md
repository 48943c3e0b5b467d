# A Drummer for Practice

Builds a whole song's drum part from one groove and a list of sections. It thins or thickens the
groove to suit each section, plays a fill before each change so that you hear the chorus coming,
and gives every stroke to a hand or a foot that has time to get there. It prints the pattern with
its sticking, and synthesizes the kit into a WAV.

    stet build
    tmp/main examples/rock.song -o rock.wav

Without `-o` it only prints. It exits with 1 for a mistake in the song, and with 2 for a wrong
option or a file that can't be read or saved.

## A song file

    tempo 112

    hat    x.x. x.x. x.x. x.x.
    snare  .... X..g .... X...
    kick   x... .... x.x. .x..

    section Count-in, 1 bar,  energy 0
    section Verse,    8 bars, energy 2
    section Chorus,   8 bars, energy 5   # a comment

The groove has a row for each drum that it uses: `crash`, `ride`, `hat`, `tom1`, `tom2`, `snare`,
`floor`, `kick` and `pedal` (the hi-hat's). `x` is a stroke, `X` an accent, `g` a ghost note, `o` an
open hat, and `.` or `-` a rest. Spaces separate the beats, so three groups make a waltz. A beat has
1, 2 or 4 marks, or 3 for triplets. For a groove of several bars, put `|` between them.

| Setting | Meaning | Default |
|-|-|-|
| `tempo 112` | beats a minute, from 20 to 400 | required |
| `swing 66`, `swing 58 sixteenths` | the first note's share of each pair of eighths or sixteenths, from 50 to 75 percent | 50, straight |
| `hand-limit 120` | the least milliseconds between one hand's strokes, plus 1 for each centimeter between the drums | 100 |
| `foot-limit 150` | the same for a foot | 130 |
| `seed 7` | change it for other fills | 1 |

| Energy | What's played |
|-|-|
| 0 | a click on the hi-hat. One bar of it is a count-in |
| 1 | only the strokes on the beats, and accents |
| 2 | the eighths too, but no ghost notes |
| 3 | the groove as you wrote it |
| 4 | adds eighths on the cymbal, ghost notes, a kick and an open hat |
| 5 | also moves to the ride, with a kick on every beat and a crash every four bars |

## The chart
The pattern is on the left and its sticking on the right. `!` marks a note that was dropped since no
limb was free. This is the way into the chorus above:

      Bar 9: fill into Chorus
               1e&a 2e&a 3e&a 4e&a   1e&a 2e&a 3e&a 4e&a
        hat    x.x. .... .... ....   R.R. .... .... ....
        snare  .... Xxx. X.xx Xx..   .... RLR. L.RL RL..
        floor  .... .... .... ..xx   .... .... .... ..RL
        kick   x... x... x... x...   R... R... R... R...

## What's proved
These hold for the list of strokes that both the chart and the WAV are made from.
- No limb plays two things at once, or two strokes closer together than its limit plus the travel
  time. A change of drum always takes some time; how much is only tested.
- A note is only dropped if every limb that could reach it is busy, and a main beat only if they're
  all busy with other main beats. This is about the composed part: thinning and fills replace
  strokes of the groove before that.
- Every section has exactly the bars that were asked for, and every stroke falls inside its own bar.
- Whatever the swing, a stroke on a bar's first beat is where a metronome puts it, to the
  microsecond.

## What's only tested
- Reading the song file, what each energy and each fill plays, and which notes count as main beats.
- That each composed note reaches the list of strokes, in the right bar and swung by the right amount.
- That the sticking loses as little as possible, against trying every sticking of short phrases. In
  very dense grooves the search is cut short, so it may drop more than the best sticking would.
- That the chart shows those strokes: generated songs are printed, read back, and checked for the
  limbs' limits and the bar counts.
- The sound, and that the WAV has a stroke just where the chart has one.
