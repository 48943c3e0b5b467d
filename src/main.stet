// The command, and the only module that touches files.
import cli
import io
import system
import ./chart
import ./groove { Mistake }
import ./rehearsal { Part }
import ./song
import ./wav

// Builds a song's drum part from its grooves and a list of sections, and prints it with its
// sticking.
data Options {
  song: cli.File,
  wav: cli.File?,  // also save the sound, as a WAV
}

Options is cli.Cli { song as "SONG", wav as "-o --wav FILE" }

const song_is_wrong = 1
const file_failed = 2

fn complain(exit_code: u8, message: Str) -> u8 {
  io.report(exit_code, "drummer: {system.unquoted_line(message)}")
}

fn run(options: Options) {
  // The sound and the chart are both made from the one part that was rehearsed.
  claim rehearsal.rehearse.calls.size <= 1
  claim before wav.write(heard, _, _) {
    last rehearsal.rehearse returned part and identical(part.played, heard)
  }

  claim before chart.draw(_, _, printed) {
    last rehearsal.rehearse returned part and identical(part.played, printed)
  }

  if options.wav is some(out) and io.is_same_file(options.song.path(), out.path()) {
    fail cli.invalid("drummer", "the WAV would overwrite the song")
  }

  tune = song.read(io.read_text(options.song.path()))
  Part { passages, played } = rehearsal.rehearse(tune)

  // The sound comes first, so that it's saved even if nobody reads the chart to its end.
  if options.wav is some(out) {
    length = tune.timeline.length()
    io.save_with(out.path(), add => wav.write(played, length, add))
  }

  io.with_stdout(add => add(chart.draw(tune, passages, played)))

  lost = chart.count_dropped(played, :main)
  if lost > 0 {
    io.print_error(
      "drummer: dropped {lost.with_noun("main beat", "main beats")} that no limb is free for (marked !)"
    )
  }
}

fn main() -> u8 {
  options = cli.read<Options>("drummer") catch e { return cli.report(e) }
  run(options) catch e {
    return match e {
      Mistake(mistake) => {
        place = if mistake.line is some(line) { ":{line}" } else { "" }
        complain(song_is_wrong, "{options.song.text()}{place}: {mistake.message}")
      }
      cli.Error(misuse) => cli.report(misuse)
      io.Error(failure) => complain(file_failed, "{failure}")
    }
  }

  0
}
