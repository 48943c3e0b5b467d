// What the tests of several modules share.
import ./arrangement { Freedom, Passage }
import ./chart
import ./kit { Drum }
import ./performance { Performance }
import ./rehearsal { Part }
import ./song { Song }

pub fn compose_freely(tune: Song) -> List<Passage> {
  arrangement.compose(tune, List.filled(tune.sections.size, Freedom.full))
}

// A song's chart, and the performance that it shows.
pub data Printout { chart: Text, played: Performance }

pub fn print_song(text: Str) -> Printout {
  tune = song.read(text)
  Part { passages, played } = rehearsal.rehearse(tune)
  Printout { chart: chart.draw(tune, passages, played), played }
}

pub fn chart_of(text: Str) -> Text { print_song(text).chart }

// Returns the bar, step and drum of each grace note that a hand plays.
pub fn places_of_graces(played: Performance) -> Set<(Int, Int, Drum)> {
  var places = Set<(Int, Int, Drum)>()
  for at, note in played.notes {
    if note.is_grace and played.limbs[at] is not none {
      places.add((note.bar, note.step, note.drum))
    }
  }

  places
}
