import ./helpers { note_at }

fn all_proposed_for(limb: Limb?, notes: List<Note>) -> List<Limb?> {
  perform(Limits {}, notes, List.filled(notes.size, limb)).limbs
}

test "a proposal that can be played is followed" {
  notes: List<Note> = [note_at(0, :snare), note_at(100_000, :snare)]
  expect all_proposed_for(:left_hand, notes) == [:left_hand, :left_hand]
}

test "the other hand steps in when there's no time to travel" {
  expect all_proposed_for(:left_hand, [note_at(0, :snare), note_at(141_000, :floor)])
    == [:left_hand, :right_hand]
  expect all_proposed_for(:left_hand, [note_at(0, :snare), note_at(142_000, :floor)])
    == [:left_hand, :left_hand]
}

test "two hands can't play three drums, and a foot doesn't help out" {
  notes: List<Note> = [note_at(0, :snare), note_at(0, :hat), note_at(0, :floor)]
  expect all_proposed_for(:left_foot, notes) == [:right_hand, :left_hand, none]
}

test "an ornament gives way to a main beat that comes after it" {
  notes: List<Note> = [note_at(0, :kick, :ornament), note_at(129_000, :kick)]
  expect all_proposed_for(each(none, :right_foot), notes) == [none, :right_foot]
}

test "a grace note is only played by the other hand, and only with its accent" {
  accent = note_at(500_000, :snare, touch: :flam)
  grace = grace_of(accent) else panic("it's a flam")
  quick = Limits { hand: 1 }
  expect perform(quick, [grace, accent], [:right_hand, :right_hand]).limbs
    == [:left_hand, :right_hand]

  // The right hand would have time for the grace note, but neither has for the accent.
  notes: List<Note> = [grace, accent, note_at(520_000, :hat), note_at(520_000, :floor)]
  expect perform(quick, notes, [:right_hand, none, :left_hand, :right_hand]).limbs
    == [none, none, :left_hand, :right_hand]
}
