import ../helpers { viewing_of }

test "each inked note is found at its seat, today or in the past, and the penciled one isn't" {
  var viewing = viewing_of("77-4900-20c0")
  if each(true, false) { viewing.look_back(3) }
  for day, note in viewing.today.year.score.notes {
    found = target_at(viewing, stave.seat_of(day, note.who).point)
    expect found == if day < 20 { some(Target.note(note)) } else { none }
  }
}

test "at the feast each note is found on the stave, and then only as its flag" {
  var viewing = viewing_of("77-6720-20c0")
  notes = copy viewing.today.year.score.notes
  for day, note in notes {
    expect target_at(viewing, stave.seat_of(day, note.who).point) == :note(note)
  }

  viewing.advance(each(5.0, 5.7, 60.0), :amble)
  for day, note in notes {
    along = (F64(day % 7) + 0.9) / 7.8
    flag = (140.0 + 330.0 * (F64(day / 7) + along), 580.0 + 40.0 * (along * 3.1416).sin())
    expect target_at(viewing, flag) == :note(note)
    expect target_at(viewing, stave.seat_of(day, note.who).point) is none
  }
}

test "a note is found even where a brother is within reach" {
  viewing = viewing_of("4-4915")
  expect brother_at(viewing.shown(), (1148, 854)) == :cuthbert
  expect target_at(viewing, (1148, 854)) == :note(viewing.today.year.carol()[14])
  expect target_at(viewing, (1148, 820)) == :brother(:cuthbert)
}
