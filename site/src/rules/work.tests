const winter_begins = 21 * 240

test "a hiccup leaves a gap in that day's row, from where the sower stood" {
  // This is 20 ticks into the second day's work.
  missed = List.filled_by(420, labor => labor).filter(labor => is_missed(labor, [240 + 82]))
  expect missed.first() == 80 and missed.last() == 91
  expect furrow_place(80) == post_of(:anselm, 240 + 82, [])
}

test "a gap at the end of a row doesn't run on into the next" {
  expect is_missed(59, [118]) and not is_missed(60, [118])
}

test "the snow path kinks where the shoveler hiccuped, and then comes back to its line" {
  slipped: List<Tick> = [winter_begins + 82]
  expect snow_path_place(20, slipped) == snow_path_place(20, [])
  expect snow_path_place(26, slipped).y == snow_path_place(26, []).y - 54
  expect snow_path_place(56, slipped) == snow_path_place(56, [])
}

test "only his own hiccups, at work and in that season, spoil a brother's work" {
  heard = [
    Hiccup { tick: 10, who: :anselm, loudness: 50 },
    Hiccup { tick: 80, who: :anselm, loudness: 50 },
    Hiccup { tick: 86, who: :bruno, loudness: 50 },
    Hiccup { tick: winter_begins + 80, who: :anselm, loudness: 50 },
  ]
  expect slips(heard, :anselm, :spring) == [80]
}
