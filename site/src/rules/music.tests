import ../helpers { year_of }

test "at any frame rate, each hiccup and each note sounds once, and the goose's are honks" {
  set_time_limit(120s)
  year = year_of("1-6720-20c0-900m70")
  frame = each(0.25, 1.0, 23.7)
  var tones = List<Tone>(), now = 0.0
  while now < 7400.0 {
    tones += tones_between(year, now, now + frame).filter(tone => tone.timbre != :hum)
    now += frame
  }

  // The amen's two chords of four, and the last hiccup, come after these.
  expected = year.score.heard + year.carol() + year.carol()
  expect year.carol()[0].who == :goose and tones.size == expected.size + 9
  expect tones[..expected.size].map(tone => (tone.pitch, tone.timbre == :honk))
    == expected.map(hiccup => (hiccup.who.voice, hiccup.who == :goose))
}

test "of any two hiccups, the louder sounds louder" {
  year = year_of("1-1000-20c0")
  tones = tones_between(year, 0.0, 1000.0)
  for i, one in year.score.heard {
    for j, other in year.score.heard {
      expect (tones[i].volume > tones[j].volume) == (one.loudness > other.loudness)
    }
  }
}

test "at any frame rate, the inked notes are hummed once each, in the carol's rhythm" {
  year = year_of("77-2100-20c0")
  frame = each(0.25, 1.0, 23.7)
  var tones = List<Tone>(), now = performance.humming_starts
  while not performance.is_hummed_out(year, now) {
    tones += hummed_between(year, now, now + frame)
    now += frame
  }

  expect tones.map(tone => tone.pitch) == year.score.notes[..8].map(note => note.who.voice)
  expect tones.map(tone => (3.0 * tone.seconds).round()) == [2.0, 1.0, 2.0, 1.0, 2.0, 1.0, 3.0, 2.0]
  expect tones[0].timbre == :honk
}
