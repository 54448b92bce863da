test "each day keeps its own loudest hiccup, and the earlier one wins a tie" {
  var score = Score()
  score.hear(Hiccup { tick: 10, who: :anselm, loudness: 30 })
  score.hear(Hiccup { tick: 80, who: :bruno, loudness: 90 })
  score.hear(Hiccup { tick: 160, who: :hugo, loudness: 90 })
  score.hear(Hiccup { tick: 239, who: :felix, loudness: 50 })
  score.hear(Hiccup { tick: 240, who: :goose, loudness: 1 })
  expect score.notes.map(note => note.who) == [:bruno, :goose]
  expect score.heard.size == 5
}
