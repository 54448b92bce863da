import ./score { Hiccup }

test "every line that could be sung has a syllable for each day of its season" {
  for who in Who.all {
    for season in Season.all {
      for has_slipped in [false, true] {
        expect syllables("{who.sung} {deed(who, season, has_slipped)}").size == 7
      }
    }
  }
}

test "a line is about whoever won most notes, and only tells of a mishap that happened" {
  var score = Score()
  for day, who in [Who.anselm, Who.hugo, Who.hugo] {
    score.hear(Hiccup { tick: day * 240 + 12, who, loudness: 50 })
  }

  expect words_for(score, :spring) == "Hugo hiccuped into May,"
  score.hear(Hiccup { tick: 2 * 240 + 80, who: :hugo, loudness: 20 })
  expect syllables_for(score, :spring) == ["Hu", "go ", "sent ", "a ", "sock ", "a", "stray,"]
}

test "in a tie, the line goes to whoever won a note first" {
  expect lead_of([:felix, :hugo, :bruno, :bruno, :hugo]) == :hugo
  expect lead_of([:felix, :hugo, :bruno, :hugo, :bruno]) == :hugo
}
