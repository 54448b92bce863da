test "the line that's lettered is the one being sung, colored as far as the choir has got" {
  var year = Year(1)
  year.run_until(6720)
  pieces = colored_verse(year, 15)
  expect pieces.map(piece => piece.0).join("") == "Cuthbert told the bees hello,"
  expect pieces.map(piece => piece.1) == ["#fcc419", "#fcc419", ink, ink, ink, ink, ink]
}
