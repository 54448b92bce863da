import ../helpers { year_of }

fn leaving(shown: Str, is_own: Bool, kept: Str, is_for_new_year: Bool = true) -> Text {
  year = year_of(shown)
  Stakes { today: year, is_own, kept: keepsake.parse(kept) }.of_leaving(is_for_new_year)
}

test "no other year is named if the kept one is a save of this one, or there's none" {
  kept = each("1-300-20c0-290m70", "1-290-20c0", "1-10", "")
  expect leaving("1-300-20c0-290m70", is_own: true, kept) == ""
}

test "a kept year is named if it has another seed or other orders, or has got further" {
  kept = each("2-300-20c0", "1-300-20c1", "1-300", "1-300-20c0-30c1", "1-400-20c0")
  expect leaving("1-300-20c0", is_own: true, kept)
    == "Your other year, at Spring, day 2, would be lost too, since this browser keeps only one."
}

test "a friend's year is never taken for the person's own, unless it's the very same" {
  expect leaving("1-6720", is_own: false, "1-2000").contains("Your own year, at Summer, day 2,")
  expect leaving("1-6720", is_own: false, "2-6720").contains("Your own year, at Midwinter,")
  expect leaving("1-6720", is_own: false, "1-6720")
    == "Only a link that you've copied can bring it back."
}

test "opening a link only loses a year that isn't the kept one" {
  expect leaving("1-6720", is_own: true, "1-6720", is_for_new_year: false)
    == "This browser has kept it, and a new tab will open on it."
  expect leaving("1-6720", is_own: true, "2-300", is_for_new_year: false)
    == "Only a link that you've copied can bring it back."
}

test "the question before living it again counts notes and orders, even if there's one or none" {
  (notes, orders, words) = each((1, 2, "1 note and 2 orders"), (0, 0, "no notes and no orders"))
  year = Year(1)
  expect Stakes { today: year, is_own: true, kept: year }.of_living_again(Loss { notes, orders })
    == "What came after this moment would be lost: {words}."
}

const the_rest = "everything since its last save"

// Each row has how a save went in the tab and the browser, whether the year is the person's own,
// and what those two still hold. The year's seed is 7.
test "a warning says just what a reload and a closed tab will lose" {
  rows: List<(Outcome, Outcome, Bool, Text?, Text?, Text)> = [
    (:saved, :refused, true, "7-90", none, "closing this tab will lose it"),
    (:saved, :refused, true, "7-90", "77-32", "closing this tab will lose it"),
    (:saved, :refused, true, "7-90", "7-32", "closing this tab will lose {the_rest}"),
    (:refused, :saved, true, none, "7-90", "a reload may lose your place"),
    (:refused, :refused, true, none, none, "a reload or closing this tab will lose it"),
    (:refused, :refused, true, none, "7-32", "a reload or closing this tab will lose {the_rest}"),
    (
      :refused,
      :refused,
      true,
      "7-32",
      "8-9",
      "closing this tab will lose it, and a reload will lose {the_rest}",
    ),
    (
      :refused,
      :not_asked,
      true,
      none,
      "7-32",
      "a reload or closing this tab may lose what happens next",
    ),
    (:refused, :not_asked, false, none, "7-32", "a reload or closing this tab will lose it"),
  ]

  for (tab, browser, is_own, in_tab, kept, loss) in rows {
    expect Refusal { tab, browser, seed: 7, is_own, in_tab, kept }.warning()
      .ends_with(", so {loss}.")
  }
}
