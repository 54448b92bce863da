// Whatever a person does, the tab keeps their year until they've agreed to leave it.
import test_tabs { BrowserTab, css, wait }
import ./helpers { green, open_paused, shows, year_of }

with test_tabs

fn still_has(tab: BrowserTab, own: Str) -> Bool {
  (kept, before) = (year_of(tab.stored(:session, "year") else ""), year_of(own))
  kept.seed == before.seed and kept.tick >= before.tick and kept.orders == before.orders
}

test "no one click on a button throws the year away, on the page or in the chronicle" {
  set_time_limit(4m)
  (own, is_in_book) = (each("1-300-20c0", "1-6720-20c0"), each(false, true))
  tab = open_paused(own)
  tab.resize(600, 800)
  if is_in_book { tab.click("Chronicle") }
  var labels = tab.texts(css(if is_in_book { "dialog button" } else { "button" }))

  // There's one of these for each day, and they're told apart by their dates.
  labels.retain(words => words != "Look back")
  labels += tab.texts(css(".day:has(button) h3")).map(date => "Look back at {date}")
  tab.press("escape")
  expect labels.has(if is_in_book { "Begin a new year" } else { "Sound" })

  // This goes backward, since "Sound" renames a button that comes after it.
  for label in reverse labels.filter(words => not words.is_empty()) {
    if is_in_book { tab.click("Chronicle") }
    tab.click(label)
    expect still_has(tab, own)
    while tab.count(css("dialog")) > 0 { tab.press("escape") }
    if tab.is_visible("Back to today") { tab.click("Back to today") }
    expect still_has(tab, own)
  }
}

test "no address throws the year away" {
  set_time_limit(4m)
  own = each("1-300-20c0", "1-6720-20c0")
  tab = open_paused(own)
  for query in ["", "?other=1", "?year={own}", "?year=", "?year=x", "?year=1-300", "?year=2-6720"] {
    tab.visit("/{query}")
    tab.reload()
    expect still_has(tab, own)
    tab.press("escape")
    expect still_has(tab, own)
  }
}

// In each pair, Anselm has the first day's note in ink only in the second.
test "a link that's accepted is drawn and kept, however like the tab's own year it is" {
  set_time_limit(4m)
  (own, link) =
    each(("1-6720-20c0", "1-6720-20c1"), ("1-6720-20c0", "1-6720-900c0"), ("1-10", "1-250"))
  tab = open_paused(own)
  tab.visit("/?year={link}")
  wait(500ms)
  expect not shows(tab, 896.0, 45.0, green)
  tab.click("Open the link")
  wait(500ms)
  expect (shows(tab, 896.0, 45.0, green), tab.stored(:session, "year") == link) == (true, true)
}
