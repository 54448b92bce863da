// Each tab has its own year, through a reload too, until the person agrees to leave it.
import test_tabs { BrowserTab, css, open_tab, wait }
import ../helpers { date, green, laptop, open, open_paused, shows, year_of }

with test_tabs

test "a link opens its year, and a reload carries on from where that has got to" {
  tab = open_paused("1-1900")
  expect date(tab) == ["Summer, day 1", "Before dawn"]
  tab.click("Play")
  wait(8s)
  tab.reload()
  expect date(tab) == ["Summer, day 2", "At work"]
}

test "a reload keeps a cure and a move that were ordered a moment before" {
  tab = open_paused("1-100")
  tab.click("Hugo")
  tab.click("Offer a sip of well water")
  tab.click("Hugo")
  tab.click("Stall 1, where Godric sits")
  tab.reload()
  expect tab.texts(css(".choir .name"))[0] == "Hugo"
  tab.click("Hugo")
  expect tab.is_disabled("Agnes is bringing his cure")
}

test "a damaged link says so, and begins a new year" {
  tab = open_tab("/?year=1-99999")
  expect tab.is_visible("That link is smudged, so here is a year of your own.")
  expect tab.is_visible("Spring, day 1")
}

test "a damaged link leaves the tab's own year alone" {
  tab = open_paused("1-300-20c0")
  tab.visit("/?year=oops")
  expect tab.is_visible("Spring, day 2") and tab.has_text(css("body"), "That link is smudged")
}

test "a link only takes the place of the tab's own year after asking, and that waits meanwhile" {
  (answer, date) = each(("Keep this one", "Spring, day 2"), ("Open the link", "Spring, day 5"))
  tab = open("/?year=1-300-20c0", window: laptop)
  tab.visit("/?year=2-1000")
  expect tab.stored(:session, "year") == "1-300-20c0"
  wait(30s)
  tab.click(answer)
  expect tab.is_visible(date)
  tab.reload()
  expect tab.is_visible(date) and tab.count(css("dialog")) == 0
}

test "a link to the tab's very year asks nothing, and another asks about the unfinished carol" {
  set_time_limit(120s)
  tab = open_paused("77-800")
  tab.visit("/?year=77-800")
  expect tab.count(css("dialog")) == 0
  tab.visit("/?year=5-6720")
  expect tab.is_visible("Leave this year's carol unfinished?")
}

test "an unfinished year is only thrown away after asking" {
  tab = open_paused("1-2000")
  tab.click("Chronicle")
  tab.click("Begin a new year")
  tab.click("Keep this one")
  expect tab.count(css(".days h3")) == 9
  tab.click("Begin a new year")
  tab.click("Begin again")
  expect date(tab) == ["Spring, day 1", "Dawn prayers"]
  expect tab.count(css("dialog")) == 0
}

test "a finished carol is only thrown away after asking" {
  set_time_limit(120s)
  carol = "1-6720-20c0-900m70"
  tab = open_paused(carol)
  tab.click("Another year")
  expect tab.stored(:session, "year") == carol
  tab.click("Keep this one")
  expect tab.is_visible("Midwinter")
}

fn still_has(tab: BrowserTab, own: Str) -> Bool {
  (kept, before) = (year_of(tab.stored(:session, "year") else ""), year_of(own))
  kept.seed == before.seed and kept.tick >= before.tick and kept.orders == before.orders
}

test "no one click on a button throws the year away, on the page or in the chronicle" {
  set_time_limit(4m)
  (own, is_in_book) = (each("1-300-20c0", "1-6720-20c0"), each(false, true))
  tab = open_paused(own)
  tab.resize(600, 800)
  if is_in_book { tab.click("Chronicle") }
  var labels = tab.texts(css(if is_in_book { "dialog button" } else { "button" }))

  // There's one of these for each day, and they're told apart by their dates.
  labels.retain(words => words != "Look back")
  labels += tab.texts(css(".day:has(button) h3")).map(date => "Look back at {date}")
  tab.press("escape")
  expect labels.has(if is_in_book { "Begin a new year" } else { "Sound" })

  // This goes backward, since "Sound" renames a button that comes after it.
  for label in reverse labels.filter(words => not words.is_empty()) {
    if is_in_book { tab.click("Chronicle") }
    tab.click(label)
    expect still_has(tab, own)
    while tab.count(css("dialog")) > 0 { tab.press("escape") }
    if tab.is_visible("Back to today") { tab.click("Back to today") }
    expect still_has(tab, own)
  }
}

test "no address throws the year away" {
  set_time_limit(4m)
  own = each("1-300-20c0", "1-6720-20c0")
  tab = open_paused(own)
  for query in ["", "?other=1", "?year={own}", "?year=", "?year=x", "?year=1-300", "?year=2-6720"] {
    tab.visit("/{query}")
    tab.reload()
    expect still_has(tab, own)
    tab.press("escape")
    expect still_has(tab, own)
  }
}

// In each pair, Anselm has the first day's note in ink only in the second.
test "a link that's accepted is drawn and kept, however like the tab's own year it is" {
  set_time_limit(4m)
  (own, link) =
    each(("1-6720-20c0", "1-6720-20c1"), ("1-6720-20c0", "1-6720-900c0"), ("1-10", "1-250"))
  tab = open_paused(own)
  tab.visit("/?year={link}")
  wait(500ms)
  expect not shows(tab, 896.0, 45.0, green)
  tab.click("Open the link")
  wait(500ms)
  expect (shows(tab, 896.0, 45.0, green), tab.stored(:session, "year") == link) == (true, true)
}
