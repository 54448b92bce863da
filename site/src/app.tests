import test_tabs { css, open_tab, wait }
import ./helpers { date, laptop, open, open_paused }

with test_tabs

test "the days roll past, except while the page is paused or hidden" {
  tab = open("/", window: laptop)
  expect date(tab) == ["Spring, day 1", "Dawn prayers"]
  wait(30s)
  expect date(tab) == ["Spring, day 2", "At work"]
  tab.click("Pause")
  wait(10s)
  tab.click("Play")
  tab.hide()
  wait(50s)
  tab.show()
  wait(1s)
  expect date(tab) == ["Spring, day 2", "At work"]
}

test "a link opens its year, and a reload carries on from where that has got to" {
  tab = open_paused("1-1900")
  expect date(tab) == ["Summer, day 1", "Before dawn"]
  tab.click("Play")
  wait(8s)
  tab.reload()
  expect date(tab) == ["Summer, day 2", "At work"]
}

test "a reload keeps a cure and a move that were ordered a moment before" {
  tab = open_paused("1-100")
  tab.click("Hugo")
  tab.click("Offer a sip of well water")
  tab.click("Hugo")
  tab.click("Stall 1, where Godric sits")
  tab.reload()
  expect tab.texts(css(".choir .name"))[0] == "Hugo"
  tab.click("Hugo")
  expect tab.is_disabled("Agnes is bringing his cure")
}

test "a damaged link says so, and begins a new year" {
  tab = open_tab("/?year=1-99999")
  expect tab.is_visible("That link is smudged, so here is a year of your own.")
  expect tab.is_visible("Spring, day 1")
}

test "a damaged link leaves the tab's own year alone" {
  tab = open_paused("1-300-20c0")
  tab.visit("/?year=oops")
  expect tab.is_visible("Spring, day 2") and tab.has_text(css("body"), "That link is smudged")
}

test "a link only takes the place of the tab's own year after asking, and that waits meanwhile" {
  (answer, date) = each(("Keep this one", "Spring, day 2"), ("Open the link", "Spring, day 5"))
  tab = open("/?year=1-300-20c0", window: laptop)
  tab.visit("/?year=2-1000")
  expect tab.stored(:session, "year") == "1-300-20c0"
  wait(30s)
  tab.click(answer)
  expect tab.is_visible(date)
  tab.reload()
  expect tab.is_visible(date) and tab.count(css("dialog")) == 0
}

test "it fits a phone's width, and a laptop's height too" {
  tab = open_paused("1-170")
  tab.resize(1280, 650)
  names = tab.bounding_box(css(".choir"))
  expect names.y + names.height <= 650.0
  tab.resize(360, 700)
  expect not tab.overflows_horizontally(css("html"))
  tab.click("Cuthbert")
  expect not tab.overflows_horizontally(css("dialog"))
}

test "a whole year can be watched, and a cure given on the way is in its chronicle" {
  set_time_limit(4m)
  tab = open_paused("1-12")
  tab.resize(480, 800)
  tab.click("Anselm")
  tab.click("Offer a sip of well water")
  tab.click("Hurry")
  wait(110s)
  expect date(tab) == ["Midwinter", "The feast"]
  tab.reload()
  tab.click("Chronicle")
  notes = tab.texts(css(".days li", showing: "The day's note"))
  expect notes.size == 28 and notes[0] == "The day's note goes to Agnes the goose."
}

test "nothing that a person clicks breaks the page" {
  set_time_limit(4m)
  tab = open_paused(each("1-140", "1-6700"))
  tab.resize(800, 800)
  tab.run_random_steps(30)
}

test "if the browser won't keep the year, the page says so, once" {
  tab = open_paused("1-300")
  tab.set_storage_full(true)
  tab.click("Trot")
  wait(4s)
  expect tab.screen().split_text("This browser won't keep the year").list().size == 2
}

test "a link to the tab's very year asks nothing, and another asks about the unfinished carol" {
  set_time_limit(120s)
  tab = open_paused("77-800")
  tab.visit("/?year=77-800")
  expect tab.count(css("dialog")) == 0
  tab.visit("/?year=5-6720")
  expect tab.is_visible("Leave this year's carol unfinished?")
}
