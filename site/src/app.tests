import test_tabs { css, wait }
import ./helpers { date, laptop, open, open_paused }

with test_tabs

test "the days roll past, except while the page is paused or hidden" {
  tab = open("/", window: laptop)
  expect date(tab) == ["Spring, day 1", "Dawn prayers"]
  wait(30s)
  expect date(tab) == ["Spring, day 2", "At work"]
  tab.click("Pause")
  wait(10s)
  tab.click("Play")
  tab.hide()
  wait(50s)
  tab.show()
  wait(1s)
  expect date(tab) == ["Spring, day 2", "At work"]
}

test "it fits a phone's width, and a laptop's height too" {
  tab = open_paused("1-170")
  tab.resize(1280, 650)
  names = tab.bounding_box(css(".choir"))
  expect names.y + names.height <= 650.0
  tab.resize(360, 700)
  expect not tab.overflows_horizontally(css("html"))
  tab.click("Cuthbert")
  expect not tab.overflows_horizontally(css("dialog"))
}

test "a whole year can be watched, and a cure given on the way is in its chronicle" {
  set_time_limit(4m)
  tab = open_paused("1-12")
  tab.resize(480, 800)
  tab.click("Anselm")
  tab.click("Offer a sip of well water")
  tab.click("Hurry")
  wait(110s)
  expect date(tab) == ["Midwinter", "The feast"]
  tab.reload()
  tab.click("Chronicle")
  notes = tab.texts(css(".days li", showing: "The day's note"))
  expect notes.size == 28 and notes[0] == "The day's note goes to Agnes the goose."
}

test "nothing that a person clicks breaks the page" {
  set_time_limit(4m)
  tab = open_paused(each("1-140", "1-6700"))
  tab.resize(800, 800)
  tab.run_random_steps(30)
}
