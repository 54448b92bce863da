// Living a year again, and what that does to the kept year.
import test_tabs { BrowserTab, becomes_true, css, wait }
import ./helpers {
  click_picture, date, habits, kept_save, leave_behind, look_back, note_place, open,
  scene_on_return, shows, white, year_of,
}

with test_tabs

const ask = "Live it again from here"

fn is_asked(tab: BrowserTab, words: Str) -> Bool { tab.has_text(css("dialog"), words) }

test "a link's year is lived again only on a yes, and is then the kept one, with a new carol" {
  set_time_limit(6m)
  link = "77-4900-500m70-1679c1-2500c2"
  leave_behind("5-1000")
  tab = open("/?year={link}", window: (560, 700), is_still: true)
  look_back(tab, "Summer, day 2")
  tab.click(ask)
  expect is_asked(tab, "from Summer, day 2?") and is_asked(tab, ": 12 notes and 1 order.")
  expect is_asked(tab, "Your own year, at Spring, day 5, would be lost too")
  tab.click("Keep it as it is")
  expect tab.is_visible("Back to today") and scene_on_return()[0] == "Spring, day 5"
  expect tab.stored(:session, "year") == link

  tab.click(ask)
  tab.click("Live it again")
  wait(250ms)
  expect not tab.is_visible("Back to today") and scene_on_return()[0] == "Summer, day 2"
  for day, note in year_of(link).carol() {
    (x, y) = note_place(link, day)
    expect shows(tab, x, y, habits[Int(note.who)]) == (day < 8) and not shows(tab, x, y, white)
  }

  tab.click("Chronicle")
  expect tab.texts(css(".days h3")).last() == "Summer, day 2"
  tab.press("escape")
  tab.click("Hurry")
  wait(80s)
  tab.click("Copy a link to this carol")
  expect (tab.copied() else "").ends_with("?year=77-6720-500m70-1679c1")
  tab.click("Chronicle")
  expect year_of(link).carol()[11].who == :felix
  expect tab.texts(css(".days li", showing: "The day's note"))[11].ends_with("Brother Cuthbert.")
}

test "lived again from a flag's dawn, that moment's order stays, and so do the cures in line" {
  set_time_limit(4m)
  tab = open("/?year=77-6720-3359c1-3359c2-3360c5", is_still: true)
  tab.click("Play")
  wait(6s)
  click_picture(tab, 838.0, 595.0)
  tab.click(ask)
  expect is_asked(tab, "from Autumn, day 1?") and is_asked(tab, ": 14 notes and no orders.")
  expect not tab.overflows_horizontally(css("html, dialog"))
  tab.click("Live it again")
  tab.click("Play")
  wait(6s)
  tab.click("Chronicle")
  expect tab.texts(css(".days li", showing: "accepts"))[1..] == [
    "Brother Cuthbert accepts a spoonful of honey, and is cured.",
    "Brother Felix accepts a bite of sour apple, and is cured.",
  ]
}

test "another tab keeps its own telling of the year, and its question names this one" {
  set_time_limit(6m)
  leave_behind("77-4900")
  (first, second) = (open("/", is_still: true), open("/", is_still: true))
  look_back(first, "Summer, day 2")
  first.click(ask)
  expect is_asked(first, ": 12 notes and no orders.") and not is_asked(first, "lost too")
  first.click("Live it again")
  first.click("Hugo")
  first.click("Stall 1, where Godric sits")
  first.click("Hurry")
  expect becomes_true(20s, () => first.is_visible("Summer, day 4"))
  first.click("Pause")

  expect date(second)[0] == "Autumn, day 7"
  second.reload()
  expect date(second)[0] == "Autumn, day 7"
  look_back(second, "Spring, day 3")
  second.click("Hurry")
  expect becomes_true(20s, () => second.is_visible("Spring, day 4"))
  expect scene_on_return()[0] == "Summer, day 4"
  second.click(ask)
  expect is_asked(second, "Your other year, at Summer, day 4, would be lost too")
}

test "the past waits behind the question, which is asked again if the kept year changes" {
  set_time_limit(4m)
  leave_behind("77-800-490c1-600c2")
  tab = open("/", is_still: true)
  look_back(tab, "Spring, day 3")
  tab.click("Play")
  wait(4s)
  tab.click(ask)
  wait(1m)
  tab.store(:local, "year", "2-4000")
  tab.click("Live it again")
  wait(1m)
  expect is_asked(tab, ": 1 note and 1 order. Your other year, at Autumn, day 3,")

  // The first yes no longer counts.
  tab.click("Keep it as it is")
  expect kept_save(tab) == "2-4000" and tab.is_visible("Back to today")
  tab.click(ask)
  tab.click("Live it again")
  wait(10s)
  expect date(tab) == ["Spring, day 3", "Off to work"] and tab.is_visible("Play")
  expect (kept_save(tab) else "").ends_with("-490c1")
  tab.reload()
  expect date(tab) == ["Spring, day 3", "Off to work"]
}
