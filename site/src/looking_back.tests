// Looking back, as the words and the controls show it.
import test_tabs { becomes_true, css, open_tab, role, wait }
import ./helpers { date, is_in_view, look_back, open_paused }

with test_tabs

const meddled = "77-4900-500m70-1679c1-2500c2"

test "a day that's chosen by keyboard plays with its orders, takes no others, and a reload ends it" {
  set_time_limit(4m)
  tab = open_paused(meddled)
  tab.resize(600, 700)
  tab.press_in("Chronicle", "enter")
  for _ in 0..18 { tab.press("shift+tab") }
  tab.press("enter")
  expect date(tab) == ["Spring, day 3", "Dawn prayers"]
  expect tab.is_visible("You're looking back. Today is Autumn, day 7.")
  expect tab.is_disabled("Hum it so far")

  tab.drag("Hugo", "Godric")
  expect tab.texts(css(".choir button")).find("Hugo") == 5 and tab.count(css(".choir button")) == 8
  tab.press_in("Hugo", "enter")
  expect tab.is_visible(role(:dialog, "Brother Hugo")) and tab.count(css("dialog button")) == 1
  tab.press("escape")

  tab.press_in("Play", "enter")
  expect becomes_true(3s, () => tab.is_visible("Brother Hugo is given stall 1."))
  expect date(tab)[1] == "Dawn prayers" and tab.texts(css(".choir .name"))[0] == "Hugo"
  wait(2s)
  tab.reload()
  expect date(tab)[0] == "Autumn, day 7" and tab.stored(:session, "year") == meddled
  tab.click("Chronicle")
  expect tab.count(css(".days li"), showing: "is given stall") == 1
  expect tab.count(css(".days li"), showing: "is sent to") == 2
}

test "the chronicle stays whole, opens at the past day, and offers just the days that are in ink" {
  set_time_limit(120s)
  tab = open_paused("77-4900")
  look_back(tab, "Summer, day 2")
  tab.click("Chronicle")
  expect is_in_view(tab, "Summer, day 2")
  days = tab.texts(css(".days h3"))
  expect days.last() == "Autumn, day 7" and tab.texts(css(".day:has(button) h3")) == days[..20]
  expect tab.count(css(".days li"), showing: "The day's note") == 20
}

test "a look back plays at once, and ends paused at today, by its button or by catching up" {
  set_time_limit(120s)
  tab = open_tab("/?year=77-305")
  tab.resize(320, 700)
  tab.set_frame_rate(4)
  look_back(tab, "Spring, day 1")
  wait(6s)
  expect date(tab) == ["Spring, day 1", "Off to work"]
  tab.click(each("Back to today", "Hurry"))
  wait(10s)
  expect date(tab) == ["Spring, day 2", "At work"] and tab.is_visible("Play")
  expect not tab.is_visible("Back to today") and tab.stored(:session, "year") == "77-305"
}

test "looking back fits a phone's width, and a laptop's height too" {
  set_time_limit(120s)
  tab = open_paused("77-4900")
  look_back(tab, "Summer, day 2")
  tab.resize(1280, 650)
  names = tab.bounding_box(css(".choir"))
  expect names.y + names.height <= 650.0
  tab.resize(320, 600)
  expect not tab.overflows_horizontally(css("html"))
  for button in ["Chronicle", "Cuthbert"] {
    tab.click(button)
    expect not tab.overflows_horizontally(css("html, dialog, .days"))
    tab.press("escape")
  }
}
