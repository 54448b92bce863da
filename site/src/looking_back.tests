// Looking back, as the page shows it.
import test_tabs { BrowserTab, becomes_true, css, open_tab, role, wait }
import ./art/stave
import ./helpers {
  click_note, date, habits, is_in_view, look_back, note_place, open, open_paused, point_at_picture,
  shows, sufferers, white, year_of,
}

with test_tabs

const meddled = "77-4900-500m70-1679c1-2500c2"

test "a day that's chosen by keyboard plays with its orders, takes no others, and a reload ends it" {
  set_time_limit(4m)
  tab = open_paused(meddled)
  tab.resize(600, 700)
  tab.press_in("Chronicle", "enter")
  for _ in 0..18 { tab.press("shift+tab") }
  tab.press("enter")
  expect date(tab) == ["Spring, day 3", "Dawn prayers"]
  expect tab.is_visible("You're looking back. Today is Autumn, day 7.")
  expect tab.is_disabled("Hum it so far")

  tab.drag("Hugo", "Godric")
  expect tab.texts(css(".choir button")).find("Hugo") == 5 and tab.count(css(".choir button")) == 8
  tab.press_in("Hugo", "enter")
  expect tab.is_visible(role(:dialog, "Brother Hugo")) and tab.count(css("dialog button")) == 1
  tab.press("escape")

  tab.press_in("Play", "enter")
  expect becomes_true(3s, () => tab.is_visible("Brother Hugo is given stall 1."))
  expect date(tab)[1] == "Dawn prayers" and tab.texts(css(".choir .name"))[0] == "Hugo"
  wait(2s)
  tab.reload()
  expect date(tab)[0] == "Autumn, day 7" and tab.stored(:session, "year") == meddled
  tab.click("Chronicle")
  expect tab.count(css(".days li"), showing: "is given stall") == 1
  expect tab.count(css(".days li"), showing: "is sent to") == 2
}

test "the chronicle stays whole, opens at the past day, and offers just the days that are in ink" {
  set_time_limit(120s)
  tab = open_paused("77-4900")
  look_back(tab, "Summer, day 2")
  tab.click("Chronicle")
  expect is_in_view(tab, "Summer, day 2")
  days = tab.texts(css(".days h3"))
  expect days.last() == "Autumn, day 7" and tab.texts(css(".day:has(button) h3")) == days[..20]
  expect tab.count(css(".days li"), showing: "The day's note") == 20
}

test "a look back plays at once, and ends paused at today, by its button or by catching up" {
  set_time_limit(120s)
  tab = open("/?year=77-305")
  look_back(tab, "Spring, day 1")
  wait(6s)
  expect date(tab) == ["Spring, day 1", "Off to work"]
  tab.click(each("Back to today", "Hurry"))
  wait(10s)
  expect date(tab) == ["Spring, day 2", "At work"] and tab.is_visible("Play")
  expect not tab.is_visible("Back to today") and tab.stored(:session, "year") == "77-305"
}

test "looking back fits a phone's width, and a laptop's height too" {
  set_time_limit(120s)
  tab = open_paused("77-4900")
  look_back(tab, "Summer, day 2")
  tab.resize(each(1024, 1280), 650)
  names = tab.bounding_box(css(".choir"))
  expect names.y + names.height <= 650.0
  tab.resize(320, 600)
  expect not tab.overflows_horizontally(css("html"))
  for button in ["Chronicle", "Cuthbert"] {
    tab.click(button)
    expect not tab.overflows_horizontally(css("html, dialog, .days"))
    tab.press("escape")
  }
}

// A spread of the canvas's pixels, which is enough to tell two pictures apart.
fn sample(tab: BrowserTab) -> List<test_tabs.TestColor> {
  wait(250ms)
  canvas = css(".picture canvas")
  box = tab.bounding_box(canvas)
  List.filled_by(24, i => {
    tab.color_at(canvas, box.width * F64(1 + i % 6) / 7.0, box.height * F64(1 + i / 6) / 5.0)
  })
}

test "the past is browned, has no bough down and its later notes hollow, and today is as it was" {
  set_time_limit(4m)
  tab = open_paused("77-4900")
  left = sample(tab)
  look_back(tab, "Summer, day 2")
  expect sample(tab) != left
  expect sufferers(tab) == ["Edmund", "Hugo"]
  for day, note in year_of("77-4900").carol() {
    (x, y) = stave.seat_of(day, note.who).point
    expect shows(tab, x, y, if day < 8 { habits[Int(note.who)] } else { white })
  }

  // These are a corner of the photograph, Felix's white page, and the grass where a bough will lie.
  expect shows(tab, 120.0, 118.0, "#8d5b3a") and shows(tab, 256.0, 490.0, "#d8c8a8")
  expect shows(tab, 1430.0, 832.0, "#93d662")
  tab.click("Hurry")
  wait(2s)
  tab.click("Back to today")
  expect date(tab) == ["Autumn, day 7", "At work"] and tab.is_visible("Play")
  expect sample(tab) == left and not shows(tab, 256.0, 490.0, "#d8c8a8")
}

test "a season's first dawn is drawn the same, whatever was on the screen before" {
  set_time_limit(4m)
  tab = open_paused("77-4900")
  look_back(tab, "Summer, day 1")
  from_autumn = sample(tab)
  look_back(tab, "Spring, day 7")
  expect sample(tab) != from_autumn
  look_back(tab, "Summer, day 1")
  expect sample(tab) == from_autumn
}

test "in a hurry, Hugo's winning hiccup is marked for over a second, and Edmund's as loud isn't" {
  set_time_limit(4m)
  tab = open_paused("77-4900")
  look_back(tab, "Summer, day 2")
  tab.click("Hurry")
  (x, y) = stave.seat_of(8, :hugo).point
  var marks = List<Text>()
  while date(tab)[0] == "Summer, day 2" {
    words = tab.texts(css(".hint strong"))
    expect shows(tab, x + 31.5, y + 6.5, "#ffb62e") == not words.is_empty()
    marks += words.map(said => "{date(tab)[1]}: {said}")
    wait(250ms)
  }

  // It lasts from 0.46 to 1.79 seconds, which takes in six frames.
  expect marks == List.filled(6, "Off to work: This hiccup won Brother Hugo the day's note.")
}

test "a note shows its date and singer, and a click looks back at it, unless it's only penciled" {
  set_time_limit(4m)
  (tab, width) = (open_paused("77-4900"), each(320, 1280))
  tab.resize(width, 700)
  (x, y) = note_place("77-4900", 8)
  point_at_picture(tab, x, y)
  wait(250ms)
  expect tab.texts(css("#note-tag > *")) == ["Summer, day 2", "Brother Hugo"]
  tag = tab.bounding_box(css("#note-tag"))
  expect tag.x > F64(width) / 2.0 and tag.x + tag.width <= F64(width)

  click_note(tab, "77-4900", 20)
  expect tab.count(css("#note-tag")) == 0 and date(tab) == ["Autumn, day 7", "At work"]
  for (day, chosen) in [(8, "Summer, day 2"), (19, "Autumn, day 6"), (0, "Spring, day 1")] {
    click_note(tab, "77-4900", day)
    expect date(tab) == [chosen, "Dawn prayers"]
  }
}

test "a friend can watch the year from its first dawn to its carol, and keeps their own" {
  set_time_limit(4m)
  link = "77-6720-20c0"
  tab = open_paused(link)
  tab.resize(700, 700)
  tab.store(:local, "year", "5-1000")
  tab.click("Play")
  wait(12s)
  tab.click("Watch this year")
  expect date(tab) == ["Spring, day 1", "Dawn prayers"]
  tab.click("Play")
  expect becomes_true(10s, () => tab.count(css(".hint strong")) == 1)
  expect tab.is_visible("This hiccup won Agnes the goose the day's note.")
  expect tab.is_visible("Anselm was the last to have it, so the goose takes it.")

  click_note(tab, link, 27)
  expect date(tab) == ["Winter, day 7", "Dawn prayers"]
  tab.click("Hurry")
  expect becomes_true(10s, () => tab.is_visible("The feast"))
  expect tab.texts(css(".verse span"))[0] == "Edmund shook the buds of May,"

  // The goose's note leaves the stave. She takes her place, and then hops for that first note.
  expect shows(tab, 896.0, 19.0, white)
  wait(4500ms)
  expect not shows(tab, 896.0, 19.0, white) and shows(tab, 1344.0, 819.0, white)
  wait(1s)
  expect not shows(tab, 1344.0, 819.0, white)

  tab.click("Copy a link to this carol")
  expect (tab.copied() else "").ends_with("?year={link}")
  expect date(open_tab("/"))[0] == "Spring, day 5"
}

test "a finger can choose a note too" {
  tab = open_paused("77-800")
  canvas = css(".picture canvas")
  (scale, place) = (tab.bounding_box(canvas).width / 1600.0, note_place("77-800", 2))
  tab.finger_down(canvas, place.0 * scale, place.1 * scale)
  tab.finger_up()
  expect date(tab) == ["Spring, day 3", "Dawn prayers"]
}

test "nothing that a person clicks while looking back breaks the page" {
  set_time_limit(4m)
  tab = open_paused(each("1-210-20c0", "1-6720-20c0"))
  tab.resize(600, 800)
  look_back(tab, "Spring, day 1")
  tab.run_random_steps(30)
}

test "the banner, the hint and a card all say that it's the past" {
  set_time_limit(120s)
  tab = open_paused("77-6720-480c1")
  look_back(tab, "Spring, day 3")
  expect tab.texts(css(".banner p, .hint")) == [
    "You're looking back. Today is Midwinter.",
    "This is the past, so no cure or move can be ordered.",
  ]

  tab.click("Bruno")
  expect tab.texts(css(".likeness p"))[1..]
    == ["Agnes is bringing his cure.", "You're looking back, so this is how he was."]
}
