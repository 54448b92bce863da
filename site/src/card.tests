import test_tabs { css, role, wait }
import ./helpers { click_picture, date, open_paused, orange, point_at_picture, shows, sufferers }

with test_tabs

// This is how year 1 begins.
const seating: List<Text> = [
  "Godric", "Felix", "Anselm", "Hugo", "Dunstan", "Cuthbert", "Edmund", "Bruno",
]

test "a click finds the brother who's under it, wherever he is, and nobody on bare grass" {
  tab = open_paused("1-100")
  click_picture(tab, 660.0, 620.0)
  expect not tab.is_visible(role(:dialog))
  click_picture(tab, 1255.0, 790.0)
  expect tab.is_visible(role(:dialog, "Brother Edmund"))
  expect tab.is_visible("He picks the apples. He is quite well, thank you.")
  tab.press("escape")
  expect not tab.is_visible(role(:dialog))
  expect tab.texts(css(".choir .name")) == seating
}

test "the year waits while a card is open, and goes on when it's closed" {
  tab = open_paused("1-20")
  tab.click("Play")
  tab.click("Hugo")
  wait(30s)
  tab.click("Leave him be")
  expect date(tab) == ["Spring, day 1", "Dawn prayers"]
  wait(3s)
  expect date(tab) == ["Spring, day 1", "Off to work"]
}

test "a cure can't be sent twice, and works when the goose arrives" {
  tab = open_paused("1-20")
  tab.click("Anselm")
  tab.click("Offer a sip of well water")
  tab.click("Anselm")
  expect tab.is_disabled("Agnes is bringing his cure")
  tab.click("Leave him be")
  expect sufferers(tab) == ["Anselm"]
  tab.click("Play")
  wait(1s)
  expect sufferers(tab).is_empty()
  expect tab.is_visible("The goose has the hiccup, and there is no cure for a goose.")
}

test "each season has its own cure" {
  set_time_limit(120s)
  (tick, cure) = each(
    (1680, "a spoonful of honey"),
    (3360, "a bite of sour apple"),
    (5040, "a cold key down the back"),
  )
  tab = open_paused("1-{tick}")
  tab.click("Bruno")
  expect tab.is_enabled("Offer {cure}")
}

test "a brother who's moved walks to his new stall, and catches it there" {
  tab = open_paused("1-140-0m00")
  tab.click("Edmund")
  expect tab.is_disabled("Stall 7, where Edmund sits")
  tab.click("Stall 2, where Godric sits")
  tab.click("Play")

  // By then it has jumped, but he has yet to hop.
  wait(2s)
  expect sufferers(tab) == ["Anselm", "Edmund"]
  expect tab.texts(css(".choir .name"))[..4] == ["Anselm", "Edmund", "Godric", "Felix"]
  expect shows(tab, 600.0, 525.0, orange)
}

test "dragging a name along the choir moves him too" {
  tab = open_paused("1-100")
  tab.drag("Godric", "Anselm")
  expect tab.texts(css(".choir .name"))[..4] == ["Felix", "Anselm", "Godric", "Hugo"]
  expect not tab.is_visible(role(:dialog))
}

test "zoomed in, a click still finds its brother, but dragging the picture opens no card" {
  tab = open_paused("1-20")
  tab.click("Zoom in")
  wait(1s)
  expect tab.bounding_box(css(".picture canvas")).width > 2000.0
  point_at_picture(tab, 838.0, 490.0)
  tab.pointer_down()
  point_at_picture(tab, 900.0, 500.0)
  tab.pointer_up()
  expect not tab.is_visible(role(:dialog))
  wait(1s)
  click_picture(tab, 686.0, 490.0)
  expect tab.is_visible(role(:dialog, "Brother Anselm"))
}

test "a finger opens a brother's card, unless its touch is interrupted" {
  tab = open_paused("1-20")
  canvas = css(".picture canvas")
  scale = tab.bounding_box(canvas).width / 1600.0
  tab.finger_down(canvas, 686.0 * scale, 490.0 * scale)
  tab.cancel_touch()
  expect not tab.is_visible(role(:dialog))
  tab.finger_down(canvas, 762.0 * scale, 490.0 * scale)
  tab.finger_up()
  expect tab.is_visible(role(:dialog, "Brother Hugo"))
}

test "each of a card's stalls moves him to that very stall" {
  set_time_limit(120s)
  tab = open_paused("1-100")
  for stall in reverse 0..8 {
    sitter = tab.texts(css(".choir .name"))[stall]
    tab.click("Godric")
    tab.click("Stall {stall + 1}, where {sitter} sits")
    var expected: List<Text> = seating[1..]
    expected.insert(stall, "Godric")
    expect tab.texts(css(".choir .name")) == expected
  }

  tab.drag("Godric", "Bruno")
  expect tab.texts(css(".choir .name")).last() == "Godric"
}

test "Anselm can't be offered a cure until he's had the year's first hiccup" {
  tab = open_paused("1-0")
  tab.click("Anselm")
  expect tab.is_disabled(css("dialog .offer"))
  tab.click("Leave him be")
  tab.click("Play")
  wait(3s)
  tab.click("Anselm")
  expect tab.is_enabled("Offer a sip of well water")
}

test "whatever cures are offered at the first dawn, a brother is the first to hiccup" {
  set_time_limit(4m)
  tab = open_paused("1-{each(0, 10, 12)}")
  tab.resize(600, 800)
  for name in each(seating[2..5], seating[..3]) {
    tab.click(name)
    tab.click(
      if tab.is_enabled(css("dialog .offer")) { css("dialog .offer") } else { "Leave him be" }
    )
  }

  tab.click("Hurry")
  wait(3s)
  tab.click("Chronicle")
  expect tab.texts(css(".days li", showing: "hiccups at dawn"))
    == ["Brother Anselm hiccups at dawn prayers. Nobody mentions it."]
}

test "on a phone, the hiccup's mark is on Hugo's name and not beside the next" {
  tab = open_paused("1-175-20c0")
  tab.resize(390, 800)
  expect sufferers(tab) == ["Hugo"]
  expect tab.bounding_box(css(".choir .bubble")).overlaps(tab.bounding_box("Hugo"))
}

test "at any width the names fit, and each mark touches its own brother's name and no other" {
  set_time_limit(4m)
  tab = open_paused(each("1-175", "1-175-20c0", "2-700"))
  for width in [320, 360, 430, 570, 600, 900, 1280] {
    tab.resize(width, 800)
    expect not tab.overflows_horizontally(css("html"))
    names = seating.map(name => (name, tab.bounding_box(name)))
    for i, mark in tab.bounding_boxes(css(".choir .bubble")) {
      touched = names.filter(name => name.1.overlaps(mark)).map(name => name.0)
      expect touched == [sufferers(tab)[i]]
    }
  }
}

test "until the first hiccup, the news says that all is quiet, and Anselm's card says to wait" {
  tab = open_paused("77-11")
  expect tab.texts(css(".news, .hint")) == [
    "It is early spring, and all is quiet in the choir.",
    "Click a brother to offer him a cure, or to move him to another stall.",
  ]

  tab.click("Anselm")
  expect tab.texts(css(".likeness :is(p, button)")) == [
    "He sows the field. He has the hiccup, and is bearing it well.",
    "Wait for his first hiccup",
  ]

  later = open_paused("77-12")
  later.click("Anselm")
  expect later.texts(css(".likeness button")) == ["Offer a sip of well water"]
}
