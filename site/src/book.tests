import test_tabs { BrowserTab, css, wait }
import ./helpers { click_note, date, is_in_view, open_paused }

with test_tabs

test "the chronicle tells the year so far, and its last line is under the picture" {
  tab = open_paused("1-245")
  expect tab.texts(css(".news")) == ["Yesterday's note went to Brother Anselm."]
  tab.click("Chronicle")
  expect tab.texts(css(".days :is(h3, li, p)")) == [
    "Spring, day 1",
    "Brother Anselm hiccups at dawn prayers. Nobody mentions it.",
    "Brother Anselm leaves a gap in his row.",
    "It jumps from Anselm to Felix, who says it's no trouble.",
    "The day's note goes to Brother Anselm.",
    "Spring, day 2",
    "Nothing to report yet.",
  ]
}

test "the news calls the note yesterday's once the date has changed" {
  (tick, news) = each(
    (479, "The day's note goes to Brother Anselm."),
    (480, "Yesterday's note went to Brother Anselm."),
  )
  expect open_paused("77-{tick}").texts(css(".news")) == [news]
}

test "a look back opens on yesterday's note, and the chronicle keeps its words" {
  set_time_limit(120s)
  tab = open_paused("77-4900")
  click_note(tab, "77-4900", 2)
  expect date(tab)[0] == "Spring, day 3"
  expect tab.texts(css(".news")) == ["Yesterday's note went to Brother Anselm."]
  tab.click("Chronicle")
  lines = tab.texts(css(".days :is(h3, li)"))
  next_day = lines.find("Spring, day 3") else panic("no such day")
  expect lines[next_day - 1] == "The day's note goes to Brother Anselm."
}

test "the year waits while the chronicle is open, and goes on when it's closed" {
  tab = open_paused("1-20")
  tab.click("Play")
  tab.click("Chronicle")
  wait(30s)
  tab.click("Close the book")
  expect date(tab) == ["Spring, day 1", "Dawn prayers"]
  wait(3s)
  expect date(tab) == ["Spring, day 1", "Off to work"]
}

test "a cure that's offered in spring's last moment is still well water when it comes" {
  tab = open_paused("77-1679")
  tab.click("Bruno")
  tab.click("Offer a sip of well water")
  tab.click("Play")
  wait(1s)
  tab.click("Chronicle")
  expect tab.texts(css(".days h3")).last() == "Summer, day 1"
  expect tab.texts(css(".days ul:last-of-type li", showing: "accepts"))
    == ["Brother Bruno accepts a sip of well water, to be on the safe side."]
}

test "a cure that's still in line at the feast is put by, in the chronicle's last line" {
  tab = open_paused("77-6720-6719c1-6719c0")
  tab.click("Chronicle")
  expect tab.is_visible("Brother Bruno accepts a cold key down the back, and is cured.")
  expect tab.texts(css(".days li")).last()
    == "Brother Anselm's cure is put by until after the feast."
  expect tab.count(css(".days li"), showing: "put by") == 1
}

test "the chronicle opens at the day on the screen" {
  set_time_limit(120s)
  (year, date) = each(("77-4900", "Autumn, day 7"), ("77-6720", "Winter, day 7"))
  tab = open_paused(year)
  tab.resize(each(320, 1280), 600)
  tab.click("Chronicle")
  expect is_in_view(tab, date) and not is_in_view(tab, "Spring, day 1")
  expect tab.is_focused(css(".days h3", text: date))
}

// The open chronicle's lines for a day, counting from 0.
fn lines_for(tab: BrowserTab, day: Int) -> List<Text> {
  tab.texts(css(".day:has(#day-{day}) + ul li"))
}

test "a day's mishaps, its jump and its note are told in the order that they happened" {
  tab = open_paused("77-1680")
  tab.click("Chronicle")
  expect tab.texts(css("#day-1")) == ["Spring, day 2"]
  expect lines_for(tab, 1) == [
    "Brother Anselm leaves a gap in his row.",
    "Brother Dunstan rings an hour that nobody has heard of.",
    "It jumps from Dunstan to Felix, who had only leaned over to help.",
    "Brother Felix illuminates the psalm with a blot.",
    "The day's note goes to Brother Anselm.",
  ]
}

test "Edmund brings down four boughs, and then the tree can spare only apples" {
  set_time_limit(120s)
  tab = open_paused("4-5040")
  tab.click("Chronicle")
  autumn = List.filled_by(7, day => lines_for(tab, 14 + day))
  bough = "Brother Edmund reaches for an apple, and brings down the bough."
  expect autumn.map(lines => lines.count(line => line == bough)) == [0, 1, 1, 0, 1, 1, 0]
  expect autumn[6].has("Brother Edmund brings on a short rain of apples.")
}
