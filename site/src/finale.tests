import test_tabs { css, open_tab, wait }
import ./helpers { date, habits, open_paused, shows, white, year_of }
import ./rules/cast { Who }

with test_tabs

const meddled = "1-6720-20c0-900m70"

test "the last night runs into the feast, where each day has a flag in its singer's color" {
  set_time_limit(120s)
  tab = open_paused("1-6710-20c0-900m70")
  expect not tab.is_visible("Another year")
  tab.click("Play")
  wait(5500ms)
  expect date(tab) == ["Midwinter", "The feast"] and tab.is_visible("Another year")
  for day, note in year_of(meddled).score.notes {
    along = (F64(day % 7) + 0.9) / 7.8
    x = 140.0 + 330.0 * (F64(day / 7) + along) - 10.0
    y = 556.0 + 40.0 * (along * 3.1416).sin() + 9.0 - F64(3 - day % 7)
    expect shows(tab, x, y, habits[Int(note.who)])
  }
}

test "the brothers hop one at a time, in the order of the notes" {
  set_time_limit(4m)
  year = year_of("1-6720")
  tab = open_paused("1-6720")
  tab.click("Play")
  wait(4500ms)

  // A brother is in the air if his hem isn't where he stands. This watches both times through.
  var hoppers = List<Who>()
  for _ in 0..114 {
    wait(250ms)
    aloft = year.choir.seats.filter(brother => {
      not shows(tab, 242.0 + 136.0 * F64(year.choir.stall_of(brother)), 821.0, habits[Int(brother)])
    })

    expect aloft.size <= 1
    for brother in aloft { hoppers.push(brother) }
  }

  singers = year.score.notes.map(note => note.who)
  expect without_repeats(hoppers) == without_repeats(singers + singers)
}

fn without_repeats(singers: [Who]) -> List<Who> {
  var changes = List<Who>()
  for who in singers {
    if changes.last() != who { changes.push(who) }
  }

  changes
}

test "a friend who opens the link gets the same carol, and can go on to a year of their own" {
  set_time_limit(120s)
  tab = open_paused(meddled)
  tab.click("Copy a link to this carol")
  (_, some(query)) = (tab.copied() else "").cut('?') else panic("no link was copied")
  expect query == "year={meddled}"
  friend = open_tab("/?{query}", browser: "friend")
  expect friend.count(css(".verse span")) == 4
  expect friend.texts(css(".verse span")) == tab.texts(css(".verse span"))
  friend.click("Another year")
  friend.click("Begin again")
  expect friend.is_visible("Spring, day 1")
}

test "the words are about each season's leading singer, or the earliest if there's a tie" {
  expect open_paused("1-6720").texts(css(".verse span")) == [
    "Anselm threw the seed away,",
    "Cuthbert led the bees astray.",
    "Cuthbert told the bees hello,",
    "Dunstan rang across the snow.",
  ]
}

test "the verse is set as four lines, one under another, and the buttons stay in view" {
  set_time_limit(120s)
  tab = open_paused("77-6720-20c0")
  for width in [320, 1000, 1280, 1900] {
    tab.resize(width, 650)
    lines = tab.bounding_boxes(css(".verse span"))
    expect lines.size == 4 and lines.all(line => line.x == lines[0].x and line.height < 25.0)
    for i in 1..4 { expect lines[i].y >= lines[i - 1].y + lines[i - 1].height }
    buttons = tab.bounding_box(css(".encore"))
    expect buttons.y + buttons.height <= 650.0 and not tab.overflows_horizontally(css("html"))
  }
}

test "an old link with a cure in it still has its verse" {
  expect open_paused("77-6720-20c0").texts(css(".verse span")) == [
    "Edmund shook the buds of May,",
    "Felix made the inkpot spray.",
    "Anselm left a bit to mow,",
    "Godric zigzagged through the snow.",
  ]
}

test "the goose hops for her own note" {
  set_time_limit(120s)
  expect year_of(meddled).carol()[0].who == :goose
  tab = open_paused(meddled)
  tab.click("Play")

  // This is her belly, where she stands at the end of the line. The first note is at five seconds.
  wait(4500ms)
  expect shows(tab, 1344.0, 819.0, white)
  wait(1s)
  expect not shows(tab, 1344.0, 819.0, white)
  wait(1s)
  expect shows(tab, 1344.0, 819.0, white)
}

type Refusal {}

Refusal is Copier {
  fn write(self, _text: Str) -> Copier.write { :refused }
}

test "if the browser won't copy the link, it's shown until it's dismissed"
    with Copier = Refusal {} {
  set_time_limit(120s)
  tab = open_paused("77-6720-20c0")
  tab.resize(320, 600)
  tab.click("Copy a link to this carol")
  wait(1m)
  expect tab.screen().contains("/?year=77-6720-20c0")
  tab.click("Done")
  expect not tab.screen().contains("?year=")
}

test "however copying fails, and however long the link, all of it can be selected on a phone"
    with Copier = Refusal {} {
  set_time_limit(4m)
  orders = List.filled_by(each(1, 300), i => "-{20 + 20 * i}m0{7 * (i % 2)}")
  year = "77-6720{orders.join("")}"
  tab = open_paused(year)
  tab.resize(320, 600)
  for answer in [Copier.write.refused, :timed_out, :malformed] {
    Copier.write.answer_next(answer)
    tab.click("Copy a link to this carol")
    expect tab.screen().contains("/?year={year}")
    link = tab.value("The link to this carol")
    expect link.starts_with("http") and link == Copier.write.calls.last()?.args.text
    expect tab.is_focused("The link to this carol")
    box = tab.bounding_box(css("dialog"))
    expect box.x >= 0.0 and box.x + box.width <= 320.0 and box.y + box.height <= 600.0
    expect not tab.overflows_horizontally(css("html, dialog, textarea"))
    tab.press("escape")
    expect tab.count(css("dialog")) == 0
  }
}

test "the feast asks about leaving its carol behind, and says when its link is copied" {
  set_time_limit(120s)
  tab = open_paused("77-6720")
  tab.click("Another year")
  expect tab.is_visible("Leave this carol behind?")
  tab.click("Keep this one")
  tab.click("Copy a link to this carol")
  expect tab.is_visible("Copied. The link opens at this feast.")
}
