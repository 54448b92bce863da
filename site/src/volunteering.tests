// Letting a brother have it next, as the page shows it.
import test_tabs { BrowserTab, becomes_true, css, role, wait }
import ./helpers { date, look_back, open, open_paused, phone, sufferers }

with test_tabs

const button = "Let him have it next"
const has_volunteered = "He has volunteered to have it next."
const to_hugo = "It jumps from Anselm to Hugo, who had volunteered."

fn volunteer(tab: BrowserTab, name: Str) {
  tab.click(name)
  tab.click(button)
}

fn marked(tab: BrowserTab) -> List<Text> { tab.texts(css(".choir li:has(.hand) .name")) }

fn news(tab: BrowserTab) -> Text { tab.texts(css(".news"))[0] }

// Plays until the news tells of a jump, and gives the hour and its words.
fn next_jump(tab: BrowserTab) -> (Text, Text) {
  tab.click("Play")
  expect becomes_true(
    20s,
    () => ["It jumps", "hands it on"].any(words => news(tab).contains(words)),
  )
  tab.click("Pause")
  (date(tab)[1], news(tab))
}

fn play_until(tab: BrowserTab, hour: Str) {
  tab.click("Play")
  expect becomes_true(20s, () => date(tab)[1] == hour)
  tab.click("Pause")
}

fn notes(tab: BrowserTab) -> List<Text> {
  tab.click("Chronicle")
  tab.texts(css(".days li", showing: "The day's note"))
}

test "a volunteer is announced and marked, and catches it in place of Dunstan" {
  set_time_limit(120s)
  tab = open_paused("77-150", window: phone)
  volunteer(tab, "Hugo")
  expect not tab.is_visible(role(:dialog))
  expect news(tab) == "Brother Hugo volunteers to have it next." and marked(tab) == ["Hugo"]
  expect tab.is_visible(role(:img, "Hugo has volunteered to have it next"))
  expect next_jump(tab) == ("Evening prayers", to_hugo) and marked(tab).is_empty()
  play_until(tab, "Night")
  expect sufferers(tab) == ["Hugo", "Anselm"]
  expect sufferers(open_paused("77-204", window: phone)) == ["Anselm", "Dunstan"]
}

test "a second volunteer takes the first one's place" {
  set_time_limit(120s)
  tab = open_paused("77-150", window: phone)
  volunteer(tab, "Hugo")
  volunteer(tab, "Dunstan")
  expect marked(tab) == ["Dunstan"]
  tab.click("Hugo")
  expect tab.is_visible(button) and not tab.is_visible(has_volunteered)
  tab.press("escape")
  tab.click("Chronicle")
  expect tab.texts(css(".days li", showing: "volunteers"))
    == ["Brother Hugo volunteers to have it next.", "Brother Dunstan volunteers to have it next."]
  tab.press("escape")
  expect next_jump(tab).1 == "It jumps from Anselm to Dunstan, who had volunteered."
  play_until(tab, "Night")
  expect sufferers(tab) == ["Anselm", "Dunstan"]
}

test "he catches it at dawn, though three have it already" {
  set_time_limit(120s)
  tab = open_paused("77-490", window: phone)
  expect sufferers(tab) == ["Felix", "Anselm", "Dunstan"]
  volunteer(tab, "Hugo")
  expect next_jump(tab) == ("Dawn prayers", to_hugo)
  expect sufferers(tab) == ["Felix", "Hugo", "Anselm", "Dunstan"]
}

test "moved beside Felix, a volunteer has the jump and the note that would have been Bruno's" {
  set_time_limit(120s)
  (does_volunteer, taker) = each((true, "Hugo"), (false, "Bruno"))
  tab = open_paused("77-820", window: phone)
  tab.click("Hugo")
  tab.click("Stall 4, where Cuthbert sits")
  if does_volunteer { volunteer(tab, "Hugo") }
  (hour, words) = next_jump(tab)
  expect hour == "Evening prayers" and words.starts_with("It jumps from Felix to {taker},")
  play_until(tab, "Night")
  expect notes(tab)[3] == "The day's note goes to Brother {taker}."
}

test "the goose hands it to a volunteer, in her usual words" {
  set_time_limit(120s)
  (does_volunteer, taker) = each((true, "Felix"), (false, "Cuthbert"))
  tab = open_paused("77-150-20c0", window: phone)
  if does_volunteer { volunteer(tab, "Felix") }
  expect next_jump(tab) == ("Evening prayers", "The goose hands it on to {taker}, who thanks her.")
  expect marked(tab).is_empty()
}

test "a reload keeps the volunteer, and each kind of card fits a phone" {
  set_time_limit(120s)
  tab = open_paused("77-150", window: phone)
  volunteer(tab, "Hugo")
  tab.reload()
  expect marked(tab) == ["Hugo"]
  expect tab.bounding_box(css(".hand")).overlaps(tab.bounding_box("Hugo"))
  for name in ["Hugo", "Anselm", "Cuthbert"] {
    tab.click(name)
    expect tab.is_visible(has_volunteered) == (name == "Hugo")
    expect tab.is_visible(button) == (name == "Cuthbert")
    card = tab.bounding_box(css("dialog"))
    expect card.x >= 0.0 and card.x + card.width <= 320.0
    expect not tab.overflows_horizontally(css("html, dialog"))
    expect not tab.bounding_box(css("dialog h2")).overlaps(tab.bounding_box("Leave him be"))
    tab.press("escape")
  }
}

const out_of_reach =
  "It will come when someone close by hiccups. In the choir, that means the next stall."

const kept_off = "His cure is keeping it off him for now."

test "a volunteer's card says why he's waiting, and fits a phone" {
  set_time_limit(120s)
  (link, name, reason) = each(
    ("77-200-150v1", "Bruno", out_of_reach),
    ("77-150-20c0-150v0", "Anselm", kept_off),
    ("77-262-20c0-150v0", "Anselm", kept_off),
    ("77-263-20c0-150v0", "Anselm", out_of_reach),
    ("77-300-20c0-150v0", "Anselm", out_of_reach),
    ("77-150-150c1-150v1", "Bruno", out_of_reach),
  )

  tab = open_paused(link, window: phone)
  tab.click(name)
  expect tab.texts(css(".likeness p"))[1..] == [has_volunteered, reason]
  card = tab.bounding_box(css("dialog"))
  expect card.x >= 0.0 and card.x + card.width <= 320.0
  expect not tab.overflows_horizontally(css("html, dialog"))
}

test "README.md's example opens on Hugo volunteering, and it jumps to him within a second" {
  tab = open("/?year=77-150-150v7")
  expect date(tab)[0] == "Spring, day 1" and marked(tab) == ["Hugo"]
  wait(1s)
  expect news(tab) == to_hugo
}

test "the link to a carol has its volunteer" {
  set_time_limit(6m)
  tab = open_paused("77-150", window: phone)
  volunteer(tab, "Hugo")
  tab.reload()
  tab.click("Hurry")
  wait(130s)
  tab.click("Copy a link to this carol")
  link = (tab.copied() else "").cut_text("?year=").1 else panic("no link")
  expect link == "77-6720-150v7"
  expect notes(tab)[2] == "The day's note goes to Brother Hugo."
  expect notes(open_paused(link, window: phone))[2] == "The day's note goes to Brother Hugo."
  expect notes(open_paused("77-6720", window: phone))[2]
    == "The day's note goes to Brother Dunstan."
}

test "volunteering plays in a look back, and is lost if the year is lived again from before it" {
  set_time_limit(6m)
  tab = open_paused("77-150", window: phone)
  volunteer(tab, "Hugo")
  play_until(tab, "Dawn prayers")
  look_back(tab, "Spring, day 1")
  expect marked(tab).is_empty()
  tab.click("Hugo")
  expect tab.is_visible(role(:dialog, "Brother Hugo")) and not tab.is_visible(button)
  tab.press("escape")
  tab.click("Live it again from here")
  expect tab.has_text(css("dialog"), ": 1 note and 1 order.")
  tab.click("Keep it as it is")

  play_until(tab, "Evening prayers")
  expect news(tab) == "Brother Hugo volunteers to have it next." and marked(tab) == ["Hugo"]
  tab.click("Hugo")
  expect tab.is_visible(has_volunteered) and tab.is_visible(out_of_reach)
  tab.press("escape")
  expect next_jump(tab) == ("Evening prayers", to_hugo) and marked(tab).is_empty()

  look_back(tab, "Spring, day 1")
  tab.click("Live it again from here")
  tab.click("Live it again")
  expect next_jump(tab)
    == ("Evening prayers", "It jumps from Anselm to Dunstan, who says it's no trouble.")
}
