import random
import ../helpers { year_of }
import ./cast { Brother, brothers }

fn lines_of(text: Str, day: Int) -> List<Text> {
  entries_for(year_of(text), day).map(entry => entry.words)
}

test "a day of cures is told in order" {
  expect lines_of("1-239-20c0-100c3", 0) == [
    "Brother Anselm hiccups at dawn prayers. Nobody mentions it.",
    "Agnes the goose is sent to Brother Anselm.",
    "Brother Anselm accepts a sip of well water, and is cured.",
    "Anselm was the last to have it, so the goose takes it.",
    "Agnes the goose is sent to Brother Dunstan.",
    "Brother Dunstan accepts a sip of well water, to be on the safe side.",
    "The goose hands it on to Hugo, who thanks her.",
    "The day's note goes to Agnes the goose.",
  ]
}

test "cures from two seasons wait in one line, and each brother gets his own" {
  expect lines_of("77-3480-3359c1-3359c2-3360c5", 14).filter(line => line.contains("accepts")) == [
    "Brother Bruno accepts a spoonful of honey, to be on the safe side.",
    "Brother Cuthbert accepts a spoonful of honey, and is cured.",
    "Brother Felix accepts a bite of sour apple, and is cured.",
  ]
}

// Plays a whole year, in which the cures crowd round each season's end. It also gives each cure
// that was taken up, in the words that the card had for it.
fn year_of_cures(seed: Int) -> (Year, List<(Brother, Text)>) {
  var year = Year(seed), rng = random.new(seed), offered = List<(Brother, Text)>()
  while not year.is_over() {
    while rng.chance(if (year.tick + 30) % 1680 < 40 { 0.1 } else { 0.003 }) {
      (brother, earlier) = (brothers[rng.below(8)], year.orders.size)
      year.order(:cure(brother))
      if year.orders.size > earlier { offered.push((brother, Season.all[year.tick / 1680].cure)) }
    }

    year.step()
  }

  (year, offered)
}

fn all_lines(year: Year) -> List<Text> {
  List.filled_by(28, day => day).flat_map(day => entries_for(year, day)).map(entry => entry.words)
}

test "by the feast, each cure has been accepted as offered or put by, just once and in order" (
  seed: u32,
) {
  set_time_limit(120s)
  (year, offered) = year_of_cures(seed)
  lines = all_lines(year)
  accepted = lines.filter(line => line.contains("accepts"))
  for i, line in accepted {
    (brother, cure) = offered[i]
    expect line.cut(',').0 == "Brother {brother.called} accepts {cure}"
  }

  put_by = offered[accepted.size..].map(((brother, _)) => {
    "Brother {brother.called}'s cure is put by until after the feast."
  })

  expect lines.filter(line => line.contains("put by")) == put_by
  expect lines[lines.size - put_by.size..] == put_by
}

test "nothing is put by if nothing was offered, or before the feast" {
  expect not lines_of(each("77-6720", "77-6719-6719c0"), 27).any(line => line.contains("put by"))
}

test "a day ends with whoever has slept it off, oldest case first" {
  expect lines_of("77-4900", 2).ends_with([
    "The day's note goes to Brother Dunstan.",
    "Brother Anselm has slept it off.",
    "Brother Dunstan has slept it off.",
  ])
}

test "neither a brother who's cured nor the goose is said to have slept it off" {
  expect not lines_of("77-6720-20c0", each(0, 1)).any(line => line.contains("slept"))
}

test "all year, just the brothers who lose it without a cure are said to sleep it off" (seed: u32) {
  set_time_limit(120s)
  var year = Year(seed), rng = random.new(seed), expected = List<Text>()
  while not year.is_over() {
    if rng.chance(0.003) { year.order(:cure(brothers[rng.below(8)])) }
    oldest_first = year.outbreak.cases.sorted_by(case => case.since).map(case => case.who)
    year.step()
    for who in oldest_first {
      is_cured = year.doses.any(dose => dose.patient == who and dose.tick == year.tick)
      if who == :goose or is_cured or year.outbreak.has(who) { continue }
      expected.push("Brother {who.called} has slept it off.")
    }
  }

  expect all_lines(year).filter(line => line.contains("slept")) == expected
}

test "at dawn the news has yesterday's note, even the goose's, unless something came after it" {
  (link, news) = each(
    ("77-240-20c0", "Yesterday's note went to Agnes the goose."),
    ("77-720", "Brother Dunstan has slept it off."),
    ("77-480-444m70", "Brother Hugo is given stall 1."),
  )
  expect latest(year_of(link)) == news
}

test "only the jump that he volunteered for is told as that, though he catches it again" {
  lines = all_lines(year_of("77-6720-150v7"))
  expect lines.filter(line => line.contains("volunteer")) == [
    "Brother Hugo volunteers to have it next.",
    "It jumps from Anselm to Hugo, who had volunteered.",
  ]

  expect lines.count(line => line.contains("to Hugo,")) > 1
}
