import codec
import random
import sha256
import ../helpers { year_of }

test "a keepsake gives back the very same year" (seed: u32, meddling: List<(u8, Request)>) {
  set_time_limit(120s)
  var year = Year(seed)
  for (delay, request) in meddling {
    year.order(request)
    year.run_until(min(year.tick + delay, calendar.ticks_per_year))
  }

  expect parse(write(year)) == year
}

test "damaged text gives no year" {
  text = each(
    "",
    "7",
    "x-1",
    "7-6721",
    "7-9-10c0",
    "7-9-5c0-4c1",
    "7-9-5c8",
    "7-9-5m08",
    "7-9-5",
    "7-9-5v",
    "7-9-5v8",
    "7-9-5v07",
    "7-9-5v1c1",
    "7-9-é",
  )
  expect parse(text) is none
}

test "a link that has lost its last digit doesn't move Anselm in Hugo's place" {
  expect parse("1-6720-20c0-900m70") is not none
  expect parse("1-6720-20c0-900m7") is none
}

expect parse("7-480-20c0-100m35")?.choir.seats[5] == :dunstan
expect parse("7-150-150v7")?.volunteer == :hugo

// If this fails, then links that people have already sent will play another carol.
test "an old link still plays its carol" {
  year = year_of("77-6720-152c3-900m70-2000c2-3500m47-5200c6")
  initials = year.carol().map(note => note.who.called.first_bytes(1))
  expect initials.join("") == "AAHHEFF" + "DDFBAAC" + "FAAEEDA" + "ACFGGHG"
}

// The same goes for this one, whose links crowd their orders round each season's end.
test "a hundred old links still have every hiccup, jump, cure and note where it was" {
  set_time_limit(120s)
  var story = ""
  for seed in 0..100 {
    var link = "{seed}-6720", rng = random.new(seed)
    for tick in 0..6720 {
      if rng.below(if (tick + 30) % 1680 < 40 { 10 } else { 300 }) > 0 { continue }
      brother = rng.below(8)
      link.add(
        if rng.chance(0.7) { "-{tick}c{brother}" } else { "-{tick}m{brother}{rng.below(8)}" }
      )
    }

    year = year_of(link)
    for hiccup in year.score.heard + year.carol() {
      story.add("{hiccup.tick} {hiccup.who.name} {hiccup.loudness},")
    }

    for jump in year.outbreak.jumps {
      story.add("{jump.tick} {jump.giver.name} {jump.taker.name},")
    }

    for dose in year.doses { story.add("{dose.tick} {dose.patient.name},") }
  }

  expect codec.hex(sha256.sha256(story)).first_bytes(16) == "caa458f7018e165f"
}
