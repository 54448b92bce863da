import ./year { Request }

test "a keepsake gives back the very same year" (seed: u32, meddling: List<(u8, Request)>) {
  set_time_limit(120s)
  var year = Year(seed)
  for (delay, request) in meddling {
    year.order(request)
    year.run_until(min(year.tick + delay, calendar.ticks_per_year))
  }

  expect relive(write(year)) == year
}

test "damaged text gives no year" {
  text = each(
    "",
    "7",
    "x-1",
    "7-6721",
    "7-9-10c0",
    "7-9-5c0-4c1",
    "7-9-5c8",
    "7-9-5m08",
    "7-9-5",
    "7-9-é",
  )
  expect relive(text) is none
}

test "a link that has lost its last digit doesn't move Anselm in Hugo's place" {
  expect relive("1-6720-20c0-900m70") is not none
  expect relive("1-6720-20c0-900m7") is none
}

expect relive("7-480-20c0-100m35")?.choir.seats[5] == :dunstan

// If this fails, then links that people have already sent will play another carol.
test "an old link still plays its carol" {
  year = relive("77-6720-152c3-900m70-2000c2-3500m47-5200c6") else panic("not a year")
  initials = year.carol().map(note => note.who.called.first_bytes(1))
  expect initials.join("") == "AAHHEFF" + "DDFBAAC" + "FAAEEDA" + "ACFGGHG"
}
