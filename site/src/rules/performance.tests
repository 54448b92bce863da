import ./year { Request }

// Watches a year a tick at a time, and keeps its own record of who was loudest each day.
fn watch(edit year: Year, meddling: [(u8, Request)]) -> List<Who> {
  var loudest = List.filled(28, (0, Who.goose))
  for tick in 1..=6720 {
    for (moment, request) in meddling {
      if Int(moment) * 26 == tick { year.order(request) }
    }

    year.step()
    hiccup = year.score.heard.last() else continue
    day = hiccup.tick / 240
    if hiccup.loudness > loudest[day].0 { loudest[day] = (hiccup.loudness, hiccup.who) }
  }

  loudest.map(winner => winner.1)
}

test "the choir sings the year that was watched, twice through" (
  seed: u32,
  meddling: List<(u8, Request)>,
) {
  set_time_limit(120s)
  var year = Year(seed)
  watched = watch(edit year, meddling)
  expect beats[..56].flat_map(beat => beat.part.singers(year)) == watched + watched
}

test "they take turns, so no beat begins before the last has ended" {
  for i in 1..beats.size {
    expect beats[i - 1].start + beats[i - 1].length <= beats[i].start
  }
}
