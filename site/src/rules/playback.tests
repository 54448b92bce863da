test "a day takes twenty seconds at any frame rate, but the first dawn counts double" {
  frames = each(7, 1200)
  var playback = Playback(Year(1))
  for _ in 0..frames { playback.advance((20.0 + 32.0 / 12.0) / F64(frames), :amble) }
  expect playback.now().is_near(240.0, 0.001)
}

test "a hurry slows to an amble for as long as a jump is in the air" {
  var playback = Playback(Year(1))

  // The first jump is at tick 156, and a hurry is 96 ticks a second.
  playback.advance((156.0 + 32.0) / 96.0 + 1.0, :hurry)
  expect playback.now().is_near(168.0, 0.001)
  playback.advance(2.0 / 12.0 + 0.5, :hurry)
  expect playback.now().is_near(218.0, 0.001)
}

test "a jump on the first dawn takes as long in a hurry as at an amble" {
  pace = each(Pace.amble, Pace.trot, Pace.hurry)
  var year = Year(1)
  year.run_until(15)
  year.order(:cure(:anselm))
  year.step()
  expect year.outbreak.jumps.map(jump => jump.tick) == [16]
  var playback = Playback(year)
  playback.advance(2.0, pace)
  expect playback.now().is_near(28.0, 0.001)
}

test "between two ticks, everyone is drawn on the way from where they were to where they are" {
  var playback = Playback(Year(1)), earlier = Year(1)

  // This is a quarter of a tick after tick 50, when they're all on their way to work.
  playback.advance((32.0 + 50.25) / 12.0, :amble)
  earlier.run_until(49)
  for who in Who.all {
    (from, to) = (earlier.whereabouts.place_of(who), playback.year.whereabouts.place_of(who))
    (x, y) = playback.position_of(who)
    expect x.is_near(F64(3 * from.x + to.x) / 4.0, 0.001)
    expect y.is_near(F64(3 * from.y + to.y) / 4.0, 0.001)
  }

  (across, down) = playback.velocity_of(:edmund)
  expect across > 0 and down > 0
}
