import ./grounds { Stall }

test "from any stall, a brother is in time for prayers, work and bed" (stall: Stall) {
  var choir = Choir()
  choir.move(each(Who.anselm, Who.edmund, Who.godric), stall)
  var now = at_first_dawn(choir)

  // The longest walks are on the last days of spring and of winter.
  for day in [6, 27] {
    for tick in day * 240..(day + 1) * 240 {
      walk_brothers(edit now, tick, choir, [])
      if hour_of(tick) is :lauds | :work | :vespers | :night {
        expect brothers.all(brother => now.place_of(brother) == goal_of(brother, tick, choir, []))
      }
    }
  }
}
