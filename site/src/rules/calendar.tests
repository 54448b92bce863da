test "the year runs from dawn prayers in spring to the last night of winter" {
  expect date_of(0) == "Spring, day 1" and hour_of(0) == :lauds
  expect date_of(1679) == "Spring, day 7" and date_of(1680) == "Summer, day 1"
  expect date_of(ticks_per_year) == "Winter, day 7" and hour_of(ticks_per_year) == :coming_down
}

test "every moment of a day is inside its hour" {
  for time in 0..ticks_per_day {
    hour = hour_of(3 * ticks_per_day + time)
    expect hour.starts <= time < hour.ends
  }
}
