// With so few steps, two tellings often agree for a while.
type Step = tick | day | cure | volunteer
type Steps = List<Step> where it.size <= 6

fn after(take year: Year, steps: [Step]) -> Year {
  for step in steps {
    match step {
      :tick => year.step()
      :day => year.run_until(year.tick + 240)
      :cure => year.order(:cure(:anselm))
      :volunteer => year.order(:volunteer(:hugo))
    }
  }

  year
}

test "playing on and giving orders always makes a later moment" (before: Steps, since: Steps) {
  saved = after(Year(77), before)
  expect is_later_moment(after(saved, since), saved)
}

test "a later moment has every note, order and hiccup" (shared: Steps, one: Steps, other: Steps) {
  start = after(Year(77), shared)
  (year, saved) = (after(start, one), after(start, other))
  if not is_later_moment(year, saved) { return }
  expect year.carol()[..saved.carol().size] == saved.carol()
  expect year.orders[..saved.orders.size] == saved.orders
  expect year.score.heard[..saved.score.heard.size] == saved.score.heard
}

expect not is_later_moment(after(Year(78), [:day]), Year(77))
expect not is_later_moment(Year(77), after(Year(77), [:tick]))
