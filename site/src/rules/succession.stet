// When one year can take another's place with nothing lost.
import ./retelling { is_moment_of }
import ./year { Year }

// Whether `year` is `saved`, or has come of playing on from there and giving orders.
pub fn is_later_moment(year: Year, saved: Year) -> Bool {
  // No order and no inked day is missing from it, and nothing was ordered that could change a note.
  claim if result {
    year.seed == saved.seed
      and saved.orders.is_prefix_of(year.orders)
      and saved.carol().size <= year.carol().size
      and every i in saved.orders.size..year.orders.size { year.orders[i].tick >= saved.tick }
  }

  // A year can always take the place of its own past.
  claim if is_moment_of(saved, year) { result }

  later_orders = year.orders.strip_prefix(saved.orders) else return false
  year.seed == saved.seed
    and year.tick >= saved.tick
    and later_orders.all(order => order.tick >= saved.tick)
}
