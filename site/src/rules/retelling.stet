// A year's past. Nothing of it is stored, since it can be told again from the seed and the orders.
import ./calendar { Tick, day_of }
import ./score { Hiccup }
import ./year { Year }

// The hiccup that won a note is marked for this many ticks.
pub const mark_length = 16

// `past` has today's seed, and just those of today's orders that had been given by then.
pub spec fn is_moment_of(past: Year, today: Year) -> Bool {
  past.seed == today.seed
    and past.tick <= today.tick
    and past.orders.is_prefix_of(today.orders)
    and every i in 0..today.orders.size {
      (i < past.orders.size) == (today.orders[i].tick <= past.tick)
    }
}

pub fn as_it_was(today: Year, tick: Tick) -> Year {
  require tick <= today.tick
  claim result.tick == tick and is_moment_of(result, today)

  var past = Year(today.seed)
  retell(edit past, today, tick)
  past
}

// Brings `past` on to a later tick, with each order at its moment.
pub fn retell(edit past: Year, today: Year, until: Tick) {
  proved require past.seed == today.seed and past.tick <= until <= today.tick
  proved require past.orders.is_prefix_of(today.orders)
  claim past.tick == until and is_moment_of(past, today)

  for i in past.orders.size..today.orders.size {
    order = today.orders[i]
    if order.tick > until { break }
    past.run_until(order.tick)
    past.order(order.request)
    if past.orders.get(i) != order { panic("an order does what it did the first time") }
  }

  past.run_until(until)
}

// The hiccup to mark at a tick of the past.
pub fn marked_at(today: Year, tick: Tick) -> Hiccup? {
  // Each inked note's hiccup is marked as it happens, and no other is.
  claim every note in today.carol() { note.tick != tick or result == note }
  claim if result is some(marked) {
    today.carol().has(marked) and marked.tick <= tick < marked.tick + mark_length
  }

  note = try today.carol().get(day_of(tick))
  if 0 <= tick - note.tick < mark_length { note } else { none }
}
