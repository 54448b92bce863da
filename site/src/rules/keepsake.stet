// A year as a short piece of text, for a link or a reload. It has the seed, the tick and then each
// order, so "7-480-20c0-100m35" cures the first brother at tick 20 and later moves the fourth.
// With "-150v7" after that, the eighth volunteers.
import ./calendar { Tick }
import ./cast { brothers }
import ./grounds { Stall }
import ./year { Order, Request, Year }

pub fn write(year: Year) -> Text {
  var text = "{year.seed}-{year.tick}"
  for order in year.orders { text.add("-{write_order(order)}") }
  text
}

pub fn has_seed(text: Str, seed: Int) -> Bool { text.starts_with("{seed}-") }

fn write_order(order: Order) -> Text {
  match order.request {
    :cure(patient) => "{order.tick}c{Int(patient)}"
    :move(brother, stall) => "{order.tick}m{Int(brother)}{stall}"
    :volunteer(brother) => "{order.tick}v{Int(brother)}"
  }
}

// The year is rebuilt a tick at a time, so no text can make one that breaks the rules.
pub fn parse(text: Str) -> Year? {
  parts = text.split('-').list()
  [seed, tick, ..] = parts else return none
  end = try Tick.of(try tick.parse_digits(10))
  var year = Year(try seed.parse_digits(10))
  for part in parts[2..] {
    order = try read_order(part)
    if not (year.tick <= order.tick <= end) { return none }
    year.run_until(order.tick)
    year.order(order.request)
  }

  year.run_until(end)
  year
}

fn read_order(text: Str) -> Order? {
  // Nothing that's missing from a damaged order is guessed at.
  claim if result is some(found) { write_order(found) == text }

  letter = try "cmv".bytes.first_where(letter => text.has(letter))
  (time, some(rest)) = text.cut(letter) else return none
  tick = try Tick.of(try time.parse_digits(10))
  number = try rest.parse_digits(10)
  request: Request = match letter {
    'c' => :cure(try brothers.get(number))
    'm' => :move(try brothers.get(number / 10), try Stall.of(number % 10))
    else => :volunteer(try brothers.get(number))
  }

  order = Order { tick, request }
  if write_order(order) == text { order } else { none }
}
