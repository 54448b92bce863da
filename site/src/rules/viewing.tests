import random
import ../helpers { viewing_of, year_of }
import ./cast { brothers }
import ./keepsake

// Gives the orders that a meddler would at this tick. They crowd round each dawn, often several at
// once.
fn meddle(edit year: Year) {
  var rng = random.stream(year.seed + 1, year.tick)
  while rng.chance(if (year.tick + 1) % 240 < 3 { 0.4 } else { 0.005 }) {
    brother = brothers[rng.below(8)]
    year.order(if rng.chance(0.5) { :cure(brother) } else { :move(brother, rng.below(8)) })
    if rng.chance(0.5) { year.order(:volunteer(brothers[rng.below(8)])) }
  }
}

fn meddle_until(edit year: Year, tick: Int) {
  while year.tick < tick {
    year.step()
    meddle(edit year)
  }
}

fn meddled(seed: Int, tick: Int) -> Year {
  var year = Year(seed)
  meddle(edit year)
  meddle_until(edit year, tick)
  year
}

test "each moment of a look back is the very year that was lived then, and today waits" (
  seed: u32,
) {
  set_time_limit(120s)
  var rng = random.new(seed)
  today = meddled(seed, min(204 + rng.below(9000), 6720))
  day = rng.below(today.carol().size)
  var viewing = Viewing(today), lived = meddled(seed, day * 240)
  viewing.look_back(day)
  while viewing.past is not none {
    meddle_until(edit lived, viewing.shown().year.tick)
    expect viewing.shown().year == lived
    viewing.order(:cure(:hugo))
    viewing.advance(0.25 * rng.float(), Pace.all[rng.below(3)])
  }

  expect viewing.today == Playback(today)
}

test "going back or catching up returns to the moment that was left, but restarts a feast" {
  (link, caught_up_at) = each(("77-210", 211.5), ("77-6720", 6720.0))
  var viewing = viewing_of(link)
  viewing.advance(0.125, :amble)
  (left, last_day) = (viewing.today, viewing.today.year.carol().size - 1)
  viewing.look_back(last_day)
  viewing.back_to_today()
  expect viewing.shown() == left
  viewing.look_back(last_day)
  viewing.advance(100.0, :hurry)
  expect viewing.past is none and viewing.shown().now().is_near(caught_up_at, 0.001)
}

// Looks back in a hurry until a tick, and gives each hiccup that's marked, with its seconds.
fn marks(link: Str, day: Int, until: Int) -> Map<Hiccup, F64> {
  var viewing = viewing_of(link), found = Map<Hiccup, F64>()
  viewing.look_back(day)
  while viewing.shown().year.tick < until {
    if viewing.marked() is some(hiccup) { found.get_or_insert(hiccup, 0.0) += 0.01 }
    viewing.advance(0.01, :hurry)
  }

  found
}

test "of two hiccups that are as loud, just the earlier is marked, and it goes at an amble" {
  marked = marks("77-4900", 8, 2160)
  [winner] = marked.keys() else panic("there should be one mark")
  expect winner.who == :hugo and calendar.hour_of(winner.tick) == :going_out
  expect marked.values()[0].is_near(16.0 / 12.0, 0.02)
  expect year_of("77-2160").score.heard.any(other => {
    other.who == :edmund and other.tick >= 1920 + 152 and other.loudness == winner.loudness
  })
}

test "the goose's first honk is marked, and a hiccup whose note is only penciled isn't" {
  year = year_of("77-440-20c0")
  honks = year.score.heard.filter(hiccup => hiccup.who == :goose)
  expect year.score.notes.size == 2 and marks("77-440-20c0", 0, 440).keys() == honks[..1]
}

test "lived again from any moment, it loses what was counted, and the same orders bring that back" (
  seed: u32,
) {
  set_time_limit(120s)
  var rng = random.new(seed)
  left = meddled(seed, min(204 + rng.below(9000), 6720))
  var viewing = Viewing(left)
  viewing.look_back(rng.below(left.carol().size))
  viewing.advance(F64(rng.below(3)) * 8.0 * rng.float(), :trot)
  (moment, loss) = (viewing.shown().year.tick, viewing.loss())
  viewing.live_again()

  var year = copy viewing.today.year
  expect viewing.past is none and year == meddled(seed, moment)
  expect loss.orders == left.orders.count(order => order.tick > moment)
  expect loss.notes == left.carol().count(note => note.tick / 240 * 240 + 204 > moment)
  expect keepsake.parse(keepsake.write(year)) == year
  meddle_until(edit year, left.tick)
  expect year == left
}
