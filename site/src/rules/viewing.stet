// A year that's being watched, and any look back at it.
import ./calendar { ticks_per_day }
import ./performance { gathering_length }
import ./playback { Pace, Playback }
import ./retelling { as_it_was, is_moment_of, marked_at }
import ./score { Hiccup }
import ./year { Request, Year, keeps_its_ink }

// While there's a `past`, that's on the screen and `today` waits.
pub type Viewing { pub readonly today: Playback, pub readonly past: Playback? = none }
  claim if @past is some(past) {
    is_moment_of(past.year, @today.year) and past.year.tick < @today.year.tick
  }
  // Nothing that's done while looking back changes the year, short of living it again.
  claim every pub method except [live_again] {
    if old @past is not none { @today.year == old @today.year }
  }
  // Nothing else ever loses an order, or changes a note that's in ink.
  claim every pub method except [live_again] {
    (old @today.year.orders).is_prefix_of(@today.year.orders)
      and keeps_its_ink(old @today.year, @today.year)
  }

pub fn Viewing.new(take year: Year) -> Viewing { Viewing { today: Playback(year) } }

pub fn Viewing.shown(self) -> read Playback {
  if @past is some(past) { past } else { @today }
}

pub fn Viewing.marked(self) -> Hiccup? { marked_at(@today.year, try @past?.year.tick) }

// The notes that were inked after the moment on the screen.
pub fn Viewing.later_notes(self) -> List<Hiccup> {
  @today.year.carol()[@shown().year.carol().size..]
}

pub fn Viewing.look_back(edit self, day: Int) {
  require 0 <= day < @today.year.carol().size
  claim identical(@today, old @today) and @past?.year.tick == day * ticks_per_day

  @past = Playback(as_it_was(@today.year, day * ticks_per_day))
}

pub fn Viewing.back_to_today(edit self) {
  claim identical(@today, old @today) and @past is none

  @past = none
}

// The past ends when it catches up with today. If that's the feast, it goes back to its start.
pub fn Viewing.advance(edit self, seconds: F64, pace: Pace) {
  claim if old @past is not none and not @today.year.is_over() { identical(@today, old @today) }

  if edit @past is some(past) {
    past.replay(@today.year, seconds, pace)
    if past.year.tick < @today.year.tick { return }
    @past = none
    if @today.year.is_over() { @today.part = 0.0 }
  } else {
    @today.advance(seconds, pace)
  }
}

pub fn Viewing.order(edit self, request: Request) {
  // Whatever is asked for today reaches the year, and nothing else does.
  claim Year.order.calls.size == if old @past is none { 1 } else { 0 }
  claim before Year.order(_, ordered) { ordered == request }

  if @past is none { @today.year.order(request) }
}

// How many inked notes and orders came after the moment on the screen.
pub data Loss { notes: Int, orders: Int }

pub fn Viewing.loss(self) -> Loss {
  (then, now) = (@shown().year, @today.year)
  Loss { notes: now.carol().size - then.carol().size, orders: now.orders.size - then.orders.size }
}

pub fn Viewing.live_again(edit self) {
  spec left = old @today.year
  claim identical(@today, old @shown()) and @past is none

  // It's the same year, with every order up to and including that moment, and none that came later.
  claim is_moment_of(@today.year, left)

  // It loses just as much as was counted beforehand.
  claim @today.year.carol().size == left.carol().size - old @loss().notes
  claim @today.year.orders.size == left.orders.size - old @loss().orders

  if @past.take() is some(past) { @today = past }
}

pub fn Viewing.sing_again(edit self) { @today.part = min(@today.part, gathering_length) }
