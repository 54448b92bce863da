// Plays a year against the clock, and fills in the motion between its ticks.
import ./calendar { Hour }
import ./cast { Who }
import ./grounds { Whereabouts }
import ./outbreak { jump_length }
import ./retelling { is_moment_of, marked_at, retell }
import ./year { Year }

pub const ticks_per_second = 12.0

// A jump lasts long enough to be seen.
claim F64(jump_length) >= ticks_per_second

pub table Pace | title: Str | rate: F64 {
  amble        | "Amble"    | 1.0
  trot         | "Trot"     | 3.0
  hurry        | "Hurry"    | 8.0
}

// `before` is where everyone was a tick ago, and `part` is how much of a tick has passed since the
// last. Once the year is over, `part` goes on growing, and times the feast.
pub data Playback { year: Year, before: Whereabouts, part: F64 = 0.0 }

pub fn Playback.new(take year: Year) -> Playback { Playback { before: year.whereabouts, year } }

pub fn Playback.advance(edit self, seconds: F64, pace: Pace) {
  var left = seconds
  while @reach_next_tick(edit left, @rate_at(pace)) { @year.step() }
}

// The same for a moment of today's past, which goes no further than today.
pub fn Playback.replay(edit self, today: Year, seconds: F64, pace: Pace) {
  proved require is_moment_of(@year, today)
  claim is_moment_of(@year, today)

  var left = seconds
  while @year.tick < today.tick and @reach_next_tick(edit left, @rate_of_replay(today, pace)) {
    retell(edit @year, today, @year.tick + 1)
  }
}

// Spends `seconds` on the way to the next tick, and gives false if they run out first.
fn Playback.reach_next_tick(edit self, edit seconds: F64, rate: F64) -> Bool {
  speed = ticks_per_second * rate
  until_tick = (1.0 - @part) / speed
  if seconds < until_tick or @year.is_over() {
    @part += seconds * speed
    return false
  }

  seconds -= until_tick
  @part = 0.0
  @before = @year.whereabouts
  true
}

fn Playback.rate_of_replay(self, today: Year, pace: Pace) -> F64 {
  claim if marked_at(today, @year.tick) is not none
      or any jump in @year.outbreak.jumps { @year.tick - jump.tick < jump_length } {
    0.5 <= result <= 1.0
  }

  @rate_at(if marked_at(today, @year.tick) is none { pace } else { :amble })
}

// Nobody should miss a jump, or hear the carol gabbled, because they were in a hurry.
fn Playback.rate_at(self, pace: Pace) -> F64 {
  claim if @year.is_over()
      or any jump in @year.outbreak.jumps { @year.tick - jump.tick < jump_length } {
    0.5 <= result <= 1.0
  }

  is_jumping = not @year.outbreak.in_the_air(@year.tick).is_empty()
  rate = if is_jumping or @year.is_over() { Pace.amble.rate } else { pace.rate }

  // The first dawn goes at half speed, to let the eye find the choir.
  if @year.tick < Hour.lauds.ends { rate / 2.0 } else { rate }
}

pub fn Playback.now(self) -> F64 { F64(@year.tick) + @part }

pub fn Playback.velocity_of(self, who: Who) -> (Int, Int) {
  (from, to) = (@before.place_of(who), @year.whereabouts.place_of(who))
  (to.x - from.x, to.y - from.y)
}

pub fn Playback.position_of(self, who: Who) -> (F64, F64) {
  (from, to) = (@before.place_of(who), @year.whereabouts.place_of(who))
  part = min(@part, 1.0)
  (F64(from.x) + F64(to.x - from.x) * part, F64(from.y) + F64(to.y - from.y) * part)
}
