// The hiccup's habits: when it strikes, how loudly, and whom it would like to have next. It only
// proposes a jump, and outbreak.stet decides what's allowed.
//
// The year's proofs rest on `first_fit` and on the claims here. The rest is a matter of taste, but
// any change to it changes what old links play.
import random { Rng }
import ./calendar {
  Hour, Season, Tick, day_of, day_of_season, days_per_season, hour_of, season_of, time_of_day,
}
import ./cast { Brother, Who }
import ./choir { Choir }
import ./outbreak { Case, Outbreak, jump_length }
import ./score { Hiccup, Loudness }
import ./work

// Every day's first hiccup comes this far into dawn prayers, which is why no day is without a note.
pub const first_fit = 12

// With this many cases it stops wandering, since more would be hard to follow.
const most_cases = 3
const ticks_between_turns = 5
const incubation = 94

// A new case is quiet while its jump is in the air, and hiccups as soon as that has landed.
pub fn whose_turn(outbreak: Outbreak, seed: Int, tick: Tick) -> Case? {
  claim if result is some(case) { outbreak.has(case.who) }
  claim if time_of_day(tick) == first_fit { result is not none }
  claim if time_of_day(tick) < first_fit { result is none }

  time = time_of_day(tick)
  if time < first_fit or time >= Hour.night.starts { return none }
  if time == first_fit { return outbreak.cases[0] }
  if outbreak.cases.first_where(case => has_just_landed(case, tick)) is some(landed) {
    return landed
  }

  since = time - start_of_fit(seed, tick)
  if since < 0 or since % ticks_between_turns != 0 { return none }
  due = try outbreak.cases.get(since / ticks_between_turns)
  if tick - due.since > jump_length { due } else { none }
}

// The year's first case didn't come by a jump.
fn has_just_landed(case: Case, tick: Tick) -> Bool {
  case.since > 0 and tick - case.since == jump_length + 2
}

// There are four fits a day, and in each one those who have it take turns, oldest case first.
fn start_of_fit(seed: Int, tick: Tick) -> Int {
  var rng = random.stream(seed, -1 - day_of(tick))
  match hour_of(tick) {
    :lauds => first_fit
    :going_out => Hour.going_out.starts + 12
    :work => Hour.work.starts + 8 + rng.below(24)
    else => Hour.vespers.starts + 4
  }
}

// Nobody can outdo a goose.
pub fn loudness(who: Who, edit rng: Rng) -> Loudness {
  claim (result == 100) == (who == :goose)

  if who == :goose { 100 } else { 20 + rng.below(76) }
}

table star_of(season: Season) -> Brother {
  :spring => :anselm
  :summer => :cuthbert
  :autumn => :edmund
  :winter => :godric
}

// What the hiccup knows as it looks for someone to jump to.
pub data Outlook { tick: Tick, choir: read Choir, cases: [Case], heard: [Hiccup] }

pub fn Outlook.choose(self, case: Case, nearby: [Brother], edit rng: Rng) -> Brother? {
  if @tick - case.since < incubation { return none }
  if @toward_star(nearby) is some(brother) { return brother }
  if not @is_restless(case, edit rng) { return none }

  // It likes whoever has been quiet for longest.
  nearby.min_by(brother => @heard.find_last_where(hiccup => hiccup.who == brother) else -1)
}

// The newest case always tries a neighbor at evening prayers, so the hiccup keeps traveling.
fn Outlook.is_restless(self, case: Case, edit rng: Rng) -> Bool {
  if @cases.size >= most_cases { return false }
  match hour_of(@tick) {
    :vespers => @cases.last() == case
    :work => rng.chance(0.3)
    else => false
  }
}

// Until it has spoiled the season's chief job, it works along the choir toward the brother who does
// that. It goes a stall each evening, and another at dawn if it's running late.
fn Outlook.toward_star(self, nearby: [Brother]) -> Brother? {
  star = star_of(season_of(@tick))
  if not work.slips(@heard, star, season_of(@tick)).is_empty() { return none }
  sufferers = @cases.filter_map(case => Brother.of(case.who))
  gap = try sufferers.map(brother => @choir.stalls_apart(brother, star)).min()
  is_late = gap + day_of_season(@tick) >= days_per_season - 1
  if hour_of(@tick) != :vespers and not (is_late and hour_of(@tick) == :lauds) { return none }
  nearby.first_where(brother => @choir.stalls_apart(brother, star) < gap)
}
