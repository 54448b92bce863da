import ../helpers { year_of }
import ./keepsake
import ./work

fn year_at(seed: Int, tick: Tick) -> Year {
  var year = Year(seed)
  year.run_until(tick)
  year
}

fn Year.sufferers(self) -> List<Who> { @outbreak.cases.map(case => case.who) }

test "one brother hiccups at dawn prayers, and by evening his neighbor has it" (seed: u32) {
  dawn = year_at(seed, 31)
  expect dawn.score.heard.map(hiccup => hiccup.who) == [:anselm]

  evening = year_at(seed, 181)
  [:anselm, neighbor] = evening.sufferers() else panic("it should have jumped just once")
  expect (evening.choir.stall_of(neighbor) - evening.choir.stall_of(:anselm)).abs() == 1
}

test "left alone, it spoils the sowing, the picking and the shoveling, and never bothers the goose" {
  set_time_limit(120s)
  year = year_at(each(0..40), ticks_per_year)
  expect not work.slips(year.score.heard, :anselm, :spring).is_empty()
  expect not work.slips(year.score.heard, :edmund, :autumn).is_empty()
  expect not work.slips(year.score.heard, :godric, :winter).is_empty()
  expect year.outbreak.jumps.all(jump => jump.taker != :goose)
  expect Set.of(year.carol().map(note => note.who)).size >= 5
}

test "the goose takes it when the last brother is cured, earns a note and passes it back" (
  seed: u32,
) {
  var year = year_at(seed, 20)
  year.order(:cure(:anselm))
  year.order(:cure(:anselm))
  year.run_until(60)
  expect year.sufferers() == [:goose] and year.doses.size == 1
  year.run_until(479)
  expect year.carol()[0].who == :goose
  expect not year.outbreak.has(:goose)
}

test "the neighbor doesn't hiccup until the jump has landed on him" (seed: u32) {
  year = year_at(seed, 181)
  jump = year.outbreak.jumps[0]
  expect year.score.heard.first_where(hiccup => hiccup.who == jump.taker)?.tick == jump.tick + 16
}

test "moving a brother changes who catches it" (seed: u32, neighbor: Brother) {
  if neighbor == :anselm { return }
  var year = year_at(seed, 100)
  year.order(:move(:anselm, 0))
  year.order(:move(neighbor, 1))
  year.run_until(181)
  expect year.sufferers() == [:anselm, neighbor]
}

test "a cure keeps it off a brother who is well, for a day" {
  var year = year_at(1, 100)
  year.order(:move(:anselm, 0))
  year.order(:move(:bruno, 1))
  year.order(:cure(:bruno))
  year.run_until(239)
  expect year.sufferers() == [:anselm]
  year.run_until(240 + 181)
  expect year.outbreak.has(:bruno)
}

test "however one meddles, every cure arrives and no note in ink changes" (
  seed: u32,
  meddling: List<(u8, Request)>,
) {
  set_time_limit(120s)
  var year = Year(seed)
  for (delay, request) in meddling {
    inked = year.carol()
    year.run_until(min(year.tick + delay, ticks_per_year - 400))
    year.order(request)
    expect year.carol()[..inked.size] == inked
  }

  year.run_until(year.tick + 400)
  expect year.waiting.is_empty()
}

test "a brother who's moved at any hour is standing in that stall by the next day's evening prayers" (
  seed: u32,
  tick: Tick,
  brother: Brother,
  stall: Stall,
) {
  set_time_limit(120s)
  var year = year_at(seed, tick % (ticks_per_year - 240))
  year.order(:move(brother, stall))
  year.run_until((year.tick / 240 + 1) * 240 + 152)
  expect year.whereabouts.place_of(brother) == grounds.Place { x: 534 + 76 * stall, y: 540 }
}

// Generated lists of orders mostly run out in spring, so this goes on meddling until the feast.
test "meddled with all year, cures come within a day, nobody is whisked about, and a link holds" (
  seed: u32,
) {
  set_time_limit(120s)
  var year = Year(seed), rng = random.new(seed), offered_at = List.filled(8, 0)
  ticks_between_orders = [3, 25, 200][seed % 3]
  while not year.is_over() {
    if rng.below(ticks_between_orders) == 0 {
      brother = brothers[rng.below(8)]
      if not year.is_waiting(brother) { offered_at[Int(brother)] = year.tick }
      year.order(if rng.chance(0.5) { :cure(brother) } else { :move(brother, rng.below(8)) })
      if seed % 2 == 1 and rng.chance(0.5) { year.order(:volunteer(brothers[rng.below(8)])) }
    }

    before = year.whereabouts
    year.step()
    expect year.waiting.all(offer => year.tick - offered_at[Int(offer.patient)] < 240)
    expect Who.all.all(who => {
      (from, to) = (before.place_of(who), year.whereabouts.place_of(who))
      F64(to.x - from.x).hypot(F64(to.y - from.y)) < 60.0 and 100 < to.x < 1500 and 300 < to.y < 900
    })
  }

  expect keepsake.parse(keepsake.write(year)) == year
}

fn Year.catches(self) -> List<(Int, Who, Bool)> {
  @outbreak.jumps.map(jump => (Int(jump.tick), jump.taker, jump.was_volunteered))
}

// Year 77's choir is Godric, Bruno, Felix, Cuthbert, Edmund, Hugo, Anselm and Dunstan.
test "a volunteer who's out of reach waits, and the hiccup goes where it would have" {
  year = year_of("77-204-150v1")
  expect year.volunteer == :bruno and year.outbreak == year_of("77-204").outbreak
  expect year_of("77-252-150v1-204m15").catches() == [(156, :dunstan, false), (252, :bruno, true)]
}

test "a cure keeps it off a volunteer for a day, and then he has his turn" {
  expect year_of("77-395-100c7-150v7").volunteer == :hugo
  expect year_of("77-396-100c7-150v7").catches().last() == (396, :hugo, true)
}

test "the year's very first hiccup jumps to a volunteer" {
  expect year_of("77-12-0v7").catches() == [(12, :hugo, true)]
}

test "volunteering is no order if he has the hiccup, is the volunteer already or is at the feast" {
  expect keepsake.write(year_of("77-150-150v7-150v0-150v7")) == "77-150-150v7"
  expect year_of("77-6720-6720v{each(0..8)}").orders.is_empty()
}

test "nobody is the volunteer once the feast begins" {
  expect year_of("77-6719-6719v7").volunteer == :hugo
  expect year_of("77-6720-6719v7").volunteer is none
}

// Who should catch it as a volunteer from this hiccup, in the README's words.
fn due_to_catch(volunteer: Brother, hiccup: Hiccup, year: Year) -> Bool {
  (a, b) = (year.whereabouts.place_of(hiccup.who), year.whereabouts.place_of(volunteer))
  F64(a.x - b.x).hypot(F64(a.y - b.y)) <= 120.0
    and year.doses.all(dose => dose.patient != volunteer or hiccup.tick - dose.tick > 240)
}

test "all year, each tick goes as it would with no volunteer, but for the one jump to him" (
  seed: u32,
) {
  set_time_limit(120s)
  var year = Year(seed), rng = random.new(seed), expected: Brother? = none, turns = 0
  while not year.is_over() {
    if rng.chance(0.02) {
      brother = brothers[rng.below(8)]
      request: Request = match rng.below(6) {
        0 => :cure(brother)
        1 => :move(brother, rng.below(8))
        else => :volunteer(brother)
      }

      year.order(request)
      if request is :volunteer(_) and not year.outbreak.has(brother) { expected = brother }
    }

    var without = Year { ..year, volunteer: none }
    (had_it, caught) = (year.sufferers(), year.catches())
    year.step()
    without.step()
    hiccup = without.score.heard.last_where(heard => heard.tick == year.tick)
    if expected is some(volunteer)
        and hiccup is some(heard)
        and due_to_catch(volunteer, heard, year) {
      expect year.score == without.score and year.sufferers() == had_it + [volunteer]
      expect year.catches() == caught + [(year.tick, volunteer, true)]
      expect year.outbreak.jumps.last()?.giver == heard.who
      expected = none
      turns += 1
    } else {
      expect Year { ..year, volunteer: none } == without
    }

    expect year.volunteer == if year.is_over() { none } else { expected }
  }

  expect turns > 0
}
