// One year at the abbey, a tick at a time. The same seed and the same orders give the same year.
import random { Rng }
import ./calendar {
  Hour, Season, Tick, day_of, days_per_year, season_of, ticks_per_day, ticks_per_year, time_of_day,
}
import ./cast { Brother, Who, brothers }
import ./choir { Choir }
import ./grounds { Stall, Whereabouts, are_close }
import ./mischief { Outlook, first_fit }
import ./outbreak { Case, Outbreak, is_fairly_caught, is_truly_recorded }
import ./routine
import ./score { Hiccup, Score }

part year_specs

// The goose stays this long with each patient.
pub const visit_length = 16

// A cure keeps the hiccup off for this long.
const cure_lasts = 240

// What the person who is watching can ask for.
pub type Request = cure(Brother) | move(Brother, Stall) | volunteer(Brother)
pub data Order { tick: Tick, request: Request }

// Each season has its own cure, and `season` is the one in which it was offered.
pub data Offer { patient: Brother, season: Season }
pub data Dose { tick: Tick, patient: Brother, season: Season, was_needed: Bool }

// A brother has slept it off.
pub data Recovery { tick: Tick, who: Who }

fn Dose.offer(self) -> Offer { Offer { patient: @patient, season: @season } }

// `waiting` has the cures that the goose has still to bring, and `volunteer` is to have it next.
pub type Year {
  pub readonly seed: Int,
  pub readonly tick: Tick = 0,
  pub readonly choir: Choir,
  pub readonly whereabouts: Whereabouts,
  pub readonly outbreak: Outbreak = Outbreak(),
  pub readonly score: Score = Score(),
  pub readonly orders: List<Order> = [],
  pub readonly waiting: List<Offer> = [],
  pub readonly doses: List<Dose> = [],
  pub readonly recoveries: List<Recovery> = [],
  pub readonly volunteer: Brother? = none,
}
  // No day goes without a note.
  claim @score.notes.size == day_of(@tick) + (if time_of_day(@tick) >= first_fit { 1 } else { 0 })
  // Nothing is heard before its time.
  claim every hiccup in @score.heard { hiccup.tick <= @tick }
  // The orders are listed as they were given.
  claim every order in @orders { order.tick <= @tick }
  claim every later in 0..@orders.size {
    every earlier in 0..later { @orders[earlier].tick <= @orders[later].tick }
  }
  // The goose is as loud as can be, and no brother ever is.
  claim every hiccup in @score.heard { (hiccup.who == :goose) == (hiccup.loudness == 100) }
  // A note that's in ink never changes.
  claim every pub method { keeps_its_ink(old self, self) }
  // A brother who's given the cure no longer has it, and it keeps off him for a day.
  claim every dose in @doses {
    if @tick - dose.tick <= ticks_per_day { not @outbreak.has(dose.patient) }
  }
  // Each cure that was offered has been given as it was offered, or is in line, and never both.
  claim @orders.filter_map(order => order.offer()) == @doses.map(dose => dose.offer()) + @waiting
  // The volunteer is well, and there's none at the feast.
  claim if @volunteer is some(brother) { not @outbreak.has(brother) and @tick < ticks_per_year }
  // Volunteering once never brings a brother the hiccup twice, counting any turn that's to come.
  claim every brother: Brother {
    turns = @outbreak.jumps.count(jump => jump.was_volunteered and jump.taker == brother)
    to_come = if @volunteer == brother { 1 } else { 0 }
    turns + to_come <= @orders.count(order => order.request == :volunteer(brother))
  }
  // Nobody catches it, is heard or is cured except as time passes, so `step` has those claims.
  claim every pub method except [step, run_until] {
    @outbreak == old @outbreak
      and @score == old @score
      and @doses == old @doses
      and @recoveries == old @recoveries
  }
  // Everyone stays in his stall until a move is ordered.
  claim every pub method except [order] {
    @choir == old @choir and @orders == old @orders and @seed == old @seed
  }

pub fn Year.new(seed: Int) -> Year {
  claim result.seed == seed and result.tick == 0
  claim result.orders.is_empty() and result.waiting.is_empty() and result.doses.is_empty()
  claim result.outbreak.cases == [Case { who: :anselm, since: 0 }]
    and result.outbreak.jumps.is_empty()

  var rng = random.new(seed), choir = Choir()
  for seated, brother in brothers { choir.move(brother, rng.below(seated + 1)) }
  Year { seed, choir, whereabouts: routine.at_first_dawn(choir) }
}

pub fn Year.is_over(self) -> Bool { @tick == ticks_per_year }

// The year opens with a brother's hiccup, so the page offers him no cure before it. `order` would
// still accept one, so that a link which has one plays the carol that it always did.
pub fn Year.is_too_soon_to_cure(self, brother: Brother) -> Bool {
  @score.heard.is_empty() and @outbreak.has(brother)
}

pub fn Year.is_waiting(self, brother: Brother) -> Bool {
  @waiting.any(offer => offer.patient == brother)
}

// Whether a cure is keeping it off him.
pub fn Year.is_protected(self, brother: Brother) -> Bool {
  // Nothing else stops the next tick's hiccup from reaching someone who's right there.
  claim result == not @can_reach(brother, brother, @tick + 1)

  @doses.any(dose => dose.patient == brother and @tick - dose.tick < cure_lasts)
}

// The notes that are in ink. Each day's is added at nightfall.
pub fn Year.carol(self) -> List<Hiccup> {
  claim if @is_over() { result == @score.notes and result.size == days_per_year }
  claim every day: Size { (day < result.size) == has_night_fallen(day, @tick) }
  claim result.is_prefix_of(@score.notes)

  // Nobody is given a note for a hiccup that wasn't heard that day, or that was outdone.
  claim every day in 0..result.size {
    @score.heard.has(result[day])
      and day_of(result[day].tick) == day
      and every hiccup in @score.heard {
        if day_of(hiccup.tick) == day { hiccup.loudness <= result[day].loudness }
      }
  }

  is_inked = time_of_day(@tick) >= Hour.night.starts
  @score.notes[..day_of(@tick) + (if is_inked { 1 } else { 0 })]
}

// A request that would change nothing is ignored.
pub fn Year.order(edit self, request: Request) {
  claim identical(@outbreak, old @outbreak) and identical(@score, old @score)
  claim identical(self, Year {
    ..old self,
    choir: @choir,
    waiting: @waiting,
    volunteer: @volunteer,
    orders: @orders,
  })

  claim if @is_over() { identical(self, old self) } else { is_carried_out(request, old self, self) }

  // A link is made from the orders, so they have to be just the requests that changed something.
  claim if @choir == old @choir and @waiting == old @waiting and @volunteer == old @volunteer {
    @orders == old @orders
  } else {
    @orders == old @orders + [Order { tick: @tick, request }]
  }

  if @is_over() { return }
  match request {
    :cure(patient) if @is_waiting(patient) => return
    :cure(patient) => @waiting.push(Offer { patient, season: season_of(@tick) })
    :move(brother, stall) if @choir.stall_of(brother) == stall => return
    :move(brother, stall) => @choir.move(brother, stall)
    :volunteer(brother) if @volunteer == brother or @outbreak.has(brother) => return
    :volunteer(brother) => @volunteer = brother
  }

  @orders.push(Order { tick: @tick, request })
}

// One tick of the year. year_specs.stet says what each claim means.
pub fn Year.step(edit self) {
  claim @tick == min(old @tick + 1, ticks_per_year)
  claim is_fairly_caught(old @outbreak, @outbreak, @whereabouts, @tick)
  claim is_truly_recorded(old @outbreak, @outbreak, @whereabouts, @tick)
  claim is_truly_heard(old self, self)
  claim is_fair_to_volunteer(old self, self, @score.heard.get(old @score.heard.size)?.who, @tick)
  claim is_fairly_dosed(old self, self, @tick)
  claim is_promptly_dosed(old self, self)
  claim is_fair_to_goose(old self, self)
  claim is_fairly_lost(old self, self)
  claim is_nobody_overdue(@outbreak, @tick)
  claim @recoveries == old @recoveries + lost_without_a_cure(old self, self)

  if @is_over() { return }
  tick: Tick = @tick + 1
  @move_everyone(tick)

  // One thing happens at a time, so that each can be seen.
  if mischief.whose_turn(@outbreak, @seed, tick) is some(case) {
    var rng = random.stream(@seed, tick)
    if @taker_from(case, tick, edit rng) is some(taker) {
      pass_it_on(edit @outbreak, edit @volunteer, case.who, taker, @whereabouts, tick)
    }

    @score.hear(Hiccup { tick, who: case.who, loudness: mischief.loudness(case.who, edit rng) })

    // Nobody has lost it, and the goose hasn't caught it.
    prove every was in old @outbreak.cases { @outbreak.has(was.who) }
    prove @outbreak.has(:goose) == old @outbreak.has(:goose)
  } else if time_of_day(tick) == Hour.night.ends - 1 {
    at_bedtime = @outbreak.cases
    sleep_it_off(edit @outbreak, tick)
    @recoveries += recoveries_among(at_bedtime, @outbreak, tick)
  } else {
    @give_cure(tick)
  }

  if tick == ticks_per_year { @volunteer = none }
  @tick = tick
}

pub fn Year.run_until(edit self, tick: Tick) {
  claim @tick == max(old @tick, tick)

  while @tick < tick { @step() }
}

// The dose that the goose is giving just now.
pub fn Year.visit(self) -> Dose? {
  claim (result is not none) == (@doses.last() is some(latest) and @tick - latest.tick < 16)
  claim result is none or result == @doses.last()

  dose = try @doses.last()
  if @tick - dose.tick < visit_length { dose } else { none }
}

// The cure that the goose is carrying. She holds on to each until her visit is over.
pub fn Year.errand(self) -> Offer? {
  if @visit() is some(dose) { dose.offer() } else { @waiting.first() }
}

fn Year.move_everyone(edit self, tick: Tick) {
  claim identical(self, Year { ..old self, whereabouts: @whereabouts })

  routine.walk_brothers(edit @whereabouts, tick, @choir, @score.heard)
  if @errand() is some(offer) {
    routine.fly_goose_to(edit @whereabouts, offer.patient)
  } else {
    routine.waddle_goose(edit @whereabouts, tick, @outbreak.has(:goose))
  }
}

fn Year.exposed_to(self, giver: Who) -> List<Brother> {
  brothers.filter(
    brother => @outbreak.can_pass(giver, brother, @whereabouts) and not @is_protected(brother)
  )
}

// Whom this case's hiccup jumps to.
fn Year.taker_from(self, case: Case, tick: Tick, edit rng: Rng) -> Brother? {
  proved require tick == @tick + 1 and @outbreak.has(case.who)
  claim if result is some(taker) {
    @can_reach(case.who, taker, tick) and not @outbreak.has(taker)
  }

  claim if @volunteer is some(volunteer) and @can_reach(case.who, volunteer, tick) {
    result == volunteer
  }

  outlook = Outlook { tick, choir: @choir, cases: @outbreak.cases, heard: @score.heard }
  exposed = @exposed_to(case.who)

  // It makes its own choice either way, or a volunteer would change the draw for its loudness.
  chosen = outlook.choose(case, exposed, edit rng)
  if @volunteer is some(volunteer) and exposed.has(volunteer) { volunteer } else { chosen }
}

// If it's the volunteer who catches it, his wait is over.
fn pass_it_on(
  edit outbreak: Outbreak,
  edit volunteer: Brother?,
  giver: Who,
  taker: Brother,
  now: Whereabouts,
  tick: Tick,
) {
  proved require outbreak.can_pass(giver, taker, now)
  claim is_fairly_caught(old outbreak, outbreak, now, tick)
  claim is_truly_recorded(old outbreak, outbreak, now, tick)
  claim every who: Who {
    outbreak.has(who) == ((old outbreak).has(who) or who == taker)
  }

  claim volunteer == if old volunteer == taker { none } else { old volunteer }
  claim outbreak.jumps.get((old outbreak).jumps.size) is some(jump)
    and jump.giver == giver
    and jump.taker == taker
    and jump.was_volunteered == (old volunteer == taker)

  outbreak.pass(giver, taker, now, tick, was_volunteered: volunteer == taker)
  if volunteer == taker { volunteer = none }
}

fn Year.give_cure(edit self, tick: Tick) {
  claim is_fairly_caught(old @outbreak, @outbreak, @whereabouts, tick)
  claim is_truly_recorded(old @outbreak, @outbreak, @whereabouts, tick)
  claim is_fairly_dosed(old self, self, tick)
  claim identical(self, Year { ..old self, outbreak: @outbreak, waiting: @waiting, doses: @doses })
  claim @outbreak.jumps.get(old @outbreak.jumps.size)?.was_volunteered != true

  Offer { patient, season } = @waiting.first() else return
  if @visit() is not none { return }
  if not are_close(@whereabouts.place_of(patient), @whereabouts.place_of(:goose)) { return }
  @doses.push(Dose { tick, patient, season, was_needed: @outbreak.has(patient) })
  @outbreak.cure(patient, @whereabouts, tick)
  _ = @waiting.remove(0)
}

fn recoveries_among(cases: [Case], now: Outbreak, tick: Tick) -> List<Recovery> {
  ended = cases.filter(case => case.who != :goose and not now.has(case.who))
  ended.map(case => Recovery { tick, who: case.who })
}

// A brother sleeps it off after two days, and the goose as soon as she can.
fn has_run_its_course(case: Case, tick: Tick) -> Bool {
  case.who == :goose or tick - case.since > 2 * ticks_per_day
}

fn sleep_it_off(edit outbreak: Outbreak, tick: Tick) {
  claim identical(outbreak.jumps, old outbreak.jumps)
  claim every left in outbreak.cases { (old outbreak).cases.has(left) }
  claim every was in old outbreak.cases { outbreak.has(was.who) or has_run_its_course(was, tick) }

  claim is_nobody_overdue(outbreak, tick)
  claim every who: Who {
    if outbreak.has(who) { (old outbreak).has(who) }
  }

  for at, case in copy outbreak.cases {
    invariant every was in (old outbreak).cases[..at] {
      if has_run_its_course(was, tick) and outbreak.has(was.who) {
        every other in outbreak.cases { other.who == was.who }
      }
    }

    if has_run_its_course(case, tick) { outbreak.release(case.who) }
  }
}
