// What year.stet's claims mean. None of this runs. Some of it looks like the code, but has to stay
// apart from it, or one slip would change both.
part of year

// The carol.

spec fn has_night_fallen(day: Int, tick: Int) -> Bool {
  tick >= day * ticks_per_day + Hour.night.starts
}

pub spec fn keeps_its_ink(before: Year, after: Year) -> Bool {
  every day in 0..days_per_year {
    if has_night_fallen(day, before.tick) {
      has_night_fallen(day, after.tick) and after.score.notes[day] == before.score.notes[day]
    }
  }
}

// Nothing that was heard is forgotten, and only someone who has the hiccup is heard.
spec fn is_truly_heard(before: Year, after: Year) -> Bool {
  after.score.heard == before.score.heard
    or (after.score.heard.last() is some(newest)
      and after.score.heard == before.score.heard + [newest]
      and newest.tick == after.tick
      and before.outbreak.has(newest.who))
}

// Orders.

spec fn Order.offer(self) -> Offer? {
  :cure(patient) = @request else return none
  Offer { patient, season: season_of(@tick) }
}

// A brother who's moved gets the stall that was chosen, one who's offered a cure joins the line,
// and a well one who volunteers takes the place of any other.
spec fn is_carried_out(request: Request, before: Year, after: Year) -> Bool {
  match request {
    :move(brother, stall) => after.choir.stall_of(brother) == stall
      and after.choir.others(brother) == before.choir.others(brother)
      and after.waiting == before.waiting
      and after.volunteer == before.volunteer
    :cure(patient) if before.is_waiting(patient) => identical(after, before)
    :cure(patient) => after.choir == before.choir
      and after.waiting == before.waiting + [Offer { patient, season: season_of(before.tick) }]
      and after.volunteer == before.volunteer
    :volunteer(brother) if before.outbreak.has(brother) => identical(after, before)
    :volunteer(brother) =>
      after.volunteer == brother and after.choir == before.choir and after.waiting == before.waiting
  }
}

// Cures.

// Either no cure was given, or the goose gave one to the first in line, who was close by.
spec fn is_fairly_dosed(before: Year, after: Year, tick: Int) -> Bool {
  if after.doses == before.doses { return after.waiting == before.waiting }
  after.doses.last() is some(dose)
    and after.doses == before.doses + [dose]
    and before.waiting == [dose.offer()] + after.waiting
    and dose.tick == tick
    and dose.was_needed == before.outbreak.has(dose.patient)
    and after.is_goose_near(dose.patient)
}

spec fn Year.is_goose_near(self, who: Who) -> Bool {
  are_close(@whereabouts.place_of(who), @whereabouts.place_of(:goose))
}

spec fn was_dosed(before: Year, after: Year, who: Who) -> Bool {
  after.doses.size > before.doses.size and after.doses.last() is some(dose) and dose.patient == who
}

// Once the goose is free and has reached the first in line, only a hiccup or the night's last tick
// delays his cure.
spec fn is_promptly_dosed(before: Year, after: Year) -> Bool {
  if before.waiting.first()?.patient is some(patient) and after.is_goose_near(patient) {
    was_dosed(before, after, patient)
      or before.is_over()
      or before.visit() is not none
      or after.score.heard.size > before.score.heard.size
      or time_of_day(after.tick) == Hour.night.ends - 1
  } else {
    true
  }
}

// The goose takes it if everyone is cured, and at no other time.
spec fn is_fair_to_goose(before: Year, after: Year) -> Bool {
  before.outbreak.has(:goose)
    or after.outbreak.has(:goose)
      == every case in before.outbreak.cases { was_dosed(before, after, case.who) }
}

// Sleep.

spec fn is_slept_off(case: Case, tick: Tick) -> Bool {
  time_of_day(tick) == Hour.night.ends - 1 and tick - case.since > 2 * ticks_per_day
}

// A brother only loses it by a cure, or overnight once he's had it for two days.
spec fn is_fairly_lost(before: Year, after: Year) -> Bool {
  every case in before.outbreak.cases {
    case.who == :goose
      or after.outbreak.has(case.who)
      or was_dosed(before, after, case.who)
      or is_slept_off(case, after.tick)
  }
}

// He does sleep it off then, unless he's the last to have it.
spec fn is_nobody_overdue(outbreak: Outbreak, tick: Tick) -> Bool {
  every case in outbreak.cases {
    if is_slept_off(case, tick) {
      every other in outbreak.cases { other.who == case.who }
    }
  }
}

// Each brother who loses it without a cure, oldest case first, and nobody else.
spec fn lost_without_a_cure(before: Year, after: Year) -> [Recovery] {
  // One thing happens at a time, so whoever lost it as a cure was given is its patient.
  if after.doses != before.doses { return [] }
  lost =
    before.outbreak.cases.filter(case => case.who != :goose and not after.outbreak.has(case.who))
  lost.map(case => Recovery { tick: after.tick, who: case.who })
}

// Volunteers.

// The two are close by, and the taker has had no cure for a day.
spec fn Year.can_reach(self, giver: Who, taker: Brother, tick: Int) -> Bool {
  are_close(@whereabouts.place_of(giver), @whereabouts.place_of(taker))
    and every dose in @doses { dose.patient != taker or tick - dose.tick > ticks_per_day }
}

// If `giver` hiccups and can reach the volunteer, it jumps to him and his wait is over. Otherwise
// only the feast ends that, and no jump is put down to volunteering.
spec fn is_fair_to_volunteer(before: Year, after: Year, giver: Who?, tick: Int) -> Bool {
  jump = after.outbreak.jumps.get(before.outbreak.jumps.size)
  if giver is some(who)
      and before.volunteer is some(volunteer)
      and after.can_reach(who, volunteer, tick) {
    after.volunteer is none
      and jump is some(made)
      and made.giver == who
      and made.taker == volunteer
      and made.was_volunteered
  } else {
    jump?.was_volunteered != true
      and after.volunteer == if after.is_over() { none } else { before.volunteer }
  }
}
