// Who has the hiccup, and how each of them came by it. The rest of the program may propose that it
// jumps or stops, but only the functions here decide, so its rules hold whatever is proposed.
import ./calendar { Tick }
import ./cast { Brother, Who }
import ./grounds { Place, Whereabouts, are_close }

pub const first_to_hiccup = Who.anselm

// A jump is in the air for this many ticks.
pub const jump_length = 14

pub data Case { who: Who, since: Tick }

// `from` and `to` are where the giver and the taker stood.
pub data Jump { tick: Tick, giver: Who, taker: Who, from: Place, to: Place, was_volunteered: Bool }

// Both lists run from the oldest to the newest.
pub type Outbreak { pub readonly cases: List<Case>, pub readonly jumps: List<Jump> }
  // It never dies out.
  claim @cases.size > 0
  // Nobody has it twice over.
  claim every a in 0..@cases.size {
    every b in 0..a { @cases[a].who != @cases[b].who }
  }
  // After the first, every case began with a jump.
  claim every case in @cases {
    case == Case { who: first_to_hiccup, since: 0 }
      or any jump in @jumps { jump.taker == case.who and jump.tick == case.since }
  }
  // Every jump was from someone else, who was close by.
  claim every jump in @jumps { jump.giver != jump.taker and are_close(jump.from, jump.to) }

pub fn Outbreak.new() -> Outbreak {
  Outbreak { cases: [Case { who: first_to_hiccup, since: 0 }], jumps: [] }
}

pub fn Outbreak.has(self, who: Who) -> Bool {
  claim result == any case in @cases { case.who == who }

  @cases.any(case => case.who == who)
}

// This and `settled` are what there is to draw. `now` is in ticks, and runs on through the feast.
pub fn Outbreak.in_the_air(self, now: Size) -> List<Jump> {
  claim every jump: Jump {
    result.has(jump) == (@jumps.has(jump) and now < jump.tick + jump_length)
  }

  @jumps.filter(jump => now - jump.tick < jump_length)
}

pub fn Outbreak.settled(self, now: Size) -> List<Case> {
  claim every case: Case {
    result.has(case) == (@cases.has(case) and now >= case.since + jump_length)
  }

  @cases.filter(case => now - case.since >= jump_length)
}

// Once the year's first hiccup has appeared, every case is on its host or on its way to him.
pub proof fn no_case_is_out_of_sight(outbreak: Outbreak, now: Size) {
  require now >= jump_length
  claim every case in outbreak.cases {
    outbreak.settled(now).has(case)
      or any jump in outbreak.in_the_air(now) { jump.taker == case.who }
  }
}

// Whoever has it `after` and didn't `before` caught it in the newest jump, from someone who had it
// and was standing close by.
pub spec fn is_fairly_caught(
  before: Outbreak,
  after: Outbreak,
  now: Whereabouts,
  tick: Int,
) -> Bool {
  every who: Who {
    if after.has(who) and not before.has(who) {
      after.jumps.last() is some(jump)
        and jump.taker == who
        and jump.tick == tick
        and before.has(jump.giver)
        and are_close(now.place_of(jump.giver), now.place_of(who))
    }
  }
}

// No jump is forgotten or made up. A new one really passed it on, and says where the two stood.
pub spec fn is_truly_recorded(
  before: Outbreak,
  after: Outbreak,
  now: Whereabouts,
  tick: Int,
) -> Bool {
  if after.jumps == before.jumps {
    return every case in after.cases { before.cases.has(case) }
  }

  after.jumps.last() is some(jump)
    and after.jumps == before.jumps + [jump]
    and jump.tick == tick
    and after.has(jump.taker)
    and not before.has(jump.taker)
    and (jump.from, jump.to) == (now.place_of(jump.giver), now.place_of(jump.taker))
    and every case in after.cases {
      before.cases.has(case) or (case.who == jump.taker and case.since == tick)
    }
}

pub fn Outbreak.can_pass(self, giver: Who, taker: Who, now: Whereabouts) -> Bool {
  @has(giver) and not @has(taker) and are_close(now.place_of(giver), now.place_of(taker))
}

// Does nothing unless the hiccup can make this jump.
pub fn Outbreak.pass(
  edit self,
  giver: Who,
  taker: Who,
  now: Whereabouts,
  tick: Tick,
  was_volunteered: Bool = false,
) {
  claim is_fairly_caught(old self, self, now, tick)
  claim is_truly_recorded(old self, self, now, tick)
  claim every who: Who {
    @has(who) == (old @has(who) or (who == taker and old @can_pass(giver, taker, now)))
  }

  claim if @jumps.get(old @jumps.size) is some(jump) {
    jump.giver == giver and jump.taker == taker and jump.was_volunteered == was_volunteered
  }

  if not @can_pass(giver, taker, now) { return }
  (from, to) = (now.place_of(giver), now.place_of(taker))
  @jumps.push(Jump { tick, giver, taker, from, to, was_volunteered })
  @cases.push(Case { who: taker, since: tick })
}

// Ends someone's case, unless nobody else has it.
pub fn Outbreak.release(edit self, who: Who) {
  claim every other: Who {
    if other != who { @has(other) == old @has(other) }
  }

  claim @has(who) == old @cases.all(case => case.who == who)
  claim every case in @cases { old @cases.has(case) }
  claim identical(@jumps, old @jumps)

  if @cases.any(case => case.who != who) { @cases.retain(case => case.who != who) }
}

// It's the goose who brings the cure, so she's always close enough to take the last case.
pub fn Outbreak.cure(edit self, patient: Brother, now: Whereabouts, tick: Tick) {
  proved require are_close(now.place_of(patient), now.place_of(:goose))
  spec was_last = old @cases.all(case => case.who == patient)
  claim not @has(patient)
  claim @has(:goose) == (was_last or old @has(:goose))
  claim every other: Brother { other == patient or @has(other) == old @has(other) }
  claim is_fairly_caught(old self, self, now, tick)
  claim is_truly_recorded(old self, self, now, tick)

  if @cases.all(case => case.who == patient) { @pass(patient, :goose, now, tick) }
  @release(patient)
}
