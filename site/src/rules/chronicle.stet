// The year in words. Every line is worked out from the year's own records.
import ./calendar { Hour, Season, Tick, day_of, season_of, ticks_per_day, ticks_per_year }
import ./cast { Who }
import ./outbreak { Jump }
import ./score { Hiccup }
import ./work
import ./year { Dose, Offer, Order, Recovery, Year }

pub data Entry { tick: Tick, who: Who, words: Text }

const kindnesses: List<Text> = [
  "who says it's no trouble",
  "who had only leaned over to help",
  "who has always shared everything",
  "who forgives him at once",
  "who is glad to keep him company",
]

// The oldest entry comes first.
pub fn entries_for(year: Year, day: Int) -> List<Entry> {
  var entries = List<Entry>()
  for i, hiccup in year.score.heard {
    if day_of(hiccup.tick) != day { continue }
    if i == 0 {
      entries.push(about(hiccup, "hiccups at dawn prayers. Nobody mentions it."))
    }

    if work.is_slip(hiccup) { entries.push(about(hiccup, mishap(hiccup, year))) }
  }

  entries += year.doses.filter(dose => day_of(dose.tick) == day).map(about_dose)
  entries += year.outbreak.jumps.filter(jump => day_of(jump.tick) == day).map(about_jump)
  if year.carol().get(day) is some(note) { entries.push(about_note(note)) }
  entries += year.recoveries.filter(recovery => day_of(recovery.tick) == day).map(about_recovery)
  entries += year.orders.filter(order => day_of(order.tick) == day).map(about_order)
  if year.is_over() and day == day_of(year.tick) { entries += year.waiting.map(about_put_by) }
  entries.sorted_by(entry => entry.tick)
}

pub fn latest(year: Year) -> Text {
  today = day_of(year.tick)
  for day in reverse 0..=today {
    entry = entries_for(year, day).last() else continue

    // The news is read beside today's date. Every day has a note, so it's never older than this.
    if day < today and year.carol().get(day) is some(note) and entry == about_note(note) {
      return "Yesterday's note went to {note.who.title()}."
    }

    return entry.words
  }

  "It is early spring, and all is quiet in the choir."
}

fn about(hiccup: Hiccup, deed: Str) -> Entry {
  Entry { tick: hiccup.tick, who: hiccup.who, words: "{hiccup.who.title()} {deed}" }
}

fn about_note(note: Hiccup) -> Entry {
  nightfall = day_of(note.tick) * ticks_per_day + Hour.night.starts
  Entry { tick: nightfall, who: note.who, words: "The day's note goes to {note.who.title()}." }
}

fn about_jump(jump: Jump) -> Entry {
  (giver, taker) = (jump.giver.called, jump.taker.called)
  words = if jump.taker == :goose {
    "{giver} was the last to have it, so the goose takes it."
  } else if jump.giver == :goose {
    "The goose hands it on to {taker}, who thanks her."
  } else if jump.was_volunteered {
    "It jumps from {giver} to {taker}, who had volunteered."
  } else {
    "It jumps from {giver} to {taker}, {kindnesses[day_of(jump.tick) % kindnesses.size]}."
  }

  Entry { tick: jump.tick, who: jump.taker, words }
}

fn about_dose(dose: Dose) -> Entry {
  ending = if dose.was_needed { "and is cured" } else { "to be on the safe side" }
  words = "{dose.patient.title()} accepts {dose.season.cure}, {ending}."
  Entry { tick: dose.tick, who: dose.patient, words }
}

fn about_recovery(recovery: Recovery) -> Entry {
  Recovery { tick, who } = recovery
  Entry { tick, who, words: "{who.title()} has slept it off." }
}

fn about_put_by(offer: Offer) -> Entry {
  words = "{offer.patient.title()}'s cure is put by until after the feast."
  Entry { tick: ticks_per_year, who: offer.patient, words }
}

fn about_order(order: Order) -> Entry {
  tick = order.tick
  match order.request {
    :cure(who) => Entry { tick, who, words: "Agnes the goose is sent to {who.title()}." }
    :move(who, stall) => Entry { tick, who, words: "{who.title()} is given stall {stall + 1}." }
    :volunteer(who) => Entry { tick, who, words: "{who.title()} volunteers to have it next." }
  }
}

fn mishap(slip: Hiccup, year: Year) -> Text {
  season = season_of(slip.tick)
  earlier = work.slips(year.score.heard, slip.who, season).count(tick => tick < slip.tick)
  mishap_of(slip.who, season, earlier < work.bough_count)
}

table mishap_of(who: Who, season: Season, has_bough: Bool) -> Str {
  :anselm   | :spring | _    => "leaves a gap in his row."
  :anselm   | :summer | _    => "slops his can, and up comes a sunflower."
  :anselm   | :autumn | _    => "swings his scythe clean over the top."
  :anselm   | :winter | _    => "gives the snow brother a thoughtful tilt."
  :edmund   | :spring | _    => "stands in a shower of blossom."
  :edmund   | :autumn | true => "reaches for an apple, and brings down the bough."
  :edmund   | :winter | _    => "shakes the snow off the tree."
  :edmund   | _       | _    => "brings on a short rain of apples."
  :godric   | :winter | _    => "puts a kink in the path."
  :godric   | _       | _    => "unsweeps the whole morning."
  :bruno    | _       | _    => "offers a pancake to the ceiling."
  :cuthbert | _       | _    => "startles the bees, and begs their pardon."
  :dunstan  | _       | _    => "rings an hour that nobody has heard of."
  :felix    | _       | _    => "illuminates the psalm with a blot."
  _         | _       | _    => "hangs a sock on the roof."
}
