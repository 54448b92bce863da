// Time at the abbey, which is counted in ticks from the first dawn of spring.

pub const ticks_per_day = 240
pub const days_per_season = 7
pub const days_per_year = 4 * days_per_season
pub const ticks_per_year = days_per_year * ticks_per_day

// The last tick is the midwinter feast.
pub type Tick = Int where 0 <= it <= ticks_per_year

pub table Season | title: Str | cure: Str {
  spring         | "Spring"   | "a sip of well water"
  summer         | "Summer"   | "a spoonful of honey"
  autumn         | "Autumn"   | "a bite of sour apple"
  winter         | "Winter"   | "a cold key down the back"
}

pub table Hour | starts: Int | ends: Int | title: Str {
  lauds        | 0           | 32        | "Dawn prayers"
  going_out    | 32          | 62        | "Off to work"
  work         | 62          | 122       | "At work"
  coming_in    | 122         | 152       | "The bell calls"
  vespers      | 152         | 182       | "Evening prayers"
  going_up     | 182         | 204       | "Up to bed"
  night        | 204         | 220       | "Night"
  coming_down  | 220         | 240       | "Before dawn"
}

// The feast counts as part of the last day.
pub fn day_of(tick: Tick) -> Int {
  claim 0 <= result < 28 and result * ticks_per_day <= tick
  claim if tick == ticks_per_year { result == 27 } else { tick < (result + 1) * ticks_per_day }

  min(tick / ticks_per_day, days_per_year - 1)
}

pub fn day_of_season(tick: Tick) -> Int { day_of(tick) % days_per_season }

pub fn season_of(tick: Tick) -> Season { Season.all[day_of(tick) / days_per_season] }

pub fn time_of_day(tick: Tick) -> Int { tick - day_of(tick) * ticks_per_day }

pub fn hour_of(tick: Tick) -> Hour {
  Hour.all.first_where(hour => time_of_day(tick) < hour.ends) else :coming_down
}

pub fn date_of(tick: Tick) -> Text { "{season_of(tick).title}, day {day_of_season(tick) + 1}" }

pub fn date_or_feast(tick: Tick) -> Text {
  if tick == ticks_per_year { "Midwinter" } else { date_of(tick) }
}
