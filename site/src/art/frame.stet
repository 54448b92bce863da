// The moment that's being drawn.
import ../rules/calendar { Season, Tick, day_of, days_per_year, season_of, ticks_per_day }
import ../rules/cast { Who }
import ../rules/score { Hiccup }
import ../rules/work
import ../rules/year { Year }
import ./motion { ramp }

pub const page_width = 1600.0
pub const page_height = 960.0

// `now` is in ticks too, but has a fraction, and runs on through the feast.
pub data Frame { year: read Year, tick: Tick, now: F64 }

pub fn Frame.season(self) -> Season { season_of(@tick) }

pub fn Frame.time_of_day(self) -> F64 { @now - F64(day_of(@tick) * ticks_per_day) }

pub fn Frame.since(self, tick: Tick) -> F64 { @now - F64(tick) }

pub fn Frame.whole_ticks(self) -> Size { @now.floor().to_int_clamped() }

// The hiccups of the last few ticks.
pub fn Frame.recent(self, ticks: F64) -> [Hiccup] {
  heard = @year.score.heard
  heard[heard.partition_point(hiccup => @since(hiccup.tick) >= ticks)..]
}

pub fn Frame.slips(self, who: Who, season: Season) -> List<Tick> {
  work.slips(@year.score.heard, who, season)
}

// How long it is since a brother last hiccuped at his work, up to a day.
pub fn Frame.since_slip(self, who: Who) -> F64 {
  day = F64(ticks_per_day)
  slip =
    @recent(day).last_where(hiccup => hiccup.who == who and work.is_slip(hiccup)) else return day
  @since(slip.tick)
}

// This is 0 by day and 1 at night. The last night lasts through the feast.
pub fn Frame.darkness(self) -> F64 {
  time = @time_of_day()
  daybreak = if day_of(@tick) == days_per_year - 1 { 0.0 } else { ramp(time, 218.0, 240.0) }
  ramp(time, 168.0, 196.0) - daybreak
}
