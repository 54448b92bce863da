// Where each brother works, and what a hiccup does to his work. Nothing is stored about the
// mishaps. They're worked out from the hiccups that were heard, so each has a hiccup behind it.
import ./calendar { Hour, Season, Tick, day_of_season, hour_of, season_of, time_of_day }
import ./cast { Who }
import ./grounds { Place, choir_floor, west_ladder }
import ./score { Hiccup }

pub const shift_length = Hour.work.ends - Hour.work.starts

// For this many ticks after a hiccup, the sower's hand misses the row.
const gap_length = 12

// The apple tree can spare this many boughs.
pub const bough_count = 4

// A hiccup throws the shoveler off his line at once, and he takes a while to find it again.
const kink_height = 54
const jolt_length = 6
const recovery_length = 30

// How many ticks of work have been done this season.
pub fn labor_at(tick: Tick) -> Int {
  today = (time_of_day(tick) - Hour.work.starts).clamp(0, shift_length)
  day_of_season(tick) * shift_length + today
}

// A slip is a brother's hiccup at his work.
pub fn is_slip(hiccup: Hiccup) -> Bool { hiccup.who != :goose and hour_of(hiccup.tick) == :work }

pub fn slips(heard: [Hiccup], who: Who, season: Season) -> List<Tick> {
  found = heard.filter(one => one.who == who and season_of(one.tick) == season and is_slip(one))
  found.map(one => one.tick)
}

// The field has a row for each day of a season, and each is worked from east to west.
pub fn furrow_place(labor: Int) -> Place {
  Place { x: 580 - labor % shift_length * 7, y: 654 + labor / shift_length * 30 }
}

pub fn is_missed(labor: Int, slipped: [Tick]) -> Bool {
  slipped.any(slip => {
    start = labor_at(slip)
    start <= labor < start + gap_length and start / shift_length == labor / shift_length
  })
}

// The path through the snow runs from the front steps to the woodpile, and takes all winter.
pub fn snow_path_place(labor: Int, slipped: [Tick]) -> Place {
  swerve = slipped.sum(slip => kink(labor - labor_at(slip)))
  Place { x: 790 - labor * 7 / 5, y: 668 + labor / 4 - swerve }
}

fn kink(since: Int) -> Int {
  if since <= 0 or since >= jolt_length + recovery_length { return 0 }
  if since <= jolt_length { return kink_height * since / jolt_length }
  kink_height * (jolt_length + recovery_length - since) / recovery_length
}

// Some work in pairs, close enough for the hiccup to take a short cut across the choir.
pub fn post_of(who: Who, tick: Tick, heard: [Hiccup]) -> Place {
  is_winter = season_of(tick) == :winter
  match who {
    :anselm if is_winter => Place { x: 640, y: 842 }
    :anselm => furrow_place(labor_at(tick))
    :godric if is_winter => snow_path_place(labor_at(tick), slips(heard, who, :winter))
    :godric => Place { x: 810, y: 720 }
    :hugo => Place { x: 920, y: 700 }
    :felix => Place { x: 335, y: choir_floor }
    :dunstan => Place { x: west_ladder, y: choir_floor }
    :cuthbert => Place { x: 1150, y: 842 }
    :edmund => Place { x: 1255, y: 838 }
    :bruno => Place { x: 1275, y: choir_floor }
    :goose => Place { x: 900, y: 822 }
  }
}
