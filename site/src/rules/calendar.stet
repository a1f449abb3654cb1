// Time passes in ticks, counted from 0. An eel can swim one cell in a tick.
//
// A season of a run can be given as a year and a Season, as its index among all the run's seasons,
// or as the Period of its ticks. Code goes from one to another by the functions here. Claims and
// the tests' models write the sums out for themselves, so that they check those functions too.
import ./wetland { Level }

pub const season_ticks = 48
pub const year_ticks = 4 * season_ticks

// The year is a southern one. Most eels leave the lake in autumn.
pub table Season | label: Str | eels: Int {
  summer         | "Summer"   | 30
  autumn         | "Autumn"   | 72
  winter         | "Winter"   | 30
  spring         | "Spring"   | 18
}

// A kind of year, with its water level in each season.
pub table Weather | label: Str | summer_level: Level | autumn_level: Level | winter_level: Level
    | spring_level: Level {
  gentle  | "Gentle"  | :low     | :low     | :low   | :low
  wet     | "Wet"     | :low     | :high    | :high  | :low
  dry     | "Dry"     | :drought | :low     | :low   | :drought
  drought | "Drought" | :drought | :drought | :low   | :drought
  flood   | "Flood"   | :high    | :flood   | :flood | :high
  stormy  | "Stormy"  | :drought | :flood   | :low   | :low
}

pub fn Weather.level(self, season: Season) -> Level {
  claim result == [@summer_level, @autumn_level, @winter_level, @spring_level][Int(season)]

  match season {
    :summer => @summer_level
    :autumn => @autumn_level
    :winter => @winter_level
    :spring => @spring_level
  }
}

// The ticks from `start` up to, but not including, `end`.
pub data Period { start: Int, end: Int } where 0 <= start <= end

// Seasons are all as long as each other, and come in order, four to a year.
pub spec fn is_in_season(tick: Int, year_index: Int, which: Season) -> Bool {
  seasons_before = 4 * year_index + Int(which)
  seasons_before * season_ticks <= tick < (seasons_before + 1) * season_ticks
}

pub fn year(index: Int) -> Period {
  claim result.start == season(index, :summer).start and result.end == season(index, :spring).end

  Period { start: index * year_ticks, end: (index + 1) * year_ticks }
}

pub fn season(year_index: Int, which: Season) -> Period {
  claim every tick: Int {
    (result.start <= tick < result.end) == is_in_season(tick, year_index, which)
  }

  start = year_index * year_ticks + Int(which) * season_ticks
  Period { start, end: start + season_ticks }
}

// How many seasons of the run come before this one.
pub fn season_index(year_index: Int, which: Season) -> Int { 4 * year_index + Int(which) }

pub fn season_count(years: Int) -> Int { 4 * years }

pub fn season_by_index(index: Int) -> Period {
  Period { start: index * season_ticks, end: (index + 1) * season_ticks }
}

// This is also how many years are over by then.
pub fn year_at(tick: Int) -> Int { tick / year_ticks }

pub fn season_at(tick: Int) -> Season { Season.all[season_index_at(tick) % 4] }

pub fn season_index_at(tick: Int) -> Int { tick / season_ticks }

// All three ways of giving a tick's season give the one that it's in.
pub proof fn ways_agree(tick: Int) {
  require 0 <= tick <= Int.max_value() - season_ticks  // Its season has to end at an Int.
  claim is_in_season(tick, year_at(tick), season_at(tick))
  claim season_index_at(tick) == season_index(year_at(tick), season_at(tick))
  claim season_by_index(season_index_at(tick)) == season(year_at(tick), season_at(tick))
}
