// Time passes in ticks, counted from 0. An eel can swim one cell in a tick.
import ./wetland { Level }

pub const season_ticks = 48
pub const year_ticks = 4 * season_ticks

// The year is a southern one. Most eels leave the lake in autumn.
pub table Season | label: Str | eels: Int {
  summer         | "Summer"   | 30
  autumn         | "Autumn"   | 72
  winter         | "Winter"   | 30
  spring         | "Spring"   | 18
}

// A kind of year, with its water level in each season.
pub table Weather | label: Str | summer_level: Level | autumn_level: Level | winter_level: Level
    | spring_level: Level {
  gentle  | "Gentle"  | :low     | :low     | :low   | :low
  wet     | "Wet"     | :low     | :high    | :high  | :low
  dry     | "Dry"     | :drought | :low     | :low   | :drought
  drought | "Drought" | :drought | :drought | :low   | :drought
  flood   | "Flood"   | :high    | :flood   | :flood | :high
  stormy  | "Stormy"  | :drought | :flood   | :low   | :low
}

pub fn Weather.level(self, season: Season) -> Level {
  match season {
    :summer => @summer_level
    :autumn => @autumn_level
    :winter => @winter_level
    :spring => @spring_level
  }
}

// The ticks from `start` up to, but not including, `end`.
pub data Period { start: Int, end: Int } where 0 <= start <= end

pub fn year(index: Int) -> Period {
  Period { start: index * year_ticks, end: (index + 1) * year_ticks }
}

pub fn season(year_index: Int, which: Season) -> Period {
  start = year_index * year_ticks + Int(which) * season_ticks
  Period { start, end: start + season_ticks }
}

pub fn season_at(tick: Int) -> Season { Season.all[tick / season_ticks % 4] }
