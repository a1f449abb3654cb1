// A year's meals, added up.
import ./calendar { Season }
import ./meals { Meals }

pub data Hunger { season: Season, eaten: Int }

// `in_ponds` are still there when the year ends, and `hunger` is its first hungry season.
pub data Food {
  eaten: Int,
  shared: Int,
  died: Int,
  washed_out: Int,
  in_ponds: Int,
  hunger: Hunger?,
}

// The first summer doesn't count, since there's been no time to store anything.
pub fn is_hungry(seasons: [Meals], year: Int, season: Season) -> Bool {
  index = calendar.season_index(year, season)
  index > 0 and seasons[index].eaten < meals.need
}

// `seasons` has all of the run's.
pub fn Food.new(seasons: [Meals], year: Int) -> Food {
  own = seasons[4 * year..4 * year + 4]
  hungry = Season.all.first_where(season => is_hungry(seasons, year, season))
  Food {
    eaten: own.sum(one => one.eaten),
    shared: own.sum(one => one.shared),
    died: own.sum(one => one.died()),
    washed_out: own.sum(one => one.washed_out()),
    in_ponds: own[3].in_ponds(),
    hunger: hungry.map(season => Hunger { season, eaten: own[Int(season)].eaten }),
  }
}
