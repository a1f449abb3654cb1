// A year's meals, added up.
import ./calendar { Season }
import ./meals { Meals }

pub data Hunger { season: Season, eaten: Int }

// `in_ponds` are still there when the year ends, and `hunger` is its first hungry season.
pub data Food {
  eaten: Int,
  shared: Int,
  died: Int,
  washed_out: Int,
  in_ponds: Int,
  hunger: Hunger?,
}

// The first summer doesn't count, since there's been no time to store anything.
pub fn is_hungry(seasons: [Meals], year: Int, season: Season) -> Bool {
  index = calendar.season_index(year, season)
  index > 0 and seasons[index].eaten < meals.need
}

// What each figure means, written out without the helpers that the code uses.
pub spec fn Food.is_sum_of(self, seasons: [Meals], year: Int) -> Bool {
  own = seasons[4 * year..4 * year + 4]
  fed_until = if @hunger is some(hunger) { Int(hunger.season) } else { 4 }
  @eaten == own.sum(one => one.eaten)
    and @shared == own.sum(one => one.shared)
    and @died == own.sum(one => one.died())
    and @washed_out == own.sum(one => one.washed_out())
    and @in_ponds == own[3].in_ponds()
    and (every i in 4 * year..4 * year + fed_until { i == 0 or seasons[i].eaten == 6 })
    and if @hunger is some(hunger) {
      4 * year + fed_until > 0 and hunger.eaten == own[fed_until].eaten and hunger.eaten < 6
    }
}

// `seasons` has all of the run's.
pub fn Food.new(seasons: [Meals], year: Int) -> Food {
  claim result.is_sum_of(seasons, year)

  (first, last) = (calendar.season_index(year, :summer), calendar.season_index(year, :spring))
  own = seasons[first..last + 1]
  hungry = Season.all.first_where(season => is_hungry(seasons, year, season))
  Food {
    eaten: own.sum(one => one.eaten),
    shared: own.sum(one => one.shared),
    died: own.sum(one => one.died()),
    washed_out: own.sum(one => one.washed_out()),
    in_ponds: seasons[last].in_ponds(),
    hunger: hungry.map(season => Hunger {
      season,
      eaten: seasons[calendar.season_index(year, season)].eaten,
    }),
  }
}
