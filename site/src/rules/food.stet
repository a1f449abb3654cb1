// A year's meals, added up.
import ./meals { Meals }

// `in_ponds` are still there when the year ends.
pub data Food { eaten: Int, shared: Int, died: Int, washed_out: Int, in_ponds: Int }

// `seasons` has all of the run's.
pub fn Food.new(seasons: [Meals], year: Int) -> Food {
  own = seasons[4 * year..4 * year + 4]
  Food {
    eaten: own.sum(one => one.eaten),
    shared: own.sum(one => one.shared),
    died: own.sum(one => one.died()),
    washed_out: own.sum(one => one.washed_out()),
    in_ponds: own[3].in_ponds(),
  }
}
