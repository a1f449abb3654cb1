// How many eels entered in some period, and how many were caught, escaped, stranded or left
// swimming. marks.stet counts where that happened, and meals.stet what became of the catch.
import ./calendar { Period }
import ./eel { Fate }
import ./journey { Journey }

// `already_swimming` had entered before the period began, and `swimming` go on after its end.
pub data Tally {
  already_swimming: Int,
  entered: Int,
  large_caught: Int,
  small_caught: Int,
  large_escaped: Int,
  small_escaped: Int,
  stranded: Int,
  swimming: Int,
}

pub fn Tally.caught(self) -> Int { @large_caught + @small_caught }

pub fn Tally.escaped(self) -> Int { @large_escaped + @small_escaped }

pub fn ends_in(journey: Journey, period: Period, fate: Fate) -> Bool {
  journey.fate() == fate and period.start < journey.end() <= period.end
}

fn count_ended(journeys: [Journey], period: Period, fate: Fate, is_large: Bool) -> Int {
  journeys.count(one => ends_in(one, period, fate) and eel.is_large(one.girth) == is_large)
}

// Whether the eel made its last move in the period, and met this fate by it.
pub spec fn meets(journey: Journey, fate: Fate, period: Period) -> Bool {
  last = journey.moves.size - 1
  journey.moves[last].fate == fate and period.start <= journey.entered + last < period.end
}

// Whether the eel has moved before this tick, and the latest of those moves left it swimming.
pub spec fn swims_on(journey: Journey, tick: Int) -> Bool {
  moves_made = min(tick - journey.entered, journey.moves.size)
  moves_made > 0 and journey.moves[moves_made - 1].fate == :swimming
}

// What each figure means. It's written out from the eels' moves, without the helpers above.
pub spec fn Tally.is_count_of(self, journeys: [Journey], period: Period) -> Bool {
  @already_swimming == journeys.count(one => swims_on(one, period.start))
    and @entered == journeys.count(one => period.start <= one.entered < period.end)
    and @large_caught == journeys.count(one => one.girth >= 5 and meets(one, :caught, period))
    and @small_caught == journeys.count(one => one.girth < 5 and meets(one, :caught, period))
    and @large_escaped == journeys.count(one => one.girth >= 5 and meets(one, :escaped, period))
    and @small_escaped == journeys.count(one => one.girth < 5 and meets(one, :escaped, period))
    and @stranded == journeys.count(one => meets(one, :stranded, period))
    and @swimming == journeys.count(one => swims_on(one, period.end))
}

pub fn Tally.new(journeys: [Journey], period: Period) -> Tally {
  claim result.is_count_of(journeys, period)
  claim result.already_swimming + result.entered
    == result.caught() + result.escaped() + result.stranded + result.swimming

  Tally {
    already_swimming: journeys.count(one => one.fate_at(period.start) == :swimming),
    entered: journeys.count(one => period.start <= one.entered < period.end),
    large_caught: count_ended(journeys, period, :caught, is_large: true),
    small_caught: count_ended(journeys, period, :caught, is_large: false),
    large_escaped: count_ended(journeys, period, :escaped, is_large: true),
    small_escaped: count_ended(journeys, period, :escaped, is_large: false),
    stranded: journeys.count(one => ends_in(one, period, :stranded)),
    swimming: journeys.count(one => one.fate_at(period.end) == :swimming),
  }
}

// A total could balance with one eel missed and another counted twice. This rules that out: from
// the start to any tick, each heading has just the eels that have that fate, and each has only one.
pub proof fn each_eel_is_counted_once(journeys: [Journey], so_far: Period) {
  require so_far.start == 0

  spec tally = Tally(journeys, so_far)
  claim tally.already_swimming == 0
  claim tally.entered == journeys.count(one => one.fate_at(so_far.end) is not none)
  claim tally.caught() == journeys.count(one => one.fate_at(so_far.end) == :caught)
  claim tally.escaped() == journeys.count(one => one.fate_at(so_far.end) == :escaped)
  claim tally.stranded == journeys.count(one => one.fate_at(so_far.end) == :stranded)
  claim tally.swimming == journeys.count(one => one.fate_at(so_far.end) == :swimming)

  // No eel has entered before the first tick, so none is swimming then.
  prove every one in journeys { not swims_on(one, so_far.start) }
}

// No eel is lost or counted again where one season or year meets the next.
pub proof fn periods_add_up(journeys: [Journey], earlier: Period, later: Period, both: Period) {
  require both.start == earlier.start and earlier.end == later.start and later.end == both.end

  spec first = Tally(journeys, earlier)
  spec second = Tally(journeys, later)
  spec whole = Tally(journeys, both)
  claim second.already_swimming == first.swimming
  claim whole.entered == first.entered + second.entered
  claim whole.caught() == first.caught() + second.caught()
  claim whole.escaped() == first.escaped() + second.escaped()
  claim whole.large_caught == first.large_caught + second.large_caught
  claim whole.large_escaped == first.large_escaped + second.large_escaped
  claim whole.stranded == first.stranded + second.stranded
}
