// All that comes of trying a plan in a challenge.
import ./calendar
import ./challenge { Challenge, Goal, Miss }
import ./food { Food }
import ./journey { Journey }
import ./meals { Meals }
import ./migration
import ./plan { Plan }
import ./tally { Tally, meets }
import ./world { World }

// Only this file can make one, so its claims hold for any outcome that the page shows.
pub type Outcome {
  pub readonly challenge: Challenge,
  pub readonly world: World,
  pub readonly journeys: List<Journey>,
  pub readonly years: List<Tally>,
  pub readonly seasons: List<Meals>,
  pub readonly food: List<Food>,
  pub readonly miss: Miss?,
}
  claim @world.years == @challenge.years() and @years.size == @world.years.size
  claim @seasons.size == 4 * @years.size and @food.size == @years.size
  claim every one in @journeys { one.is_lawful(@world) }
  claim every year in 0..@years.size { migration.is_stocked(@journeys, year) }
  // Each row of the table is the count of its own year.
  claim every year, row in @years { row.is_count_of(@journeys, calendar.year(year)) }
  claim every index in 0..@seasons.size { meals.is_balanced(@seasons, index, @journeys) }
  claim every index in 0..@seasons.size { meals.follows_on(@seasons, index, @world) }
  claim every year, row in @food { row.is_sum_of(@seasons, year) }
  // A win means that the eels met every goal in every year, and a loss names the first one missed.
  claim if @miss is some(miss) {
    0 <= miss.year < @years.size
      and not is_achieved(@journeys, @seasons, @challenge, miss.goal, miss.year)
  }
  claim every year in 0..@years.size {
    every goal: Goal {
      is_achieved(@journeys, @seasons, @challenge, goal, year)
        or (@miss is some(miss) and not miss.comes_after(year, goal))
    }
  }

// Whether these eels achieve a goal. It's written out from their journeys and each season's
// meals, without any tally.
pub spec fn is_achieved(
  journeys: [Journey],
  seasons: [Meals],
  challenge: Challenge,
  goal: Goal,
  index: Int,
) -> Bool {
  year = calendar.year(index)
  match goal {
    :harvest =>
      journeys.count(one => one.girth >= 5 and meets(one, :caught, year)) >= challenge.least_catch
    :breeders => journeys.count(one => one.girth >= 5 and meets(one, :escaped, year)) >= 30
    :waste => {
      small_caught = journeys.count(one => one.girth < 5 and meets(one, :caught, year))
      died = seasons[4 * index..4 * index + 4].sum(one => one.died())
      small_caught + journeys.count(one => meets(one, :stranded, year)) + died
        <= challenge.most_wasted
    }
    :meals => not challenge.needs_meals
      or every i in 4 * index..4 * index + 4 { i == 0 or seasons[i].eaten == 6 }
  }
}

pub fn Outcome.new(plan: Plan, challenge: Challenge) -> Outcome {
  claim result.challenge == challenge and result.world.plan == plan

  world = World(plan, challenge.years())
  journeys = migration.journeys(world)
  years = List.filled_by(world.years.size, year => Tally(journeys, calendar.year(year)))
  seasons = meals.by_season(world, journeys)
  food = List.filled_by(world.years.size, year => Food(seasons, year))
  miss = challenge.first_miss(years, food)
  Outcome { challenge, world, journeys, years, seasons, food, miss }
}

pub fn Outcome.is_met(self, goal: Goal, year: Int) -> Bool {
  @challenge.is_met(goal, @years[year], @food[year])
}

pub fn Outcome.figure(self, miss: Miss) -> Int {
  miss.goal.figure(@years[miss.year], @food[miss.year])
}
