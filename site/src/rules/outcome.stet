// All that comes of trying a plan in a challenge.
import ./calendar { Period }
import ./challenge { Challenge, Goal, Miss }
import ./journey { Journey }
import ./migration
import ./plan { Plan }
import ./tally { Tally, meets }
import ./world { World }

// Only this file can make one, so its claims hold for any outcome that the page shows.
pub type Outcome {
  pub readonly challenge: Challenge,
  pub readonly world: World,
  pub readonly journeys: List<Journey>,
  pub readonly years: List<Tally>,
  pub readonly miss: Miss?,
}
  claim @world.years == @challenge.years() and @years.size == @world.years.size
  claim every one in @journeys { one.is_lawful(@world) }
  claim every year in 0..@years.size { migration.is_stocked(@journeys, year) }
  // Each row of the table is the count of its own year.
  claim every year, row in @years { row.is_count_of(@journeys, calendar.year(year)) }
  // A win means that the eels met every goal in every year, and a loss names the first one missed.
  claim if @miss is some(miss) {
    0 <= miss.year < @years.size
      and not is_achieved(@journeys, @challenge, miss.goal, calendar.year(miss.year))
  }
  claim every year in 0..@years.size {
    every goal: Goal {
      is_achieved(@journeys, @challenge, goal, calendar.year(year))
        or (@miss is some(miss) and not miss.comes_after(year, goal))
    }
  }

// Whether these eels achieve a goal. It's written out from their journeys, without any tally.
pub spec fn is_achieved(
  journeys: [Journey],
  challenge: Challenge,
  goal: Goal,
  year: Period,
) -> Bool {
  match goal {
    :harvest =>
      journeys.count(one => one.girth >= 5 and meets(one, :caught, year)) >= challenge.least_catch
    :breeders => journeys.count(one => one.girth >= 5 and meets(one, :escaped, year)) >= 30
    :waste => {
      small_caught = journeys.count(one => one.girth < 5 and meets(one, :caught, year))
      small_caught + journeys.count(one => meets(one, :stranded, year)) <= challenge.most_wasted
    }
  }
}

pub fn Outcome.new(plan: Plan, challenge: Challenge) -> Outcome {
  claim result.challenge == challenge and result.world.plan == plan

  world = World(plan, challenge.years())
  journeys = migration.journeys(world)
  years = List.filled_by(world.years.size, year => Tally(journeys, calendar.year(year)))
  Outcome { miss: challenge.first_miss(years), challenge, world, journeys, years }
}
