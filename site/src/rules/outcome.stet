// All that comes of trying a plan in a challenge.
import ./calendar
import ./challenge { Challenge, Miss }
import ./journey { Journey }
import ./migration
import ./plan { Plan }
import ./tally { Tally }
import ./world { World }

pub data Outcome { world: World, journeys: List<Journey>, years: List<Tally>, miss: Miss? }

pub fn Outcome.new(plan: Plan, challenge: Challenge) -> Outcome {
  world = World(plan, challenge.years())
  journeys = migration.journeys(world)
  years = List.filled_by(world.years.size, year => Tally(journeys, calendar.year(year)))
  Outcome { miss: challenge.first_miss(years), world, journeys, years }
}
