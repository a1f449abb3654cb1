// The challenges, and how a year's tally and its food are judged against them.
import json { Json }
import ./calendar { Weather }
import ./food { Food }
import ./meals
import ./migration { breeders_needed }
import ./tally { Tally }

pub table Challenge | title: Str         | least_catch: Int | most_wasted: Int | needs_meals: Bool {
  basket            | "The first basket" | 15               | 10               | false
  current           | "Turn the current" | 25               | 10               | false
  drought           | "The big dry"      | 25               | 10               | false
  flood             | "The big wet"      | 25               | 10               | false
  marsh             | "High and dry"     | 25               | 2                | false
  generations       | "Built to last"    | 20               | 10               | false
  food              | "Food all year"    | 15               | 10               | true
  lean              | "The lean years"   | 15               | 10               | true
}

pub Challenge is Json

pub fn Challenge.years(self) -> List<Weather> {
  match self {
    :basket => [:gentle, :gentle]
    :current => [:gentle, :gentle, :gentle]
    :drought => [:gentle, :dry, :drought]
    :flood => [:drought, :flood, :wet]
    :marsh => [:wet, :wet, :wet]
    :generations => [:wet, :drought, :flood, :dry, :stormy, :gentle]
    :food => [:gentle, :gentle, :dry]
    :lean => [:gentle, :flood, :dry, :flood, :drought, :wet]
  }
}

pub fn Challenge.next(self) -> Challenge? { Challenge.all.get(Int(self) + 1) }

pub type Goal = harvest | breeders | waste | meals

pub fn Challenge.goals(self) -> List<Goal> {
  Goal.all.filter(goal => goal != :meals or @needs_meals)
}

pub fn Goal.figure(self, tally: Tally, food: Food) -> Int {
  match self {
    :harvest => tally.large_caught
    :breeders => tally.large_escaped
    :waste => tally.small_caught + tally.stranded + food.died
    :meals => food.hunger?.eaten else meals.need
  }
}

// What each goal asks for, written out without the helpers that the code uses.
pub spec fn Challenge.accepts(self, goal: Goal, year: Tally, food: Food) -> Bool {
  match goal {
    :harvest => year.large_caught >= @least_catch
    :breeders => year.large_escaped >= 30
    :waste => year.small_caught + year.stranded + food.died <= @most_wasted
    :meals => not @needs_meals or food.hunger is none
  }
}

pub fn Challenge.is_met(self, goal: Goal, year: Tally, food: Food) -> Bool {
  claim result == @accepts(goal, year, food)

  match goal {
    :harvest => goal.figure(year, food) >= @least_catch
    :breeders => goal.figure(year, food) >= breeders_needed
    :waste => goal.figure(year, food) <= @most_wasted
    :meals => not @needs_meals or food.hunger is none
  }
}

pub data Miss { year: Int, goal: Goal }

pub spec fn Miss.comes_after(self, year: Int, goal: Goal) -> Bool {
  year < @year or (year == @year and Int(goal) < Int(@goal))
}

// A catch has to be steady, so a good year never makes up for a bad one.
pub fn Challenge.first_miss(self, years: [Tally], food: [Food]) -> Miss? {
  require food.size == years.size
  claim (result is none) == every i, year in years {
    year.large_caught >= @least_catch
      and year.large_escaped >= 30
      and year.small_caught + year.stranded + food[i].died <= @most_wasted
      and (not @needs_meals or food[i].hunger is none)
  }

  // The miss is a real one, and nothing was missed in an earlier year or by an earlier goal.
  claim if result is some(miss) {
    0 <= miss.year < years.size and not @accepts(miss.goal, years[miss.year], food[miss.year])
  }

  claim every year, tally in years {
    every goal: Goal {
      @accepts(goal, tally, food[year])
        or (result is some(miss) and not miss.comes_after(year, goal))
    }
  }

  for year, tally in years {
    if Goal.all.first_where(goal => not @is_met(goal, tally, food[year])) is some(goal) {
      return Miss { year, goal }
    }
  }

  none
}
