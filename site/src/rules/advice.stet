// Explains why a year missed a goal, and what might help.
import ./calendar { Period, Season }
import ./challenge { Miss }
import ./eel
import ./grid { Cell }
import ./outcome { Outcome }
import ./tally { Tally, meets }

pub type Advice =
  | set_basket
  | remove_dam(shut_seasons: List<Season>)
  | reach_water
  | dig_deep
  | fish_shallows
  | draw_current
  | let_go
  | open_way
  | widen_gaps
  | mend_shallows
  | dig_by_water
  | dig_higher
  | dig_pond
  | catch_more

pub table Advice.text(self) -> Text {
  :set_basket          => "There's no basket yet. Set one in the creek, or in a channel of your own."
  :remove_dam(seasons) => "Your dams stopped all the water in {in_words(seasons)}, and left eels waiting. Remove a dam, or cut a way around it that's deep enough to stay wet."
  :reach_water         => "No current reached a basket in autumn, when most eels run. A channel needs water at both ends."
  :dig_deep            => "In a drought only the river and deep channels run. Cut a deep channel across a bend, and set a basket in it."
  :fish_shallows       => "The flood went over your deep baskets. One in the creek or a shallow channel keeps working."
  :draw_current        => "Eels follow the current. Send more of it to a basket with a dam or a short cut, or try other gaps."
  :let_go              => "Widen a basket's gaps, or leave a strong current with no basket in it."
  :open_way            => "Many eels were still waiting for a current. Leave the water a way to the sea."
  :widen_gaps          => "Your baskets held small eels. Gaps of 4 cm let them all through."
  :mend_shallows       => "Falling water stranded eels. Look where on the map, and then dam that place off or cut a channel through it."
  :dig_by_water        => "Eels died when a pond dried out. Dig beside water that lasts, such as the river or a deep channel."
  :dig_higher          => "Rising water washed eels out of a pond. Dig on higher ground. No flood covers a stony rise."
  :dig_pond            => "Spare eels were shared with neighbors, and too few were kept. Dig a pond, or another, beside a basket."
  :catch_more          => "Every large eel caught by then was eaten. Catch more, with another basket, other gaps or more current."
}

fn in_words(seasons: [Season]) -> Text {
  require not seasons.is_empty()

  names = seasons.map(season => season.name)
  last = names.size - 1
  if last == 0 { names[0] } else { "{names[..last].join(", ")} and {names[last]}" }
}

// A lost catch is large, and thicker than the gaps of at least one basket in the plan. These are
// the ones that were stranded in the period.
spec fn lost_catches(run: Outcome, period: Period) -> Int {
  run.journeys.count(one => {
    meets(one, :stranded, period) and one.girth >= 5 and run.world.plan.could_hold(one.girth)
  })
}

// Whether some basket's tag shows a current at this tick, with no flood going over it.
spec fn has_working_basket(run: Outcome, tick: Int) -> Bool {
  any cell: Cell {
    site = run.world.plan.at(cell)
    site.basket is not none
      and run.world.water(tick).percent(cell) > 0
      and not site.has_drowned_basket(run.world.level(tick))
  }
}

// Whether any eel, large or small, was caught in the period.
spec fn has_catch(run: Outcome, period: Period) -> Bool {
  any one in run.journeys { meets(one, :caught, period) }
}

pub fn for_miss(run: Outcome, miss: Miss) -> Advice {
  spec period = calendar.year(miss.year)
  spec has_basket = any cell: Cell { run.world.plan.at(cell).basket is not none }
  spec ends_shut = not run.world.water(period.end - 1).reaches_sea()
  claim (result is :remove_dam(_)) == (miss.goal == :harvest and has_basket and ends_shut)

  // The harm: no season is blamed if water reached the sea at any tick of it, or left out if not.
  claim if result is :remove_dam(seasons) {
    every tick in period.start..period.end {
      seasons.has(calendar.season_at(tick)) == not run.world.water(tick).reaches_sea()
    }
  }

  spec is_made_up =
    run.years[miss.year].large_caught + lost_catches(run, period) >= run.challenge.least_catch
  spec autumn = calendar.season(miss.year, :autumn)
  spec was_working =
    has_working_basket(run, autumn.start) or (has_basket and has_catch(run, autumn))
  claim if miss.goal == :harvest {
    if was_working and not ends_shut {
      result == (if is_made_up { Advice.mend_shallows } else { Advice.draw_current })
    } else {
      result is not (:mend_shallows | :draw_current)
    }
  }

  // The harm: nobody whose basket caught an eel in autumn is told that no current reached it, that
  // it was dry, or that the flood went over it.
  claim if result is :reach_water | :dig_deep | :fish_shallows { not has_catch(run, autumn) }

  // The harm: the current is never blamed when the stranded eels would have made up the catch.
  claim if result == :draw_current { not is_made_up }

  claim if miss.goal == :waste {
    died = run.food[miss.year].died
    (result == :dig_by_water)
      == (died > run.years[miss.year].stranded and died > run.years[miss.year].small_caught)
  }

  claim if miss.goal == :meals and run.food[miss.year].hunger is some(hunger) {
    so_far = run.seasons[..4 * miss.year + Int(hunger.season) + 1]
    died = any one in so_far { one.died() > 0 }
    washed_out = any one in so_far { one.washed_out() > 0 }
    shared = any one in so_far { one.shared > 0 }
    (result == :dig_by_water) == died
      and (result == :dig_higher) == (washed_out and not died)
      and (result == :dig_pond) == (shared and not washed_out and not died)
      and (result == :catch_more) == not (shared or washed_out or died)
  }

  year = run.years[miss.year]
  match miss.goal {
    :harvest => for_poor_catch(run, miss.year)
    :breeders => for_few_breeders(year)
    :waste => for_waste(year, run.food[miss.year].died)
    :meals => for_hunger(run, miss.year)
  }
}

fn for_hunger(run: Outcome, year: Int) -> Advice {
  hunger = run.food[year].hunger else panic("only a hungry year misses the goal for meals")
  so_far = run.seasons[..calendar.season_index(year, hunger.season) + 1]
  if so_far.any(one => one.died() > 0) { return :dig_by_water }
  if so_far.any(one => one.washed_out() > 0) { return :dig_higher }
  if so_far.any(one => one.shared > 0) { :dig_pond } else { :catch_more }
}

fn for_waste(year: Tally, died_in_ponds: Int) -> Advice {
  if died_in_ponds > max(year.stranded, year.small_caught) { return :dig_by_water }
  if year.small_caught >= year.stranded { :widen_gaps } else { :mend_shallows }
}

fn for_few_breeders(year: Tally) -> Advice {
  if year.caught() >= max(year.swimming, year.stranded) { return :let_go }
  if year.swimming > year.stranded { :open_way } else { :mend_shallows }
}

fn for_poor_catch(run: Outcome, year: Int) -> Advice {
  if run.world.plan.baskets().is_empty() { return :set_basket }

  // Eels that a dam holds back go on once the way opens, but after spring that's too late to count.
  shut = shut_seasons(run, year)
  if shut.has(:spring) { return :remove_dam(shut) }

  if for_idle_baskets(run, calendar.season(year, :autumn)) is some(advice) { return advice }

  // This is a rule of thumb, since nobody can know that those eels would have met a basket.
  possible = run.years[year].large_caught + count_lost_catches(run, calendar.year(year))
  if possible >= run.challenge.least_catch { :mend_shallows } else { :draw_current }
}

// Why no basket was working in the autumn's current, or none if one was.
fn for_idle_baskets(run: Outcome, autumn: Period) -> Advice? {
  claim (result is none) == (has_working_basket(run, autumn.start) or has_catch(run, autumn))
  claim if result is some(advice) { advice is :reach_water | :dig_deep | :fish_shallows }

  // A basket can catch an eel in a current so weak that its tag shows 0%.
  if run.journeys.any(one => tally.ends_in(one, autumn, :caught)) { return none }

  level = run.world.level(autumn.start)
  in_current =
    run.world.plan.baskets().filter(cell => run.world.water(autumn.start).percent(cell) > 0)
  if in_current.is_empty() {
    return if level == :drought { :dig_deep } else { :reach_water }
  }

  if in_current.all(cell => run.world.plan.at(cell).has_drowned_basket(level)) {
    return :fish_shallows
  }

  none
}

fn count_lost_catches(run: Outcome, period: Period) -> Int {
  claim result == lost_catches(run, period)

  gap = run.world.plan.finest_gap() else return 0
  run.journeys.count(one => {
    tally.ends_in(one, period, :stranded)
      and eel.is_large(one.girth)
      and not eel.slips_through(one.girth, gap)
  })
}

// The river never runs dry by itself, so only dams can shut the way to the sea.
fn shut_seasons(run: Outcome, year: Int) -> List<Season> {
  claim every season: Season {
    result.has(season) == not run.world.water(calendar.season(year, season).start).reaches_sea()
  }

  Season.all.filter(season => {
    not run.world.water(calendar.season(year, season).start).reaches_sea()
  })
}
