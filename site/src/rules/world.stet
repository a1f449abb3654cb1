// All that an eel can meet: what's been built, and the water at each tick of a run of years.
import ./calendar { Season, Weather, year_ticks }
import ./grid { Cell }
import ./plan { Plan }
import ./water { Water, is_reachable }
import ./wetland { Level }

pub type World { pub readonly plan: Plan, pub readonly years: List<Weather>, waters: List<Water> }
  claim @waters.size == Level.all.size
  claim every level: Level { @waters[Int(level)] == Water(@plan, level) }
  claim every level: Level {
    every cell: Cell {
      @waters[Int(level)].is_wet(cell) == is_reachable(cell, @plan, level)
    }
  }

pub fn World.new(plan: Plan, years: [Weather]) -> World {
  claim result.plan == plan and result.years == years

  World { plan, years, waters: Level.all.map(level => Water(plan, level)) }
}

pub fn World.end(self) -> Int { @years.size * year_ticks }

pub fn World.level(self, tick: Int) -> Level {
  claim every year, weather in @years {
    every season: Season {
      if calendar.is_in_season(tick, year, season) { result == weather.level(season) }
    }
  }

  @years[calendar.year_at(tick)].level(calendar.season_at(tick))
}

pub fn World.water(self, tick: Int) -> read Water {
  claim result == Water(@plan, @level(tick))
  claim every cell: Cell {
    result.is_wet(cell) == is_reachable(cell, @plan, @level(tick))
  }

  @waters[Int(@level(tick))]
}
