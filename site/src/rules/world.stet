// All that an eel can meet: what's been built, and the water at each tick of a run of years.
import ./calendar { Weather, year_ticks }
import ./plan { Plan }
import ./water { Water }
import ./wetland { Level }

pub type World { pub readonly plan: Plan, pub readonly years: List<Weather>, waters: List<Water> }

pub fn World.new(plan: Plan, years: [Weather]) -> World {
  World { plan, years, waters: Level.all.map(level => Water(plan, level)) }
}

pub fn World.end(self) -> Int { @years.size * year_ticks }

pub fn World.level(self, tick: Int) -> Level {
  @years[tick / year_ticks].level(calendar.season_at(tick))
}

pub fn World.water(self, tick: Int) -> read Water { @waters[Int(@level(tick))] }
