// A few eels that swim through the plan while the player builds. They keep the same rules as the
// others, but they're only a preview, and no year counts them.
import random
import ./calendar { Weather }
import ./journey { Journey }
import ./plan { Plan }
import ./wetland { Level }
import ./world { World }

const count = 24

table year_with_autumn_at(level: Level) -> Weather {
  :drought => :drought
  :low     => :gentle
  :high    => :wet
  :flood   => :flood
}

claim every level: Level { year_with_autumn_at(level).level(:autumn) == level }

// They all set out at once, at the start of a season that has this level.
pub fn send(plan: Plan, level: Level) -> List<Journey> {
  world = World(plan, [year_with_autumn_at(level)])
  var rng = random.new(1)
  List.filled_by(count, i => Journey(world, 2 + i % 6, calendar.season(0, :autumn).start, edit rng))
}
