// The plan that the player is working on.
import ../rules/plan { Plan }
import ../rules/wetland { Level }

pub var plan = Plan()

// The water level that the map shows while the player builds.
pub var level = Level.low

pub fn preview(chosen: Level) { @level = chosen }
