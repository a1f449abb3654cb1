// The challenge that the player is on.
import ../rules/challenge { Challenge }

pub var current = Challenge.basket

pub fn choose(chosen: Challenge) { @current = chosen }
