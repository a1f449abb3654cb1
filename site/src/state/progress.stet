// The challenge that the player is on, and those that they've won.
import ../rules/challenge { Challenge }

pub var current = Challenge.basket
pub var won: List<Challenge> = []

pub fn choose(chosen: Challenge) { @current = chosen }

pub fn record_win() {
  if not @won.has(@current) { @won.push(@current) }
}
