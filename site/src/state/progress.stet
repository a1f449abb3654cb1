// The challenge that the player is on, and those that they've won.
import json { Json }
import storage
import ../rules/challenge { Challenge }

data Progress { latest: Challenge = :basket, won: List<Challenge> = [] }
Progress is Json

live saved = storage.slot("progress", Progress {})

// Each tab has its own, so that another tab can't change the challenge while its years pass.
pub var current: Challenge = @saved.value.latest
pub live won = @saved.value.won

pub fn choose(chosen: Challenge) {
  @current = chosen
  @saved.change(it => it.latest = chosen)
}

pub fn record_win() {
  challenge = @current
  @saved.change(it => if not it.won.has(challenge) { it.won.push(challenge) })
}
