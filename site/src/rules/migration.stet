// The eels that come down from the lake, year after year.
import random
import ./calendar { Season }
import ./eel { Girth }
import ./journey { Journey }
import ./tally { Tally }
import ./world { World }

// If fewer large eels than this reach the sea in a year, fewer eels come in the next.
pub const breeders_needed = 30

// Eels set out in the first half of each season.
const setting_out_ticks = calendar.season_ticks / 2

// The sizes come in turn, so half of the eels are large.
const girths: List<Girth> = [5, 2, 7, 4, 6, 3]

// The same works always meet the same luck, so any change in a result is the player's doing.
const seed = 6600

// With no breeders at all, half still come, since eels from other wetlands breed too.
fn arrivals(season: Season, breeders: Int) -> Int {
  require breeders >= 0
  claim season.eels / 2 <= result <= season.eels
  claim (result == season.eels) == (breeders >= breeders_needed)

  season.eels * (breeders_needed + min(breeders, breeders_needed)) / (2 * breeders_needed)
}

pub fn journeys(world: World) -> List<Journey> {
  claim every one in result { one.is_lawful(world) }

  var all = List<Journey>()
  var breeders = breeders_needed
  for year in 0..world.years.size {
    for season in Season.all {
      send_down(world, calendar.season(year, season).start, arrivals(season, breeders), edit all)
    }

    breeders = Tally(all, calendar.year(year)).large_escaped
  }

  all
}

fn send_down(world: World, start: Int, count: Int, edit all: List<Journey>) {
  claim all.size == old all.size + max(count, 0)
  claim all[..old all.size] == old all
  claim every i in old all.size..all.size { all[i].is_lawful(world) }

  for i in 0..count {
    var rng = random.stream(seed, all.size)
    entered = start + i * setting_out_ticks / count
    all.push(Journey(world, girths[all.size % girths.size], entered, edit rng))
  }
}
