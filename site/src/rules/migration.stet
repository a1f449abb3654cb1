// The eels that come down from the lake, year after year.
import random
import ./calendar { Season, year_ticks }
import ./eel { Girth }
import ./journey { Journey }
import ./tally { Tally }
import ./world { World }

// If fewer large eels than this reach the sea in a year, fewer eels come in the next.
pub const breeders_needed = 30

// Eels set out in the first half of each season.
const setting_out_ticks = calendar.season_ticks / 2

// The sizes come in turn, so half of the eels are large.
const girths: List<Girth> = [5, 2, 7, 4, 6, 3]

// The same works always meet the same luck, so any change in a result is the player's doing.
const seed = 6600

// With no breeders at all, half still come, since eels from other wetlands breed too.
fn arrivals(season: Season, breeders: Int) -> Int {
  require breeders >= 0
  claim season.eels / 2 <= result <= season.eels
  claim (result == season.eels) == (breeders >= breeders_needed)

  season.eels * (breeders_needed + min(breeders, breeders_needed)) / (2 * breeders_needed)
}

pub spec fn entering(all: [Journey], year: Int) -> Int {
  all.count(one => one.entered / year_ticks == year)
}

pub spec fn breeding(all: [Journey], year: Int) -> Int {
  all.count(one => {
    one.girth >= 5
      and one.fate() == :escaped
      and year * year_ticks < one.end() <= (year + 1) * year_ticks
  })
}

// A year gets all of its 150 eels if it's the first, or if 30 large ones got to sea in the year
// before. Otherwise it gets fewer, down to half.
pub spec fn is_stocked(all: [Journey], year: Int) -> Bool {
  opaque

  75 <= entering(all, year) <= 150
    and (entering(all, year) == 150) == (year == 0 or breeding(all, year - 1) >= 30)
}

pub fn journeys(world: World) -> List<Journey> {
  claim every one in result { one.is_lawful(world) }
  claim every year in 0..world.years.size { is_stocked(result, year) }

  var all = List<Journey>()
  var breeders = breeders_needed
  for year in 0..world.years.size {
    invariant every one in all { one.is_lawful(world) }
    invariant every past in 0..year { is_stocked(all, past) }
    invariant every later in year..world.years.size { entering(all, later) == 0 }
    invariant breeders == (if year == 0 { breeders_needed } else { breeding(all, year - 1) })

    for done, season in Season.all {
      invariant every one in all { one.is_lawful(world) }
      invariant every past in 0..year { is_stocked(all, past) }
      invariant every later in year + 1..world.years.size { entering(all, later) == 0 }
      invariant entering(all, year) == Season.all[..done].sum(past => arrivals(past, breeders))

      send_down(world, calendar.season(year, season).start, arrivals(season, breeders), edit all)
    }

    breeders = Tally(all, calendar.year(year)).large_escaped
  }

  all
}

fn send_down(world: World, start: Int, count: Int, edit all: List<Journey>) {
  claim all.size == old all.size + max(count, 0)
  claim all[..old all.size] == old all
  claim every i in old all.size..all.size { all[i].is_lawful(world) }

  claim every year: Int {
    if start % calendar.season_ticks == 0 {
      entering(all, year)
        == entering(old all, year) + (if year == start / year_ticks { max(count, 0) } else { 0 })
    }
  }

  // Eels that come later change nothing about an earlier year.
  claim every year in 0..start / year_ticks { breeding(all, year) == breeding(old all, year) }
  claim every year in 0..start / year_ticks {
    if start % calendar.season_ticks == 0 and is_stocked(old all, year) { is_stocked(all, year) }
  }

  for i in 0..count {
    var rng = random.stream(seed, all.size)
    entered = start + i * setting_out_ticks / count

    // An eel that sets out within a season sets out within its year.
    prove start <= entered < start + setting_out_ticks
    prove if start % calendar.season_ticks == 0 { entered / year_ticks == start / year_ticks }
    all.push(Journey(world, girths[all.size % girths.size], entered, edit rng))
  }
}
