// What one eel does in one tick.
import random { Rng }
import ./grid { Cell }
import ./site { Gap, Site }
import ./water { Current }
import ./wetland { Level }
import ./world { World }

// How thick an eel is, in centimeters.
pub type Girth = Int where 2 <= it <= 7

pub const least_large_girth = 5

// An eel that's feeding among reeds moves on in only one tick out of this many.
const reed_delay = 4

pub type Fate = caught | escaped | stranded | swimming

// Where an eel is when a tick ends, and what has become of it.
pub data Move { to: Cell, fate: Fate }

pub fn is_large(girth: Girth) -> Bool { girth >= least_large_girth }

pub fn slips_through(girth: Girth, gap: Gap) -> Bool { girth <= gap }

fn is_held(girth: Girth, site: Site, level: Level) -> Bool {
  gap = site.basket else return false
  not slips_through(girth, gap) and not site.has_drowned_basket(level)
}

// This is a raffle, in which each current has as many tickets as it has strength.
fn winner(currents: [Current], ticket: Int) -> Int {
  require 0 <= ticket < currents.sum(current => Int(current.strength))
  claim 0 <= result < currents.size
  claim 0
    <= ticket - currents[..result].sum(current => Int(current.strength))
    < currents[result].strength

  var left = ticket
  for index, current in currents {
    if left < current.strength { return index }
    left -= current.strength
  }

  panic("some current has every ticket")
}

// An eel in still water waits where it is.
fn swim(world: World, from: Cell, tick: Int, edit rng: Rng) -> Cell {
  water = world.water(tick)
  tickets = water.outflow(from)
  if tickets == 0 { return from }
  if world.plan.at(from).has_reeds() and rng.below(reed_delay) > 0 { return from }
  currents = water.currents_from(from)
  currents[winner(currents, rng.below(tickets))].to
}

// The rules of the game, for one tick. They're written out here without the helpers above.
pub spec fn is_lawful(world: World, girth: Girth, from: Cell, tick: Int, move: Move) -> Bool {
  water = world.water(tick)
  site = world.plan.at(move.to)
  follows_current = grid.are_touching(from, move.to)
    and water.is_wet(from)
    and water.is_wet(move.to)
    and water.currents_from(from).any(current => current.to == move.to)
  origin = world.plan.at(from)
  may_stay = not water.is_wet(from)
    or water.currents_from(from).is_empty()
    or (origin.ground == :marsh and origin.stonework == :untouched)
  is_too_thick = site.basket is some(gap) and girth > gap
  goes_over = world.level(tick) == :flood and site.floor() == 0
  is_at_sea = wetland.ground_at(move.to) == :sea

  ((move.to == from and may_stay) or follows_current)
    and (move.fate == :stranded) == (not water.is_wet(from))
    and (move.fate == :escaped) == (water.is_wet(from) and is_at_sea)
    and (move.fate == :caught)
      == (water.is_wet(from) and not is_at_sea and is_too_thick and not goes_over)
}

// The number that a generator gives next, and the generator that's left. Only claims use this.
fn roll(take rng: Rng, sides: Int) -> (Int, Rng) {
  number = rng.below(sides)
  (number, rng)
}

// Whether `to` is where the eel's luck takes it, and that luck is used up, from `before` to
// `after`. Reeds hold it on three rolls out of four. Otherwise it draws one of all the tickets, and
// follows the current that has it.
pub spec fn is_drawn(
  world: World,
  from: Cell,
  tick: Int,
  to: Cell,
  before: Rng,
  after: Rng,
) -> Bool {
  water = world.water(tick)
  currents = water.currents_from(from)
  if currents.is_empty() { return to == from and after == before }

  site = world.plan.at(from)
  is_in_reeds = site.ground == :marsh and site.stonework == :untouched
  (delay, luck) = if is_in_reeds { roll(before, 4) } else { (0, before) }
  if delay > 0 { return to == from and after == luck }

  (ticket, luck_left) = roll(luck, water.outflow(from))
  after == luck_left and any i, current in currents {
    first_ticket = currents[..i].sum(earlier => Int(earlier.strength))
    current.to == to and first_ticket <= ticket < first_ticket + current.strength
  }
}

pub fn next_move(world: World, girth: Girth, from: Cell, tick: Int, edit rng: Rng) -> Move {
  claim is_lawful(world, girth, from, tick, result)
  claim is_drawn(world, from, tick, result.to, old rng, rng)

  if not world.water(tick).is_wet(from) { return Move { to: from, fate: :stranded } }
  to = swim(world, from, tick, edit rng)
  if wetland.ground_at(to) == :sea { return Move { to, fate: :escaped } }
  if is_held(girth, world.plan.at(to), world.level(tick)) { return Move { to, fate: :caught } }
  Move { to, fate: :swimming }
}
