// One eel's whole way through the wetland. Eels don't affect each other on the way, so each journey
// is worked out by itself, and can then be replayed from any moment.
import random { Rng }
import ./eel { Fate, Girth, Move }
import ./grid { Cell }
import ./water
import ./wetland { inlet }
import ./world { World }

// There's a move for each tick, beginning with the one in which the eel `entered`.
pub type Journey {
  pub readonly girth: Girth,
  pub readonly entered: Int,
  pub readonly moves: List<Move>,
  // The eel's generator before each move, and after the last.
  luck: ProofOnly<List<Rng>>,
}
  claim @luck.size == @moves.size + 1
  claim @entered >= 0 and @moves.size >= 1 and @entered + @moves.size <= Int.max_value()
  // Nothing more happens to an eel once it's caught, has escaped or is stranded.
  claim every i in 0..@moves.size - 1 { @moves[i].fate == :swimming }

// Every move keeps the rules, and an eel is only left swimming when the years have run out.
pub spec fn Journey.is_lawful(self, world: World) -> Bool {
  opaque

  @end() <= world.end() <= Int.max_value()
    and (@fate() != :swimming or @end() == world.end())
    and every i in 0..@moves.size {
      eel.is_lawful(world, @girth, @cell_before(i), @entered + i, @moves[i])
        and eel.is_drawn(world, @cell_before(i), @entered + i, @moves[i].to, @luck[i], @luck[i + 1])
    }
}

pub fn Journey.new(world: World, girth: Girth, entered: Int, edit rng: Rng) -> Journey {
  require 0 <= entered < world.end()
  claim result.girth == girth and result.entered == entered
  claim result.is_lawful(world)

  // The harm: no eel is ever taken where there's no basket, or by one that it could slip through.
  claim if result.fate() == :caught {
    world.plan.at(result.last_cell()).basket is some(gap) and gap < girth
  }

  // Nor is one ever stranded in a place that the season's water can reach.
  claim if result.fate() == :stranded {
    not water.is_reachable(result.last_cell(), world.plan, world.level(result.end() - 1))
  }

  spec var luck: List<Rng> = [rng]
  var latest = eel.next_move(world, girth, inlet, entered, edit rng)
  spec luck = luck + [rng]
  var moves: List<Move> = [latest]
  while latest.fate == :swimming and entered + moves.size < world.end() {
    invariant moves.last() == latest and entered + moves.size <= world.end()
    invariant every i in 0..moves.size {
      eel.is_lawful(world, girth, start_of(moves, i), entered + i, moves[i])
    }

    invariant luck.size == moves.size + 1 and luck[moves.size] == rng
    invariant every i in 0..moves.size {
      eel.is_drawn(world, start_of(moves, i), entered + i, moves[i].to, luck[i], luck[i + 1])
    }

    latest = eel.next_move(world, girth, latest.to, entered + moves.size, edit rng)
    moves.push(latest)
    spec luck = luck + [rng]
  }

  spec last = moves.size - 1
  prove eel.is_lawful(world, girth, start_of(moves, last), entered + last, latest)
  Journey { girth, entered, moves, luck: proof_only(luck) }
}

fn start_of(moves: [Move], index: Int) -> Cell {
  if index == 0 { inlet } else { moves[index - 1].to }
}

pub fn Journey.cell_before(self, move: Int) -> Cell { start_of(@moves, move) }

// The first tick that's after the journey.
pub fn Journey.end(self) -> Int { @entered + @moves.size }

pub fn Journey.fate(self) -> Fate { @moves[@moves.size - 1].fate }

pub fn Journey.last_cell(self) -> Cell { @moves[@moves.size - 1].to }

// What has become of the eel when `tick` is about to begin. It's none until the eel has entered.
pub fn Journey.fate_at(self, tick: Int) -> Fate? {
  claim (result is none) == (tick <= @entered)
  claim if tick > @entered { result == @moves[min(tick - @entered, @moves.size) - 1].fate }

  if tick <= @entered { return none }
  if tick < @end() { :swimming } else { @fate() }
}
