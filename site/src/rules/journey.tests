import ./calendar { Weather }
import ./grid { cell_at }
import ./plan { Plan }
import ./samples

fn journeys(world: World, count: Int, girth: Girth = 6, entered: Int = 0) -> List<Journey> {
  var rng = random.new(1)
  List.filled_by(count, _ => Journey(world, girth, entered, edit rng))
}

test "a basket that every eel meets holds just those that are thicker than its gaps" {
  world = World(samples.built([(3, 5, :raise(2)), (3, 3, :set_basket(4))]), [:gentle])
  fates = [2, 3, 4, 5, 6, 7].map(girth => journeys(world, 1, girth: girth)[0].fate())
  expect fates == [:escaped, :escaped, :escaped, :caught, :caught, :caught]
}

test "eels divide between the routes as the water does" {
  world = World(Plan(), [:flood])
  eels = journeys(world, 2000)
  for cell in [cell_at(3, 3), cell_at(3, 5), cell_at(9, 1), cell_at(9, 3)] {
    passed = eels.count(journey => journey.moves.any(move => move.to == cell))
    expect (F64(passed) / 2000.0 - world.water(0).share(cell)).abs() < 0.03
  }
}

test "an eel is stranded when its creek dries up" {
  world = World(samples.built([(3, 5, :raise(2))]), [:dry])
  spring = calendar.season(0, :spring).start
  journey = journeys(world, 1, entered: spring - 10)[0]
  expect journey.fate_at(spring - 10) is none
  expect journey.fate_at(spring) == :swimming
  expect journey.fate_at(spring + 1) == :stranded
  expect wetland.ground_at(journey.last_cell()) == :creek
}

test "an eel waits behind a dam until the water rises" {
  world = World(samples.built([(3, 5, :raise(2))]), [:drought])
  early = journeys(world, 1)[0]
  expect early.cell_before(calendar.season(0, :winter).start) == inlet
  expect early.fate() == :escaped
  expect journeys(world, 1, entered: calendar.season(0, :spring).start)[0].fate() == :swimming
}

test "a flood goes over a basket in a deep channel, but not one in the creek" {
  autumn = calendar.season(0, :autumn).start
  deep = World(samples.built([(9, 3, :cut(0)), (9, 3, :set_basket(1))]), [:flood])
  shallow = World(samples.built([(9, 3, :set_basket(1))]), [:flood])
  expect journeys(deep, 100, entered: autumn).all(journey => journey.fate() == :escaped)
  expect journeys(shallow, 100, entered: autumn).any(journey => journey.fate() == :caught)
}

// Of the moves that began in this kind of ground, the part that went nowhere.
fn part_stayed(world: World, ground: wetland.Ground) -> F64 {
  var moves = 0, stays = 0
  for journey in journeys(world, 1000) {
    for i, move in journey.moves {
      from = journey.cell_before(i)
      if wetland.ground_at(from) != ground { continue }
      moves += 1
      if move.to == from { stays += 1 }
    }
  }

  F64(stays) / F64(moves)
}

test "in a current, eels linger for three ticks in four among reeds, and never elsewhere" {
  world = World(Plan(), [:flood])
  expect (part_stayed(world, :marsh) - 0.75).abs() < 0.02
  expect part_stayed(world, :river) == 0.0 and part_stayed(world, :creek) == 0.0
}

test "a channel through the marsh has no reeds to linger in" {
  world = World(samples.built([(7, 2, :cut(0))]), [:gentle])
  expect part_stayed(world, :marsh) == 0.0
}
