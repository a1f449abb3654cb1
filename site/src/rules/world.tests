import ./grid { cell_at }
import ./samples

test "the water follows the plan, and changes on the first tick of each season" {
  world = World(samples.built([(3, 5, :raise(2))]), [:stormy, :flood])
  firsts = [0, 48, 96, 144, 192, 240, 288, 336]
  for offset in [0, 47] {
    creek = firsts.map(first => world.water(first + offset).depth(cell_at(3, 3)))
    dam = firsts.map(first => world.water(first + offset).depth(cell_at(3, 5)))
    expect creek == [0, 3, 1, 1, 2, 3, 3, 2]
    expect dam == [0, 2, 0, 0, 1, 2, 2, 1]
  }

  expect world.end() == 384
}
