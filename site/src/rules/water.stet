// Where the water lies at one level, and how strongly it runs from the lake to the sea.
import ./grid { Cell, cell_count }
import ./network { Pipe }
import ./plan { Plan }
import ./wetland { Height, Level }

// Heads are whole numbers, so that still water has exactly no current.
const inlet_head = 1_000_000

type Head = Int where 0 <= it <= inlet_head
pub type Strength = Int where it > 0
pub data Current { to: Cell, strength: Strength }

pub type Water { depths: List<Height>, currents: List<List<Current>> }
  claim @depths.size == cell_count and @currents.size == cell_count
  // Currents only run between wet cells that touch.
  claim every from: Cell {
    every current in @currents[from] {
      grid.are_touching(from, current.to) and @depths[from] > 0 and @depths[current.to] > 0
    }
  }

pub fn Water.new(plan: Plan, level: Level) -> Water {
  claim every cell: Cell {
    if result.is_wet(cell) { plan.at(cell).floor() < level.height }
  }

  depths = fill(plan, level)
  heads = find_heads(depths)
  Water { currents: List.filled_by(cell_count, cell => downhill(cell, depths, heads)), depths }
}

pub fn Water.depth(self, cell: Cell) -> Height { @depths[cell] }

pub fn Water.is_wet(self, cell: Cell) -> Bool { @depths[cell] > 0 }

pub fn Water.currents_from(self, cell: Cell) -> [Current] { @currents[cell] }

pub fn Water.outflow(self, cell: Cell) -> Int {
  @currents[cell].sum(current => Int(current.strength))
}

pub fn Water.reaches_sea(self) -> Bool { @outflow(wetland.inlet) > 0 }

// The part of all the moving water that goes through a cell, from 0 to 1.
pub fn Water.share(self, cell: Cell) -> F64 {
  if @reaches_sea() { F64(@outflow(cell)) / F64(@outflow(wetland.inlet)) } else { 0.0 }
}

pub fn Water.percent(self, cell: Cell) -> Int {
  (@share(cell) * 100.0).round().to_int_clamped(0, 100)
}

// Spreads water from the lake and the sea over all the lower ground that it can reach.
fn fill(plan: Plan, level: Level) -> List<Height> {
  claim result.size == cell_count
  claim every cell: Cell {
    result[cell] == 0 or result[cell] == level.height - plan.at(cell).floor()
  }

  var depths = List.filled(cell_count, Height(0))
  var reached = List<Cell>()
  for cell in 0..cell_count {
    if wetland.ground_at(cell) is :lake | :sea { reached.push(cell) }
  }

  while reached.pop() is some(cell) {
    depth = level.height - plan.at(cell).floor()
    if depth <= 0 or depths[cell] > 0 { continue }
    depths[cell] = depth
    reached.append(grid.neighbors(cell))
  }

  depths
}

// Deep water runs far more easily than shallow, and the shallower cell sets the pace.
fn ease(a: Height, b: Height) -> Int { min(a, b) * min(a, b) }

fn find_heads(depths: [Height]) -> List<Head> {
  var pipes = List<Pipe>()
  for from in 0..cell_count {
    for to in grid.neighbors(from) {
      between = ease(depths[from], depths[to])
      if from < to and between > 0 { pipes.push(Pipe { from, to, ease: F64(between) }) }
    }
  }

  heads = network.balance(pipes, List.filled_by(cell_count, cell => fixed_head(cell)))
  heads.map(head => Head((head * F64(inlet_head)).round().to_int_clamped(0, inlet_head)))
}

fn fixed_head(cell: Cell) -> F64? {
  if cell == wetland.inlet { return 1.0 }
  if wetland.ground_at(cell) == :sea { 0.0 } else { none }
}

fn downhill(from: Cell, depths: [Height], heads: [Head]) -> List<Current> {
  claim every current in result {
    grid.are_touching(from, current.to) and depths[from] > 0 and depths[current.to] > 0
  }

  var currents = List<Current>()
  for to in grid.neighbors(from) {
    strength = ease(depths[from], depths[to]) * (heads[from] - heads[to])
    if strength > 0 { currents.push(Current { to, strength }) }
  }

  currents
}
