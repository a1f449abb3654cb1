// Where the water lies at one level, and how strongly it runs from the lake to the sea.
import ./grid { Cell, cell_count }
import ./network { Pipe }
import ./plan { Plan }
import ./wetland { Height, Level }

// Heads are whole numbers, so that still water has exactly no current.
const inlet_head = 1_000_000

type Head = Int where 0 <= it <= inlet_head
pub type Strength = Int where it > 0
pub data Current { to: Cell, strength: Strength }

pub type Water { depths: List<Height>, currents: List<List<Current>> }
  claim @depths.size == cell_count and @currents.size == cell_count
  // Currents only run between wet cells that touch.
  claim every from: Cell {
    every current in @currents[from] {
      grid.are_touching(from, current.to) and @depths[from] > 0 and @depths[current.to] > 0
    }
  }

// Whether the water has nowhere left to spread, from the lake, the sea or any wet cell.
pub spec fn is_settled(depths: [Height], plan: Plan, level: Level) -> Bool {
  depths.size == cell_count and every cell: Cell {
    if depths[cell] == 0 and plan.at(cell).floor() < level.height {
      wetland.ground_at(cell) is not (:lake | :sea)
        and every other: Cell { depths[other] == 0 or not grid.are_touching(other, cell) }
    }
  }
}

// Whether the water couldn't settle without covering this cell. That leaves out low ground that's
// cut off from both the lake and the sea.
pub spec fn is_reachable(cell: Cell, plan: Plan, level: Level) -> Bool {
  every depths: List<Height> {
    if is_settled(depths, plan, level) { depths[cell] > 0 }
  }
}

// Water stands at its level over all the lower ground that it can reach, and nowhere else.
pub spec fn due_depth(cell: Cell, plan: Plan, level: Level) -> Int {
  if is_reachable(cell, plan, level) { level.height - plan.at(cell).floor() } else { 0 }
}

pub fn Water.new(plan: Plan, level: Level) -> Water {
  claim every cell: Cell { result.depth(cell) == due_depth(cell, plan, level) }
  claim every cell: Cell { result.is_wet(cell) == is_reachable(cell, plan, level) }
  claim every cell: Cell {
    if result.is_wet(cell) { plan.at(cell).floor() < level.height }
  }

  depths = fill(plan, level)
  heads = find_heads(depths)
  Water { currents: List.filled_by(cell_count, cell => downhill(cell, depths, heads)), depths }
}

pub fn Water.depth(self, cell: Cell) -> Height { @depths[cell] }

pub fn Water.is_wet(self, cell: Cell) -> Bool { @depths[cell] > 0 }

pub fn Water.currents_from(self, cell: Cell) -> [Current] { @currents[cell] }

pub fn Water.outflow(self, cell: Cell) -> Int {
  claim result == @currents_from(cell).sum(current => Int(current.strength))

  @currents[cell].sum(current => Int(current.strength))
}

pub fn Water.reaches_sea(self) -> Bool { @outflow(wetland.inlet) > 0 }

// The part of all the moving water that goes through a cell, from 0 to 1.
pub fn Water.share(self, cell: Cell) -> F64 {
  if @reaches_sea() { F64(@outflow(cell)) / F64(@outflow(wetland.inlet)) } else { 0.0 }
}

pub fn Water.percent(self, cell: Cell) -> Int {
  (@share(cell) * 100.0).round().to_int_clamped(0, 100)
}

// Spreads water from the lake and the sea over all the lower ground that it can reach.
fn fill(plan: Plan, level: Level) -> List<Height> {
  claim result.size == cell_count
  claim is_settled(result, plan, level)
  claim every cell: Cell { (result[cell] > 0) == is_reachable(cell, plan, level) }
  claim every cell: Cell {
    result[cell] == 0 or result[cell] == level.height - plan.at(cell).floor()
  }

  var depths = List.filled(cell_count, Height(0))
  var reached = List<Cell>()
  for cell in 0..cell_count {
    invariant every one in 0..cell {
      if wetland.ground_at(one) is :lake | :sea { reached.has(one) }
    }

    if wetland.ground_at(cell) is :lake | :sea { reached.push(cell) }
  }

  while reached.pop() is some(cell) {
    invariant every one: Cell {
      if depths[one] > 0 { is_reachable(one, plan, level) }
    }

    invariant every one in reached {
      if plan.at(one).floor() < level.height { is_reachable(one, plan, level) }
    }

    invariant every one: Cell {
      if depths[one] == 0 and plan.at(one).floor() < level.height and not reached.has(one) {
        wetland.ground_at(one) is not (:lake | :sea)
          and every other: Cell { depths[other] == 0 or not grid.are_touching(other, one) }
      }
    }

    depth = level.height - plan.at(cell).floor()
    if depth <= 0 or depths[cell] > 0 { continue }
    depths[cell] = depth
    reached.append(grid.neighbors(cell))
  }

  depths
}

// Deep water runs far more easily than shallow, and the shallower cell sets the pace.
fn ease(a: Height, b: Height) -> Int { min(a, b) * min(a, b) }

fn find_heads(depths: [Height]) -> List<Head> {
  var pipes = List<Pipe>()
  for from in 0..cell_count {
    for to in grid.neighbors(from) {
      between = ease(depths[from], depths[to])
      if from < to and between > 0 { pipes.push(Pipe { from, to, ease: F64(between) }) }
    }
  }

  heads = network.balance(pipes, List.filled_by(cell_count, cell => fixed_head(cell)))
  heads.map(head => Head((head * F64(inlet_head)).round().to_int_clamped(0, inlet_head)))
}

fn fixed_head(cell: Cell) -> F64? {
  if cell == wetland.inlet { return 1.0 }
  if wetland.ground_at(cell) == :sea { 0.0 } else { none }
}

fn downhill(from: Cell, depths: [Height], heads: [Head]) -> List<Current> {
  claim every current in result {
    grid.are_touching(from, current.to) and depths[from] > 0 and depths[current.to] > 0
  }

  var currents = List<Current>()
  for to in grid.neighbors(from) {
    strength = ease(depths[from], depths[to]) * (heads[from] - heads[to])
    if strength > 0 { currents.push(Current { to, strength }) }
  }

  currents
}
