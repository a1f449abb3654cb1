// Finds how water shares itself out among pipes, which is just how electricity does among wires.

// What flows through a pipe is its ease times the difference between the heads at its ends.
pub data Pipe { from: Int, to: Int, ease: F64 }

const tolerance = 1e-22

// Gives each junction a head at which as much flows out of it as in. Those that have a value in
// `fixed` keep it. This is the method of conjugate gradients.
pub fn balance(pipes: [Pipe], fixed: [F64?]) -> List<F64> {
  var heads = fixed.map(head => head else 0.0)
  var surplus = outflows(pipes, fixed, heads).map(flow => -flow)
  var direction = copy surplus
  var error = dot(surplus, surplus)

  // Without rounding, one round for each junction would be enough.
  for _ in 0..4 * fixed.size {
    if error < tolerance { break }
    effect = outflows(pipes, fixed, direction)
    stride = error / dot(direction, effect)
    for i in 0..fixed.size {
      heads[i] += stride * direction[i]
      surplus[i] -= stride * effect[i]
    }

    error_left = dot(surplus, surplus)
    for i in 0..fixed.size {
      direction[i] = surplus[i] + error_left / error * direction[i]
    }

    error = error_left
  }

  heads
}

// How much more leaves each junction than reaches it. One that's fixed may give or take any amount.
fn outflows(pipes: [Pipe], fixed: [F64?], heads: [F64]) -> List<F64> {
  var flows = List.filled(heads.size, 0.0)
  for pipe in pipes {
    flow = pipe.ease * (heads[pipe.from] - heads[pipe.to])
    if fixed[pipe.from] is none { flows[pipe.from] += flow }
    if fixed[pipe.to] is none { flows[pipe.to] -= flow }
  }

  flows
}

fn dot(a: [F64], b: [F64]) -> F64 {
  var total = 0.0
  for i, value in a { total += value * b[i] }

  total
}

test "the head drops most across the hardest pipe, and not at all into a dead end" {
  pipes = [
    Pipe { from: 0, to: 1, ease: 3.0 },
    Pipe { from: 1, to: 2, ease: 1.0 },
    Pipe { from: 1, to: 3, ease: 5.0 },
  ]
  heads = balance(pipes, [1.0, none, 0.0, none])
  expect heads.map(head => head.to_fixed(6)) == ["1.000000", "0.750000", "0.000000", "0.750000"]
}
