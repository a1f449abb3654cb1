test "each current wins with as many tickets as it has strength" {
  currents = [2, 1, 3].map(strength => Current { to: 0, strength })
  expect List.filled_by(6, ticket => winner(currents, ticket)) == [0, 0, 1, 2, 2, 2]
}
