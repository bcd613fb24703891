import ./helpers { Steps, hop_along, hop_over, poles }

test "a ridge in the middle trades a metre for a metre" {
  trade = Trade(hop_over("0,0,0\n500,10,0\n1000,0,0"), poles)
  expect trade.reach == 18_000
  expect trade.boundary.all(rest => rest.point == 1 and rest.beam.a + rest.beam.b == 20_030)
}

test "the trade reaches past the tallest masts if they aren't enough" {
  mountain = hop_over("0,0,0\n500,99.985,0\n1000,0,0")
  expect equal_height(mountain) == 100_000
  expect Trade(mountain, poles).reach == 150_000
}

test "each beam on the boundary clears the path, and wouldn't a millimetre lower" (steps: Steps) {
  hop = hop_along(steps)
  for rest in Trade(hop, poles).boundary {
    expect hop.is_cleared_by(rest.beam)
    expect hop.spare(rest.point, Beam { a: rest.beam.a - 1, b: rest.beam.b - 1 }) < 0
  }
}
