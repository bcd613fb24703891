import ./helpers { hop_over, poles }

test "a valley needs one section at each end" {
  expect suggest(hop_over("0,50,0\n500,0,10\n1000,80,0"), poles) == Masts { a: 1, b: 1 }
}

test "the sections go to the end that's nearer the ridge" {
  expect suggest(hop_over("0,0,0\n100,11,0\n1000,0,0"), poles) == Masts { a: 4, b: 1 }
  expect suggest(hop_over("0,0,0\n900,11,0\n1000,0,0"), poles) == Masts { a: 1, b: 4 }
}

test "a tie goes to the most even pair, and then to the shorter mast at A" {
  expect suggest(hop_over("0,0,0\n500,8,0\n1000,0,0"), poles) == Masts { a: 3, b: 3 }
  expect suggest(hop_over("0,0,0\n500,10,0\n1000,0,0"), poles) == Masts { a: 3, b: 4 }
}

test "nothing is suggested if the masts would be too tall" {
  expect suggest(hop_over("0,0,0\n500,17.9,0\n1000,0,0"), poles) == Masts { a: 6, b: 6 }
  expect suggest(hop_over("0,0,0\n500,18,0\n1000,0,0"), poles) is none
}
