import ./helpers { bare, hop_over, hop_over_roofs, usual_2400 }

test "trees, the bulge, the zone and the margin all add up" {
  plain = hop_over("0,100,0\n5000,100,8\n10000,100,0", usual_2400)
  needed = 8000 + 1472 + 10_603 + 1000
  expect plain.is_cleared_by(Beam { a: needed, b: needed })
  expect not plain.is_cleared_by(Beam { a: needed, b: needed - 1 })
}

test "the mast that's nearer a ridge counts for more" {
  ridge = hop_over("0,0,0\n100,9,0\n1000,0,0", bare)
  expect ridge.is_cleared_by(Beam { a: 11_000, b: 0 })
  expect not ridge.is_cleared_by(Beam { a: 0, b: 80_000 })
}

test "an antenna has to be above the trees at its own site" {
  wooded = hop_over("0,0,0\n100,50,7", Link { ..bare, margin: 1000 })
  expect wooded.is_cleared_by(Beam { a: 1000, b: 8000 })
  expect not wooded.is_cleared_by(Beam { a: 90_000, b: 7999 })
}

test "the tightest point depends on the tilt of the beam" {
  twins = hop_over("0,0,0\n100,9,0\n900,9,0\n1000,0,0")
  expect twins.tightest(Beam { a: 8000, b: 18_000 }) == 1
  expect twins.tightest(Beam { a: 18_000, b: 8000 }) == 2
  expect twins.least_spare(Beam { a: 18_000, b: 8000 }) == -6  // the earth's bulge
}

test "a stretch of a hop is judged as a survey of its own" {
  whole = hop_over("0,90,0\n2000,100,2\n7000,100,8\n12000,110,0\n13000,300,0", usual_2400)
  expect whole.stretch(1, 3) == hop_over("0,100,2\n5000,100,8\n10000,110,0", usual_2400)
  expect whole.stretch(0, 4) == whole
}

// At mid-path, the earth bulges by 15 mm.
test "an antenna is at the ground, plus the roof, plus its mast" {
  ridge = hop_over_roofs("0,100,0,6\n500,108.985,0,\n1000,102,0,2.5")
  expect ridge.spare(1, Beam { a: 3000, b: 4500 }) == 0
  expect not ridge.is_cleared_by(each(Beam { a: 2999, b: 4500 }, Beam { a: 3000, b: 4499 }))
}

test "a beam has to clear the higher of a roof and the trees, and not their sum" {
  village = hop_over_roofs("0,0,0,\n500,0,{each("0,9", "4,9", "9,9", "9,4")}\n1000,0,0,")
  expect village.least_spare(Beam { a: 9015, b: 9015 }) == 0
}

test "an antenna has to be the margin above its own roof, and any taller trees" {
  school = hop_over_roofs("0,0,2,6\n100,0,9,6", Link { ..bare, margin: 4000 })
  beam = Beam { a: 4000, b: 7000 }
  expect school.spare(0, beam) == 0 and school.spare(1, beam) == 0
}
