import ./survey

expect room(199) == "0.1 m to spare"
expect room(0) == "0 m to spare"
expect room(-1) == "0.1 m short"

test "a ridge is named after its crest, a point nearby or a site" {
  path = survey.parse(
    "distance_m,ground_m,trees_m,name\n0,0,0,Tallo\n10,0,0,\n500,0,0,Deurali\n520,0,0,\n521,0,0,\n1000,0,4,"
  )
  names = [0, 1, 2, 3, 4, 5].map(crest => ridge_name(path, Ridge {
    first: crest,
    last: crest,
    crest,
    spare: 0,
  }))

  expect names
    == ["Ground by mast A", "Ridge", "Deurali", "Near Deurali", "Ridge", "Trees by mast B"]
}

expect short_name(Point { distance: 0, ground: 0, trees: 0, name: "Salla\r\nDanda" })
  == "Salla Danda"
