import ./helpers { bare, hop_over, hop_over_roofs, poles, usual }
import ./leg { legs_of }
import ./survey

const sites = Names { a: "A", b: "B" }

fn warning(plan: Plan) -> Text? { gap_warning(plan) else caution(plan, legs_of(plan)[0]) }

expect room(199) == "0.1 m to spare"
expect room(0) == "0 m to spare"
expect room(-1) == "0.1 m short"

test "a ridge is named after its crest, a point nearby or a site" {
  path = survey.parse(
    "distance_m,ground_m,trees_m,name\n0,0,0,Tallo\n10,0,0,\n500,0,0,Deurali\n520,0,0,\n521,0,0,\n1000,0,4,"
  )
  names = [0, 1, 2, 3, 4, 5].map(crest => ridge_name(path, sites, Ridge {
    first: crest,
    last: crest,
    crest,
    spare: 0,
  }))

  expect names
    == ["Ground by mast A", "Ridge", "Deurali", "Near Deurali", "Ridge", "Trees by mast B"]
}

expect short_name(Point { distance: 0, ground: 0, trees: 0, name: "Salla\r\nDanda" })
  == "Salla Danda"

// Nepali spelling needs the invisible joiner.
expect short_name(Point { distance: 0, ground: 0, trees: 0, name: "र्\u{200d}याले" })
  == "र्\u{200d}याले"

test "the warning names the longest gap, wherever it is, even on a blocked hop" {
  (second, third, longest) = each(
    (500, 800, "0 km to 0.5 km"),
    (300, 800, "0.3 km to 0.8 km"),
    (400, 700, "0.7 km to 1.2 km"),
  )
  (ground, verdict) = each((0, "UNCONFIRMED"), (90, "BLOCKED"))
  hop = hop_over("0,50,0\n{second},{ground},0\n{third},0,0\n1200,0,0\n1300,50,0")
  plan = Plan(hop, poles, 250_000)
  text = summary(plan, legs_of(plan))
  expect text.lines()[1].starts_with("{verdict}: ")
  expect text.lines()[2] == "3 unsurveyed gaps of over 250 m. The longest runs from {longest}."
}

test "a blocked hop's ridges are listed with the closest masts, A first" {
  plan = Plan(hop_over("0,0,0\n100,30,0\n1000,0,0"), Poles { ..poles, stock: 8 }, 900_000)
  expect summary(plan, legs_of(plan)).lines()[1..] == [
    "BLOCKED: No masts of up to 18 m (6 sections) will do. Equal masts would have to be 30.1 m tall.",
    "Limiting ridges, with masts of 18 m and 6 m:",
    "  1. Ridge at 0.1 km: 13.3 m short",
  ]
}

test "a hop that's short of stock says how many sections it needs" {
  plan = Plan(hop_over("0,0,0\n500,10,0\n1000,0,0"), Poles { ..poles, stock: 3 }, 500_000)
  expect advice(plan) == "The hop needs at least 7 sections, and there are only 3."
}

// At mid-path the zone is 2.499 m and the bulge 1 mm, so 3 m masts leave room for 0.5 m of bushes.
test "the warning about the land between points counts its trees" {
  link = Link { ..bare, fresnel_percent: 100 }
  expect warning(Plan(hop_over("0,0,0.5\n200,0,0.5", link), poles, 200_000)) is none
  expect warning(Plan(hop_over("0,0,0.52\n200,0,0.52", link), poles, 200_000))
    == "Take care: between surveyed points, near 0.1 km, the beam may be 0.1 m short. Survey a point there."
}

test "an unnamed ridge is called after the closest of the names nearby" {
  path = survey.parse(
    "distance_m,ground_m,trees_m,name\n0,0,0,\n485,0,0,Tallo\n500,0,0,\n505,0,0,Deurali\n515,0,0,Mathlo\n1000,0,0,"
  )
  expect ridge_name(path, sites, Ridge { first: 2, last: 2, crest: 2, spare: 0 }) == "Near Deurali"
}

expect short_name(Point { distance: 0, ground: 0, trees: 0, name: "x".repeat(33) })
  == "x".repeat(31) + "…"

expect kilometres(1_234_499) == "1.234 km"
expect kilometres(1_234_500) == "1.235 km"

// The antenna is just the margin above the bushes at its site, and the land falls by 1 in 20. At
// 12 m out it has fallen 0.6 m, while 60% of the zone is 1.198 m and the bulge is 3 mm.
test "the warning finds land that's in the way just beside a mast" {
  link = Link { ..usual, frequency: 900_000 }
  (rows, place) = each(
    ("0,50,2\n200,40,2\n2000,0,0\n4000,50,0", "0.01"),
    ("0,50,0\n2000,0,0\n3800,40,2\n4000,50,2", "3.98"),
  )
  words = warning(Plan(hop_over(rows, link), poles, 2_000_000)) else ""
  expect words.starts_with("Take care: between surveyed points, near {place}")
  expect words.contains("the beam may be 0.7 m short")
}

// Beyond the relay the land is level, and the zone reaches it midway between two points.
test "a later hop's warning counts from A, and a long gap on another hop silences it" {
  hop = hop_over("0,0,0\n150,20,0\n400,100,0.52\n600,100,0.52", Link {
    ..bare,
    fresnel_percent: 100,
  })

  clear = Plan(hop, poles, 250_000, max_relays: 1)
  expect summary(clear, legs_of(clear)).lines()[5..] == [
    "Hop A to R1, 0.4 km",
    "Limiting ridges, with masts of 3 m and 3 m:",
    "  1. Trees by mast R1 at 0.4 km: 2.4 m to spare",
    "Hop R1 to B, 0.2 km",
    "Take care: between surveyed points, near 0.5 km, the beam may be 0.1 m short. Survey a point there.",
    "Limiting ridges, with masts of 3 m and 3 m:",
    "  1. Trees by mast R1 at 0.4 km: 2.4 m to spare",
  ]
  unsure = Plan(hop, poles, 200_000, max_relays: 1)
  expect not summary(unsure, legs_of(unsure)).contains("Take care")
}

test "a limit at a site is named after the roof, unless the trees are taller" {
  (trees, name) = each((0, "Roof"), (6, "Roof"), (7, "Trees"))
  path = hop_over_roofs("0,0,{trees},6\n100,0,0,").survey
  expect ridge_name(path, sites, Ridge { first: 0, last: 0, crest: 0, spare: 0 })
    == "{name} by mast A"
}

// Land as high as these roofs would reach into the zone midway.
test "the warning about the land doesn't join one roof to the next" {
  link = Link { ..usual, frequency: 433_000 }
  expect warning(Plan(hop_over_roofs("0,0,0,6\n200,0,0,6", link), poles, 200_000)) is none
  expect warning(Plan(hop_over_roofs("0,0,6,6\n200,0,6,6", link), poles, 200_000)) is not none
}
