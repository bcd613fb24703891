// Tests of the side views, as they're drawn on the finished page.
import ./helpers {
  FewSections, Steps, Terraces, chart_of, hop_along, hop_over, hop_over_roofs, poles, terraced,
  usual, usual_2400,
}
import ./chart
import ./leg { legs_of }
import ./masts { Poles }
import ./route { Relays }
import ./svg_readers {
  after, are_at, attribute, axes, centre_of, centres, check_exaggeration, content, corners, disc_of,
  elements, is_inside, key_of, marked, number, painted_over, texts,
}

fn mast_ends(page: Str, id: Str) -> List<Spot> {
  elements(page, id, "mast").flat_map(mast => corners(mast))
}

// The land, the masts and the beam.

test "the masts and the land are drawn to the scale of the axis" {
  page = chart_of(hop_over("0,0,0\n500,10,0\n1000,0,0"))
  scale = check_exaggeration(page, "profile", 1_000_000)
  [a, b] = elements(page, "profile", "antenna") else panic("there are two masts")
  expect (attribute(a, "cy") - attribute(b, "cy") - 3.0 * scale).abs() < 0.02  // 9 m and 12 m
  crest = number(after(elements(page, "profile", "ground")[0], " 625,").cut(' ').0)
  expect (attribute(a, "cy") - crest - 1.015 * scale).abs() < 0.02
}

// At 5 km of 20, the earth bulges by 4.416 m, and at 10 km by 5.888 m.
test "a long hop's land and beam are where the axes say, with the earth's curve" {
  page = chart_of(hop_over("0,200,0\n5000,120,10\n10000,100,0\n20000,160,0"))
  expect texts(page, "profile", "axis middle")
    == ["Height above sea level (m)", "Distance from A (km)"]
  expect texts(page, "profile", "note middle") == ["The earth&#39;s curve adds 5.89 m at mid-path"]
  whole = axes(page, "profile")
  expect are_at(whole, centres(page, "profile", "surveyed"), [
    (0.0, 200.0),
    (5.0, 134.416),
    (10.0, 105.888),
    (20.0, 160.0),
  ])
  for class in ["earth", "grid"] {
    curve = corners(elements(page, "profile", class)[0])
    expect whole.1.shows(curve[curve.size / 2].y, whole.1.value(curve[0].y) + 5.888)
  }

  poles_drawn = mast_ends(page, "profile")
  expect are_at(whole, poles_drawn, [(0.0, 200.0), (0.0, 203.0), (20.0, 160.0), (20.0, 163.0)])
  expect corners(elements(page, "profile", "beam")[0])
    .all(spot => whole.1.shows(spot.y, 203.0 - 2.0 * whole.0.value(spot.x)))

  expect texts(page, "close-up", "axis middle")
    == ["Height above the beam (m)", "Distance from A (km)"]
  expect are_at(axes(page, "close-up"), centres(page, "close-up", "surveyed"), [
    (0.0, -3.0),
    (5.0, -58.584),
    (10.0, -77.112),
    (20.0, -3.0),
  ])
}

// At 5 km of 20, the earth bulges by 4.416 m. Midway along the second hop, the zone is 21.644 m.
test "a route's profile has each mast, and each beam with its zone, on the earth's curve" {
  page = chart_of(hop_over("0,0,0\n5000,300,4\n20000,150,0"), max_gap: 5_000_000, relays: 1)
  expect texts(page, "heading", "advice")[1..]
    == ["A: 3 m (1 section)", "R1 at 5 km: 6 m (2 sections)", "B: 3 m (1 section)"]
  expect texts(page, "labels", "badge middle") == ["A", "R1", "B"]
  expect texts(page, "labels", "label") + texts(page, "labels", "label end")
    == ["3 m mast", "6 m mast", "3 m mast"]

  whole = axes(page, "profile")
  a = (0.0, 3.0)
  relay = (5.0, 310.416)
  b = (20.0, 153.0)
  targets = elements(page, "labels", "leader").map(leader => corners(leader)[1])
  expect are_at(whole, targets, [a, relay, b])
  poles_drawn = mast_ends(page, "profile")
  expect are_at(whole, poles_drawn, [(0.0, 0.0), a, (5.0, 304.416), relay, (20.0, 150.0), b])

  beams = elements(page, "profile", "beam").map(beam => corners(beam))
  expect are_at(whole, beams.flat_map(beam => [beam[0], beam[beam.size - 1]]), [a, relay, relay, b])
  zone = corners(elements(page, "profile", "zone")[1]).filter(spot => whole.0.shows(spot.x, 12.5))
  expect are_at(whole, zone, [(12.5, 231.708 + 21.644), (12.5, 231.708 - 21.644)])
}

test "a dense survey makes a small chart that still shows a lone tall tree" {
  rows = List.filled_by(20_001, metre => "{metre},0,{if metre == 10_001 { 9 } else { 0 }}")
  page = chart_of(hop_over(rows.join("\n")))
  expect page.size < 200_000
  expect elements(page, "profile", "trees")[0].contains(" 625.05,")
}

test "the close-up shows the room that's required, and the crest under it" {
  page = chart_of(hop_over("0,0,0\n500,4,6\n1000,0,0", usual_2400))
  expect page.contains("Build 15 m (5 sections) at A and 15 m")
  scale = check_exaggeration(page, "close-up", 1_000_000)
  beam = attribute(elements(page, "close-up", "antenna")[0], "cy")

  // The lower edge of each oval comes second, and the land's outline has only one edge.
  for (class, depth) in [
    ("zone", 5.589),
    ("required", 4.353),
    ("trees", 4.985),
    ("ground", 10.985),
  ] {
    edges = elements(page, "close-up", class)[0].split_text(" 625,").list()
    expect (number(edges[edges.size - 1].cut(' ').0) - beam - depth * scale).abs() < 0.05
  }
}

// At mid-path, 60% of the zone is 3.353 m.
test "what's coloured as in the way is the land above the required clearance" {
  page = chart_of(hop_over("0,0,0\n500,10,6\n1000,0,0", usual_2400))
  (id, beam) = each(("profile", 18.0), ("close-up", 0.0))
  [clip, _, group, land, ..] =
    after(page, "<clipPath id='{id}-intrusion-clip'>").lines() else panic("a clipped shape")
  expect group.contains("url(#{id}-intrusion-clip)") and land.contains("class='intrusion'")
  expect corners(land) == corners(elements(page, id, "trees")[0])

  scales = axes(page, id)
  edge = corners(clip)
  expect are_at(scales, edge.filter(spot => scales.0.shows(spot.x, 500.0)), [(500.0, beam - 4.353)])
  expect edge.last_items(2).all(spot => spot.y == attribute(elements(page, id, "sky")[0], "y"))
}

test "the side views' key says what each colour means" {
  expect key_of(chart_of(hop_over("0,0,0\n100,0,0")), "legend") == [
    "ground: Ground",
    "trees: Trees",
    "zone: First Fresnel zone",
    "intrusion: In the way",
    "required: Must stay clear: 0% of the zone&#39;s radius, plus 0 m",
  ]
}

// Gaps.

test "each view veils each gap, even one that's thinner than a pixel" {
  rows = List
    .filled_by(2001, metre => metre)
    .filter(metre => metre != 501 and not 1000 < metre < 1200)
    .map(metre => "{metre},0,0")
  page = chart_of(hop_over(rows.join("\n")), max_gap: 1000)
  for id in ["profile", "close-up"] {
    expect elements(page, id, "veil").map(veil => (attribute(veil, "x"), attribute(veil, "width")))
      == [(357.5, 3.0), (625.0, 107.0)]
  }
}

test "a gap is veiled where it is, and no hop of its route is coloured as working" {
  page = chart_of(hop_over("0,0,0\n200,90,0\n1000,0,0"), relays: 1)
  veils = ["profile", "close-up-1", "close-up-2"].map(id => {
    elements(page, id, "veil").map(veil => (attribute(veil, "x"), attribute(veil, "width")))
  })

  expect veils == [[(304.0, 856.0)], [], [(90.0, 1070.0)]]
  expect not page.contains("class='clear") and not page.contains(">Works<")
}

// Buildings.

// The middle of the bottom and of the top of each rectangle of a class.
fn walls(page: Str, id: Str, class: Str = "building") -> List<Spot> {
  elements(page, id, class).filter(shape => shape.starts_with("<rect")).flat_map(wall => {
    (x, y) = (attribute(wall, "x") + attribute(wall, "width") / 2.0, attribute(wall, "y"))
    [Spot { x, y: y + attribute(wall, "height") }, Spot { x, y }]
  })
}

test "each side view shows a mast rising from its building, on the ground that was surveyed" {
  page = chart_of(hop_over_roofs("0,100,23,6\n400,110,5,2.5"))
  expect texts(page, "labels", "label")[0] == "18 m mast"
  expect texts(page, "labels", "label end")[0] == "3 m mast"
  expect marked(page, "chosen") == [(18, 3)]

  (id, a, b) = each(("profile", 100.0, 110.0), ("close-up", -24.0, -5.5))
  scales = axes(page, id)
  expect are_at(scales, walls(page, id), [(0.0, a), (0.0, a + 6.0), (400.0, b), (400.0, b + 2.5)])
  expect are_at(scales, mast_ends(page, id), [
    (0.0, a + 6.0),
    (0.0, a + 24.0),
    (400.0, b + 2.5),
    (400.0, b + 5.5),
  ])
  [first, .., last, _, _] = corners(elements(page, id, "ground")[0]) else panic("a closed shape")
  expect are_at(scales, [first, last], [(0.0, a), (400.0, b)])
}

test "the close-up reaches the building under a tall mast, at either end" {
  page = chart_of(hop_over_roofs(each("0,0,23,6\n400,0,0,", "0,0,0,\n400,0,23,6")))
  [_, roof] = walls(page, "close-up") else panic("there's one building")
  sky = elements(page, "close-up", "sky")[0]
  expect roof.y + 20.0 < attribute(sky, "y") + attribute(sky, "height")
}

// At 5 km of 20, the earth bulges by 4.416 m.
test "a relay's building is on the earth's curve, and in both of its close-ups" {
  hop = hop_over_roofs("0,0,0,\n5000,300,4,7.5\n20000,150,0,")
  page = chart_of(hop, max_gap: 15_000_000, relays: 1)
  whole = axes(page, "profile")
  expect are_at(whole, walls(page, "profile"), [(5.0, 304.416), (5.0, 311.916)])
  expect are_at(whole, mast_ends(page, "profile")[2..4], [(5.0, 311.916), (5.0, 314.916)])
  for nth in [1, 2] {
    id = "close-up-{nth}"
    expect are_at(axes(page, id), walls(page, id), [(5.0, -10.5), (5.0, -3.0)])
    expect key_of(page, "legend-{nth}").has("building: Building")
  }
}

// The beam is at 18 m, and the earth bulges by 15 mm.
test "a building with no mast is drawn, and the part of it that's too high is in the way" {
  (trees, roof) = each((0, 25), (30, 25), (30, 17))
  page = chart_of(hop_over_roofs("0,0,0,\n500,0,{trees},{roof}\n1000,0,0,"))
  (id, ground) = each(("profile", 0.015), ("close-up", -17.985))
  scales = axes(page, id)
  top = (500.0, ground + F64(roof))
  expect are_at(scales, walls(page, id), [(500.0, ground), top])
  expect scales.1.shows(centres(page, id, "surveyed")[1].y, ground + F64(max(trees, roof)))
  in_the_way: List<(F64, F64)> = if roof > 18 { [(500.0, ground + 17.985), top] } else { [] }
  expect are_at(scales, walls(page, id, "intrusion"), in_the_way)
}

test "a dense town makes a small chart that still shows its tallest building" {
  rows = List.filled_by(20_001, metre => "{metre},0,0,{if metre == 10_001 { 9 } else { 4 }}")
  page = chart_of(hop_over_roofs(rows.join("\n")))
  expect page.size < 400_000
  highest = walls(page, "profile").min_by(spot => spot.y) else panic("there are buildings")
  expect axes(page, "profile").1.shows(highest.y, 9.0 + 5.888)
}

// Labels and badges.

test "each limiting ridge is labelled with the room that it leaves" {
  page = chart_of(hop_over("0,0,0\n200,19,0\n500,6,0\n800,16,0\n1000,0,0"))
  expect elements(page, "labels", "badge middle").map(badge => Text(content(badge)))
    == ["A", "B", "1", "2"]
  expect page.contains(">Ridge: 1.1 m short<") and page.contains(">Ridge: 1.9 m to spare<")
  expect elements(page, "labels", "blocked outlined").size == 1
}

test "each label names what it points to" {
  page = chart_of(hop_over("0,0,0\n200,12,0\n500,0,0\n800,7,0\n1000,0,0"))
  expect texts(page, "labels", "badge middle") == ["A", "B", "1", "2"]
  expect texts(page, "labels", "label")
    == ["15 m mast", "Ridge: 1.1 m to spare", "Ridge: 0.7 m to spare"]
  expect texts(page, "labels", "label end") == ["6 m mast"]
  targets = elements(page, "labels", "leader").map(leader => corners(leader)[1])
  expect are_at(axes(page, "profile"), targets, [
    (0.0, 15.0),
    (1000.0, 6.0),
    (200.0, 12.01),
    (800.0, 7.01),
  ])
  expect texts(page, "profile", "axis middle").has("Distance from A (m)")
}

// The close-up's badges, from A to B.
fn close_up_badges(page: Str) -> List<Text> {
  ["ridge outlined", "blocked outlined"]
    .flat_map(class => elements(page, "close-up", class))
    .sorted_by(badge => centre_of(badge).x)
}

// Whether any land shows in a badge's square, or within two pixels of it. What's in the way is
// land.
fn covers_land(page: Str, badge: Str) -> Bool {
  land = corners(elements(page, "close-up", "trees")[0])
  top = attribute(elements(page, "close-up", "sky")[0], "y")
  disc = disc_of(badge)
  step = (disc.radius + 2.0) / 6.0
  for column in -6..=6 {
    for row in -6..=6 {
      spot = Spot { x: disc.centre.x + F64(column) * step, y: disc.centre.y + F64(row) * step }
      if spot.y >= top and is_inside(land, spot) { return true }
    }
  }

  false
}

fn check_close_up_badges(hop: Hop, kit: Poles) {
  page = chart_of(hop, kit)
  limiting = legs_of(Plan(hop, kit, 500_000))[0].limiting
  badges = close_up_badges(page)
  expect badges.size == limiting.size
  expect not badges.any(badge => covers_land(page, badge))

  sky = elements(page, "close-up", "sky")[0]
  (top, bottom) = (attribute(sky, "y"), attribute(sky, "y") + attribute(sky, "height"))
  spots = badges.map(badge => centre_of(badge))
  for index, centre in spots {
    expect spots[..index].all(other => (other.x - centre.x).hypot(other.y - centre.y) > 20.0)

    // A line leads from each badge to its crest, or as near to it as the frame reaches.
    crest = centres(page, "close-up", "surveyed")[limiting[index].crest]
    leader = corners(elements(page, "close-up", "leader")[index])
    expect leader == [centre, Spot { ..crest, y: crest.y.clamp(top, bottom) }]
  }
}

test "a badge in the close-up doesn't cover a crest that's in the way" {
  page = chart_of(hop_over("0,0,0\n500,10,6\n1000,0,0", usual_2400))
  expect close_up_badges(page).map(badge => covers_land(page, badge)) == [false]
}

test "each badge in the close-up points to its crest, and covers no land or other badge" (
  steps: Steps,
  max_sections: FewSections,
) {
  check_close_up_badges(hop_along(steps), Poles { ..poles, max_sections })
}

test "a badge points to a crest that's above the frame, below it, or beside a blocked site" {
  rows = each(
    "0,0,0\n500,300,0\n1000,0,0",
    "0,0,0\n100,15,0\n500,-90,0\n900,-75,0\n1000,-90,0",
    "0,0,30\n5,30,0\n1000,0,0",
  )
  check_close_up_badges(hop_over(rows), poles)
}

// The order of painting.

// These are thin, small or see-through, so whatever is under one still shows. A clip has no class.
const see_through: List<Text> = [
  "", "zone", "required", "veil", "gap middle", "surveyed", "beam", "grid", "note middle",
]

// What's painted inside a side view's frame, over the first shape of a class.
fn inside_over(page: Str, id: Str, class: Str) -> List<Text> {
  classes = painted_over(page, id, class)
  copy classes[..classes.find("border") else panic("a frame has a border")]
}

test "the earth's curve doesn't hide the words on a gap" {
  page = chart_of(hop_over("0,80,0\n8000,80,0\n12000,80,0\n20000,80,0", usual), max_gap: 200_000)
  expect texts(page, "profile", "gap middle") == ["not surveyed"]
  expect not painted_over(page, "profile", "gap middle").has("earth")
}

test "the earth's curve doesn't hide a beam that goes through it, or what's in the way" {
  plain = hop_over(List.filled_by(251, at => "{at * 200},80,0").join("\n"), usual)
  class = each("beam", "required", "intrusion")
  expect not painted_over(chart_of(plain), "profile", class).has("earth")
}

test "nothing solid is painted over a side view's findings, or over the curve's note" (
  terraces: Terraces,
  relays: Relays,
) {
  plan = Plan(terraced(terraces), poles, each(100_000, 200_000), relays)
  legs = legs_of(plan)
  page = chart.draw(plan, legs)
  for id in [Text("profile")] + legs.map(leg => leg.id("close-up").text()) {
    // The land in the zone is meant to be red.
    expect inside_over(page, id, "zone").all(over => over == "intrusion" or see_through.has(over))
    for class in ["veil", "surveyed", "beam"] {
      if elements(page, id, class).is_empty() { continue }
      expect inside_over(page, id, class).all(over => see_through.has(over))
    }
  }

  expect inside_over(page, "profile", "note middle").is_empty()
}
