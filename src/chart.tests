// Tests of the whole page, and that its parts agree with each other.
import ./helpers {
  FewSections, Steps, Terraces, bare, chart_of, hop_along, hop_over, hop_over_roofs, poles,
  terraced, usual,
}
import ./hop { Hop }
import ./leg { legs_of }
import ./masts { Poles, SectionLength, Sections }
import ./radio { Link }
import ./route { Relays }
import ./survey { Distance, Elevation, Metres, RoofHeight, TreeHeight }
import ./svg_readers {
  Disc, are_at, attribute, axes, centres, check_exaggeration, class_of, content, corners, disc_of,
  discs, elements, key_of, number, painted, texts,
}

data Row { stride: Distance, ground: Elevation, trees: TreeHeight, roof: RoofHeight? }
type Rows = List<Row> where 2 <= it.size <= 6

test "any hop is drawn, to the exaggeration that's stated" (
  rows: Rows,
  link: Link,
  section: SectionLength,
  max_sections: FewSections,
) {
  var csv = "", length = 0
  for index, row in rows {
    if index > 0 { length += max(row.stride / (rows.size - 1), 1) }
    csv.add("{Metres.units(length)},{Metres.units(row.ground)},{Metres.units(row.trees)},")
    csv.add("{Metres.units(row.roof else 0)}\n")
  }

  page = chart_of(hop_over_roofs(csv, link), Poles { section, max_sections, stock: none })
  expect not page.contains("NaN") and not page.contains("inf")
  for view in ["profile", "close-up"] { _ = check_exaggeration(page, view, length) }

  // The scale leaves room for every treetop and both antennas.
  sky = elements(page, "profile", "sky")[0]
  for spot in centres(page, "profile", "surveyed") + centres(page, "profile", "antenna") {
    expect 0.0 <= spot.y - attribute(sky, "y") <= attribute(sky, "height")
  }

  // Nothing is written off the page, where it would state nothing.
  for text in page.lines().filter(line => line.starts_with("<text") and line.contains(" x='")) {
    expect 0.0 < attribute(text, "x") < attribute(page, "width")
    expect 0.0 < attribute(text, "y") < attribute(page, "height")
  }
}

test "a name can't break the SVG" {
  path = survey.parse("distance_m,ground_m,trees_m,name\n0,0,0,<b>&\u{1}\n90,0,0,नाङ्गी")
  expect chart_of(Hop(path, bare)).contains("From &lt;b&gt;&amp;\u{fffd} (A) to नाङ्गी (B)")
}

test "a millimetre turns the banner and the ridge from clear to blocked" {
  (crest, banner, badge) = each(("17.985", "clear", "ridge"), ("17.986", "blocked", "blocked"))
  page = chart_of(hop_over("0,0,0\n500,{crest},0\n1000,0,0"))
  expect texts(page, "heading", "status middle") == [banner.upper_ascii()]
  expect elements(page, "heading", banner).size == 1
  expect elements(page, "labels", "{badge} outlined").size == 1
}

test "a long gap is veiled, and the chart doesn't say that the path is clear" {
  valley = hop_over("0,50,0\n100,0,0\n500,0,0\n900,0,0\n1000,50,0")
  expect chart_of(valley, max_gap: 400_000).contains(">CLEAR<")
  page = chart_of(valley, max_gap: 399_999)
  expect page.contains(">UNCONFIRMED<") and not page.contains("CLEAR")
  expect not page.contains("class='clear") and not page.contains(">Works<")
  [veil] = elements(page, "profile", "veil") else panic("gaps that touch share a veil")
  expect attribute(veil, "x") == 197.0 and attribute(veil, "width") == 856.0
}

test "a ridge has the same number in the list and in each view" {
  page = chart_of(hop_over("0,0,0\n200,12,0\n500,0,0\n800,7,0\n1000,0,0"))
  for id in ["findings", "close-up", "trade-ridges"] {
    expect texts(page, id, "badge middle") == ["1", "2"]
  }

  expect texts(page, "findings", "")[..2]
    == ["Ridge at 0.2 km: 1.1 m to spare", "Ridge at 0.8 km: 0.7 m to spare"]

  (along, _) = axes(page, "close-up")
  (across, up) = axes(page, "trade")
  for index, (distance, height) in [(200.0, 12.01), (800.0, 7.01)] {
    expect along.shows(centres(page, "close-up", "ridge outlined")[index].x, distance)

    // The badge is 9 pixels down and to the left of a pair whose beam just touches the ridge.
    badge = centres(page, "trade-ridges", "ridge outlined")[index]
    (a, b) = (across.value(badge.x + 9.0), up.value(badge.y - 9.0))
    expect (a + (b - a) * distance / 1000.0 - height).abs() < 0.005
  }
}

test "a later hop's views count from A, and name its own masts" {
  hop = hop_over("0,0,0\n600,100,4\n800,80,0\n1000,50,0")
  page = chart_of(hop, Poles { ..poles, stock: 8 }, 600_000, relays: 1)
  expect texts(page, "heading-2", "hop") == ["Hop R1 to B, 0.4 km"]
  expect are_at(axes(page, "close-up-2"), centres(page, "close-up-2", "surveyed")[..2], [
    (600.0, -2.0),
    (800.0, -0.997),
  ])
  expect texts(page, "findings-2", "")[..2]
    == ["Trees by mast R1 at 0.6 km: 2 m to spare", "Ridge at 0.8 km: 0.9 m to spare"]
  expect texts(page, "findings-2", "").has("3 surveyed points, which should be at most 600 m apart")
  expect texts(page, "close-up-2", "badge middle") == ["1", "2"]
  expect texts(page, "trade-2", "axis middle") == ["Mast at R1 (m)", "Mast at B (m)"]
  expect key_of(page, "trade-legend-2")[..4] == [
    "clear: Works",
    "out-of-stock: Tall enough, but the route takes more than the 8 sections in stock",
    "obstructs-neighbour: Clears this hop, but leaves a neighbouring hop obstructed",
    "obstructed: Too low",
  ]
}

// The badges on the chart of pairs.

// Each has an outline, which reaches up to a pixel beyond its radius.
fn Disc.touches(self, other: Disc) -> Bool {
  (other.centre.x - @centre.x).hypot(other.centre.y - @centre.y) < @radius + other.radius + 2.0
}

fn pair_marks(page: Str, id: Str) -> List<Disc> {
  discs(page, id, ["clear", "unconfirmed", "out-of-stock", "obstructs-neighbour", "obstructed"])
}

fn pair_badges(page: Str, id: Str) -> List<Disc> {
  discs(page, id, ["ridge outlined", "blocked outlined"])
}

test "a ridge's badge doesn't hide whether a pair works" {
  page = chart_of(hop_over("0,1000,0\n200,1007,0\n400,1000,0", usual))
  [badge] = pair_badges(page, "trade-ridges") else panic("there's one ridge")
  expect pair_marks(page, "trade").size == 36
  expect not pair_marks(page, "trade").any(mark => mark.touches(badge))
}

// Whether a disc reaches a figure on an axis, whose letters are at most 12 pixels high.
fn Disc.touches_figure(self, figure: Str) -> Bool {
  (x, y) = (attribute(figure, "x"), attribute(figure, "y"))
  length = svg.text_width(content(figure), 12.0)
  start = x - if figure.contains("tick end") { length } else { length / 2.0 }
  nearest = Spot {
    x: @centre.x.clamp(start, start + length),
    y: @centre.y.clamp(y - 12.0, y + 3.0),
  }

  @touches(Disc { centre: nearest, radius: 0.0 })
}

// The marks are painted last, so not even the ring or a line is over one.
fn check_marks_are_on_top(page: Str, leg: Leg) {
  id = leg.id("trade").text()
  expect painted(page, id)
    .last_items(pair_marks(page, id).size)
    .all(shape => { shape.starts_with("<circle") and class_of(shape) != "chosen" })
}

// Checks that no badge on a hop's chart of pairs hides anything, and that each stretch of boundary
// has its ridge's number. Returns how many badges stand further off, with a line.
fn check_pair_badges(page: Str, leg: Leg) -> Int {
  id = leg.id("trade").text()
  marks = pair_marks(page, id)
  ring = discs(page, id, ["chosen"])
  (across, up) = axes(page, id)
  boundary = leg.trade.boundary.filter(rest => max(rest.beam.a, rest.beam.b) <= leg.trade.reach)
  figures = elements(page, id, "tick middle") + elements(page, id, "tick end")
  key = centres(page, leg.id("trade-legend").text(), "chosen")[0]
  lines = elements(page, id, "leader").map(leader => corners(leader))
  shapes = painted(page, leg.id("trade-ridges").text())

  var numbers = List<Text>(), seen = List<Disc>()
  for shape in shapes.chunks(2) {
    badge = disc_of(shape[0])
    centre = badge.centre
    expect not (marks + ring + seen).any(other => other.touches(badge))
    expect not figures.any(figure => badge.touches_figure(figure))
    expect centre.x + badge.radius < key.x - 10.0
    seen.push(badge)
    numbers.push(content(shape[1]))

    // A reader follows the badge's line, or else looks for the boundary that's nearest to it.
    (from, most) = match lines.first_where(line => line[0] == centre) {
      some(line) => (line[1], 0.2)
      none => (centre, 13.0)
    }

    apart = boundary.map(rest => {
      x = across.zero + F64(rest.beam.a) / 1000.0 * across.pixels_per_unit
      y = up.zero + F64(rest.beam.b) / 1000.0 * up.pixels_per_unit
      ((x - from.x).hypot(y - from.y), rest.point)
    })

    ridge = leg.limiting[(content(shape[1]).to_int() else panic("a number")) - 1]
    own = apart.filter(((_, point)) => ridge.first <= point <= ridge.last).min_by(rest => rest.0)
      else panic("the ridge has a stretch")
    expect own.0 < most and apart.all(other => other.0 > own.0 - 0.2)
  }

  for index, ridge in leg.limiting {
    expect numbers.has("{index + 1}")
      == boundary.any(rest => ridge.first <= rest.point <= ridge.last)
  }

  lines.size
}

// Checks each hop's chart of pairs, and returns how many badges have a line.
fn check_marks_and_badges(hop: Hop, kit: Poles, relays: Relays = 0) -> Int {
  plan = Plan(hop, kit, 2_000_000, relays)
  legs = legs_of(plan)
  page = draw(plan, legs)
  for leg in legs { check_marks_are_on_top(page, leg) }
  legs.sum(leg => check_pair_badges(page, leg))
}

// Up to more marks than a badge can fit between.
type SomeSections = Int where 1 <= it <= 20

test "no badge overlaps a mark, the ring, a figure or another badge" (
  steps: Steps,
  section: SectionLength,
  max_sections: SomeSections,
) {
  for length in [3000, section] {
    _ = check_marks_and_badges(hop_along(steps), Poles {
      section: length,
      max_sections,
      stock: none,
    })
  }
}

test "nor does one on any hop of a route" (terraces: Terraces) {
  _ = check_marks_and_badges(terraced(terraces), Poles { ..poles, max_sections: 3, stock: 8 }, 3)
}

// A row of poplars on a dome, where the lowest beams rest on each in turn.
test "dozens of ridges are all numbered, however many marks there are" {
  rows = List.filled_by(97, at => {
    "{at * 10},{if at % 2 == 1 { Metres.units(at * (96 - at) * 20 + 50_000).text() } else { "0" }},0"
  })

  max_sections: Sections = each(6, 60, 100)
  lines = check_marks_and_badges(hop_over(rows.join("\n")), Poles { ..poles, max_sections })
  if max_sections > 6 { expect lines > 24 }
}

test "a badge has a line only if there's no room for it between the marks" {
  (section, max_sections, lines) = each((3000, 6, 0), (1000, 24, 1))
  hill = hop_over("0,1000,0\n200,1007,0\n400,1000,0", usual)
  expect check_marks_and_badges(hill, Poles { section, max_sections, stock: none }) == lines
}
