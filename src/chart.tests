// Tests of the whole page, and that its parts agree with each other.
import ./helpers { FewSections, bare, chart_of, hop_over, hop_over_roofs, poles }
import ./hop { Hop }
import ./masts { Poles, SectionLength }
import ./radio { Link }
import ./survey { Distance, Elevation, Metres, RoofHeight, TreeHeight }
import ./svg_readers {
  are_at, attribute, axes, centres, check_exaggeration, elements, key_of, number, texts,
}

data Row { stride: Distance, ground: Elevation, trees: TreeHeight, roof: RoofHeight? }
type Rows = List<Row> where 2 <= it.size <= 6

test "any hop is drawn, to the exaggeration that's stated" (
  rows: Rows,
  link: Link,
  section: SectionLength,
  max_sections: FewSections,
) {
  var csv = "", length = 0
  for index, row in rows {
    if index > 0 { length += max(row.stride / (rows.size - 1), 1) }
    csv.add("{Metres.units(length)},{Metres.units(row.ground)},{Metres.units(row.trees)},")
    csv.add("{Metres.units(row.roof else 0)}\n")
  }

  page = chart_of(hop_over_roofs(csv, link), Poles { section, max_sections, stock: none })
  expect not page.contains("NaN") and not page.contains("inf")
  for view in ["profile", "close-up"] { _ = check_exaggeration(page, view, length) }

  // The scale leaves room for every treetop and both antennas.
  sky = elements(page, "profile", "sky")[0]
  for spot in centres(page, "profile", "surveyed") + centres(page, "profile", "antenna") {
    expect 0.0 <= spot.y - attribute(sky, "y") <= attribute(sky, "height")
  }

  // Nothing is written off the page, where it would state nothing.
  for text in page.lines().filter(line => line.starts_with("<text") and line.contains(" x='")) {
    expect 0.0 < attribute(text, "x") < attribute(page, "width")
    expect 0.0 < attribute(text, "y") < attribute(page, "height")
  }
}

test "only relays shrink the masts' lettering, and only roofs make the advice fit its banner" {
  (relays, roof) = (each(0, 1), each(0, 6))
  page = chart_of(hop_over_roofs("0,0,0,{roof}\n200,90,0,\n400,0,0,"), relays: relays)
  expect page.contains("#labels .badge") == (relays > 0)
  expect page.contains(".building") == (roof > 0)
  expect elements(page, "heading", "advice")[0].contains("font-size") == (roof > 0)
}

test "a name can't break the SVG" {
  path = survey.parse("distance_m,ground_m,trees_m,name\n0,0,0,<b>&\u{1}\n90,0,0,नाङ्गी")
  expect chart_of(Hop(path, bare)).contains("From &lt;b&gt;&amp;\u{fffd} (A) to नाङ्गी (B)")
}

test "a millimetre turns the banner and the ridge from clear to blocked" {
  (crest, banner, badge) = each(("17.985", "clear", "ridge"), ("17.986", "blocked", "blocked"))
  page = chart_of(hop_over("0,0,0\n500,{crest},0\n1000,0,0"))
  expect texts(page, "heading", "status middle") == [banner.upper_ascii()]
  expect elements(page, "heading", banner).size == 1
  expect elements(page, "labels", "{badge} outlined").size == 1
}

test "a long gap is veiled, and the chart doesn't say that the path is clear" {
  valley = hop_over("0,50,0\n100,0,0\n500,0,0\n900,0,0\n1000,50,0")
  expect chart_of(valley, max_gap: 400_000).contains(">CLEAR<")
  page = chart_of(valley, max_gap: 399_999)
  expect page.contains(">UNCONFIRMED<") and not page.contains("CLEAR")
  expect not page.contains("class='clear") and not page.contains(">Works<")
  [veil] = elements(page, "profile", "veil") else panic("gaps that touch share a veil")
  expect attribute(veil, "x") == 197.0 and attribute(veil, "width") == 856.0
}

test "a ridge has the same number in the list and in each view" {
  page = chart_of(hop_over("0,0,0\n200,12,0\n500,0,0\n800,7,0\n1000,0,0"))
  for id in ["findings", "close-up", "trade-ridges"] {
    expect texts(page, id, "badge middle") == ["1", "2"]
  }

  expect texts(page, "findings", "")[..2]
    == ["Ridge at 0.2 km: 1.1 m to spare", "Ridge at 0.8 km: 0.7 m to spare"]

  (along, _) = axes(page, "close-up")
  (across, up) = axes(page, "trade")
  for index, (distance, height) in [(200.0, 12.01), (800.0, 7.01)] {
    expect along.shows(centres(page, "close-up", "ridge outlined")[index].x, distance)

    // The badge is 9 pixels down and to the left of a pair whose beam just touches the ridge.
    badge = centres(page, "trade-ridges", "ridge outlined")[index]
    (a, b) = (across.value(badge.x + 9.0), up.value(badge.y - 9.0))
    expect (a + (b - a) * distance / 1000.0 - height).abs() < 0.005
  }
}

test "a later hop's views count from A, and name its own masts" {
  hop = hop_over("0,0,0\n600,100,4\n800,80,0\n1000,50,0")
  page = chart_of(hop, Poles { ..poles, stock: 8 }, 600_000, relays: 1)
  expect texts(page, "heading-2", "hop") == ["Hop R1 to B, 0.4 km"]
  expect are_at(axes(page, "close-up-2"), centres(page, "close-up-2", "surveyed")[..2], [
    (600.0, -2.0),
    (800.0, -0.997),
  ])
  expect texts(page, "findings-2", "")[..2]
    == ["Trees by mast R1 at 0.6 km: 2 m to spare", "Ridge at 0.8 km: 0.9 m to spare"]
  expect texts(page, "findings-2", "").has("3 surveyed points, which should be at most 600 m apart")
  expect texts(page, "close-up-2", "badge middle") == ["1", "2"]
  expect texts(page, "trade-2", "axis middle") == ["Mast at R1 (m)", "Mast at B (m)"]
  expect key_of(page, "trade-legend-2")[..4] == [
    "clear: Works",
    "out-of-stock: Tall enough, but the route takes more than the 8 sections in stock",
    "obstructs-neighbour: Clears this hop, but leaves a neighbouring hop obstructed",
    "obstructed: Too low",
  ]
}
