// Tests that nothing on a finished chart of pairs covers a mark, and that its badges can be
// followed.
import ./chart
import ./helpers { Steps, Terraces, chart_of, hop_along, hop_over, poles, terraced, usual }
import ./hop { Hop }
import ./leg { legs_of }
import ./masts { SectionLength, Sections }
import ./plan { Plan }
import ./route { Relays }
import ./survey { Metres }
import ./svg_readers {
  Disc, attribute, axes, centres, class_of, content, corners, disc_of, discs, elements, painted,
}

// Each has an outline, which reaches up to a pixel beyond its radius.
fn Disc.touches(self, other: Disc) -> Bool {
  (other.centre.x - @centre.x).hypot(other.centre.y - @centre.y) < @radius + other.radius + 2.0
}

// Whether a disc reaches a figure on an axis, whose letters are at most 12 pixels high.
fn Disc.touches_figure(self, figure: Str) -> Bool {
  (x, y) = (attribute(figure, "x"), attribute(figure, "y"))
  length = svg.text_width(content(figure), 12.0)
  start = x - if figure.contains("tick end") { length } else { length / 2.0 }
  nearest = Spot {
    x: @centre.x.clamp(start, start + length),
    y: @centre.y.clamp(y - 12.0, y + 3.0),
  }

  @touches(Disc { centre: nearest, radius: 0.0 })
}

fn pair_marks(page: Str, id: Str) -> List<Disc> {
  discs(page, id, ["clear", "unconfirmed", "out-of-stock", "obstructs-neighbour", "obstructed"])
}

// The marks are painted last, so not even the ring or a line is over one.
fn check_marks_are_on_top(page: Str, leg: Leg) {
  id = leg.id("trade").text()
  expect painted(page, id)
    .last_items(pair_marks(page, id).size)
    .all(shape => { shape.starts_with("<circle") and class_of(shape) != "chosen" })
}

// Checks that no badge on a hop's chart of pairs hides anything, and that each stretch of boundary
// has its ridge's number. Returns how many badges stand further off, with a line.
fn check_pair_badges(page: Str, leg: Leg) -> Int {
  id = leg.id("trade").text()
  marks = pair_marks(page, id)
  ring = discs(page, id, ["chosen"])
  (across, up) = axes(page, id)
  boundary = leg.trade.boundary.filter(rest => max(rest.beam.a, rest.beam.b) <= leg.trade.reach)
  figures = elements(page, id, "tick middle") + elements(page, id, "tick end")
  key = centres(page, leg.id("trade-legend").text(), "chosen")[0]
  lines = elements(page, id, "leader").map(leader => corners(leader))
  shapes = painted(page, leg.id("trade-ridges").text())

  var numbers = List<Text>(), seen = List<Disc>()
  for shape in shapes.chunks(2) {
    badge = disc_of(shape[0])
    centre = badge.centre
    expect not (marks + ring + seen).any(other => other.touches(badge))
    expect not figures.any(figure => badge.touches_figure(figure))
    expect centre.x + badge.radius < key.x - 10.0
    seen.push(badge)
    numbers.push(content(shape[1]))

    // A reader follows the badge's line, or else looks for the boundary that's nearest to it.
    (from, most) = match lines.first_where(line => line[0] == centre) {
      some(line) => (line[1], 0.2)
      none => (centre, 13.0)
    }

    apart = boundary.map(rest => {
      x = across.zero + F64(rest.beam.a) / 1000.0 * across.pixels_per_unit
      y = up.zero + F64(rest.beam.b) / 1000.0 * up.pixels_per_unit
      ((x - from.x).hypot(y - from.y), rest.point)
    })

    ridge = leg.limiting[(content(shape[1]).to_int() else panic("a number")) - 1]
    own = apart.filter(((_, point)) => ridge.first <= point <= ridge.last).min_by(rest => rest.0)
      else panic("the ridge has a stretch")
    expect own.0 < most and apart.all(other => other.0 > own.0 - 0.2)
  }

  for index, ridge in leg.limiting {
    expect numbers.has("{index + 1}")
      == boundary.any(rest => ridge.first <= rest.point <= ridge.last)
  }

  lines.size
}

// Checks each hop's chart of pairs, and returns how many badges have a line.
fn check_marks_and_badges(hop: Hop, kit: Poles, relays: Relays = 0) -> Int {
  plan = Plan(hop, kit, 2_000_000, relays)
  legs = legs_of(plan)
  page = chart.draw(plan, legs)
  for leg in legs { check_marks_are_on_top(page, leg) }
  legs.sum(leg => check_pair_badges(page, leg))
}

test "a ridge's badge doesn't hide whether a pair works" {
  page = chart_of(hop_over("0,1000,0\n200,1007,0\n400,1000,0", usual))
  [badge] = discs(page, "trade-ridges", ["ridge outlined", "blocked outlined"])
    else panic("there's one ridge")
  expect pair_marks(page, "trade").size == 36
  expect not pair_marks(page, "trade").any(mark => mark.touches(badge))
}

// Up to more marks than a badge can fit between.
type SomeSections = Int where 1 <= it <= 20

test "no badge overlaps a mark, the ring, a figure or another badge" (
  steps: Steps,
  section: SectionLength,
  max_sections: SomeSections,
) {
  for length in [3000, section] {
    _ = check_marks_and_badges(hop_along(steps), Poles {
      section: length,
      max_sections,
      stock: none,
    })
  }
}

test "nor does one on any hop of a route" (terraces: Terraces) {
  _ = check_marks_and_badges(terraced(terraces), Poles { ..poles, max_sections: 3, stock: 8 }, 3)
}

// A row of poplars on a dome, where the lowest beams rest on each in turn.
test "dozens of ridges are all numbered, however many marks there are" {
  rows = List.filled_by(97, at => {
    "{at * 10},{if at % 2 == 1 { Metres.units(at * (96 - at) * 20 + 50_000).text() } else { "0" }},0"
  })

  max_sections: Sections = each(6, 60, 100)
  lines = check_marks_and_badges(hop_over(rows.join("\n")), Poles { ..poles, max_sections })
  if max_sections > 6 { expect lines > 24 }
}

test "a badge has a line only if there's no room for it between the marks" {
  (section, max_sections, lines) = each((3000, 6, 0), (1000, 24, 1))
  hill = hop_over("0,1000,0\n200,1007,0\n400,1000,0", usual)
  expect check_marks_and_badges(hill, Poles { section, max_sections, stock: none }) == lines
}
