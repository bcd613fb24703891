// The side views as parts of the page: the scale of the whole profile and of each close-up, their
// labels, and their key.
import markup
import ./frame { Frame }
import ./geometry { bulge_at, outline, required_at, zone_at }
import ./hop { Beam, Hop }
import ./labels
import ./leg { Leg }
import ./plan { Plan }
import ./report
import ./side_view { View, beam_height, stations }
import ./svg { Area, Block, Spot }

// Draws the whole profile in `area`, which is moved down to make room for the labels.
pub fn draw_whole(plan: Plan, legs: [Leg], area: Area) -> Block {
  hop = plan.hop
  var low = hop.survey.site_a().ground, high = low
  for point in hop.survey.points {
    low = min(low, point.ground)
    high = max(high, point.top() + bulge_at(hop, point.distance))
  }

  for land in outline(hop) { high = max(high, land.top) }
  for leg in legs {
    for distance in stations(leg.hop) {
      radius = max(zone_at(leg.hop, distance, 100), required_at(leg.hop, distance))
      high = max(high, beam_height(plan, leg, distance) + radius)
    }
  }

  padding = (high - low).ceil_div(20)
  frame = Frame(area, 0, hop.survey.length(), low - 2 * padding, high + padding)
  view = View { kind: :whole, plan, hop, legs, frame }
  picture = frame.draw(
    svg.Id { kind: "profile" },
    "Height above sea level (m)",
    view.scenery("profile-intrusion") + view.curvature(),
  )

  // Each hop numbers its ridges from 1, so with several hops only the close-ups label them.
  var named = view.mast_labels()
  if not plan.has_relays() { named.append(view.ridge_labels()) }
  (tags, headroom) = labels.draw(named, area)
  Block {
    markup: svg.moved_down(headroom, [picture, view.draw_masts(), svg.group("labels", [tags])]),
    bottom: frame.bottom() + headroom,
  }
}

// How far below the beam a close-up has to reach, to show some of the building under each mast.
fn depth_of_roofs(hop: Hop, beam: Beam) -> Int {
  var tallest = 0
  if hop.survey.site_a().roof > 0 { tallest = beam.a }
  if hop.survey.site_b().roof > 0 { tallest = max(tallest, beam.b) }
  tallest * 5 / 4
}

pub fn draw_close_up(plan: Plan, legs: [Leg], at: Size, area: Area) -> Block {
  leg = legs[at]
  hop = leg.hop
  middle = hop.survey.length() / 2
  radius = max(max(zone_at(hop, middle, 100), required_at(hop, middle)), 1000)
  beam = plan.poles.beam(leg.masts)
  depth = max(2 * radius, depth_of_roofs(hop, beam))
  frame = Frame(area, leg.start, hop.survey.length(), -depth, radius * 5 / 4)
  view = View { kind: :close_up(beam), plan, hop, legs: legs[at..at + 1], frame }

  grid = frame.levels().map(level => {
    svg.line("grid", [frame.spot(frame.start, level), frame.spot(frame.end(), level)])
  })

  picture = frame.draw(
    leg.id("close-up"),
    "Height above the beam (m)",
    view.scenery("close-up-intrusion") + grid,
  )

  // The badges stand above the frame, since a ridge may fill its whole height.
  (tags, headroom) = labels.draw(view.ridge_labels(), area)
  Block {
    markup: svg.moved_down(headroom, [picture, view.draw_masts(), tags]),
    bottom: frame.bottom() + headroom,
  }
}

fn key_entry(class: Str, words: Str, start: Spot) -> List<Html> {
  swatch = Area { left: start.x, top: start.y - 11.0, width: 18.0, height: 12.0 }
  [svg.rectangle(class, swatch), svg.text("axis", start.x + 24.0, start.y, words)]
}

// What the colours in both views mean. The first row is full, so buildings get a second.
pub fn legend(plan: Plan, leg: Leg, start: Spot) -> Block {
  entries: List<(Text, Text, F64)> = [
    ("ground", "Ground", 90.0),
    ("trees", "Trees", 80.0),
    ("zone", "First Fresnel zone", 150.0),
    ("intrusion", "In the way", 110.0),
    ("required", "Must stay clear: {report.clearance_rule(leg.hop.link)}", 0.0),
  ]
  var parts = List<Html>(), x = start.x
  for (class, words, width) in entries {
    parts.append(key_entry(class, words, Spot { ..start, x }))
    x += width
  }

  var y = start.y
  if plan.hop.survey.has_roofs() {
    y += 20.0
    parts.append(key_entry("building", "Building", Spot { ..start, y }))
  }

  Block { markup: svg.group(leg.id("legend").text(), parts), bottom: y }
}
