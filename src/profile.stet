// The side views of a hop: the ground, the trees, the masts, the beam and the room that it needs.
import markup
import ./frame { Frame }
import ./geometry { beam_at, bulge_at, outline, required_at, zone_at }
import ./hop { Beam, Hop }
import ./labels { Label }
import ./leg { Leg }
import ./plan { Plan }
import ./report
import ./ridges { Ridge }
import ./survey { Distance, Gap, Point }
import ./svg { Area, Block, Spot }

// Curves are drawn in this many straight pieces.
const curve_steps = 120

// Even the shortest gap is drawn this many pixels wide.
const least_veil = 3.0

const most_marks = 250

// The distances at which curves are drawn. They crowd toward the ends, where the oval bends most.
fn stations(hop: Hop) -> List<Distance> {
  length = hop.survey.length()
  List.filled_by(curve_steps + 1, step => {
    length * (step * step * (3 * curve_steps - 2 * step)) / curve_steps.pow(3)
  })
}

// Keeps the highest spot in each column of pixels, so that a dense survey makes a small file and
// still shows every peak.
fn skyline(spots: [Spot]) -> List<Spot> {
  var kept = List<Spot>()
  for spot in spots {
    if edit kept.last() is some(last) and last.x.floor() == spot.x.floor() {
      if spot.y < last.y { last = spot }
    } else {
      kept.push(spot)
    }
  }

  kept
}

// In mountains the Fresnel zone is only a few pixels thick on the whole profile. So there's also a
// close-up, whose heights are measured from the beam.
type Kind = whole | close_up

type View { kind: Kind, hop: read Hop, gaps: [Gap], beam: Beam, frame: Frame }

fn View.spot(self, distance: Distance, height: Int) -> Spot {
  match @kind {
    :whole => @frame.spot(distance, height)
    :close_up => @frame.spot(distance, height - beam_at(@hop, @beam, distance))
  }
}

fn View.curve(self, height: fn(Distance) -> Int) -> List<Spot> {
  stations(@hop).map(distance => @spot(distance, height(distance)))
}

fn View.around_beam(self, offset: fn(Distance) -> Int) -> List<Spot> {
  @curve(distance => beam_at(@hop, @beam, distance) + offset(distance))
}

fn View.oval(self, class: Str, radius: fn(Distance) -> Int) -> Html {
  svg.polygon(class, @around_beam(radius) + @around_beam(distance => -radius(distance)).reversed())
}

// Closes a line from site to site into the shape between it and the level `y`.
fn View.closed(self, spots: [Spot], y: F64) -> List<Spot> {
  spots + [Spot { x: @frame.area.right(), y }, Spot { x: @frame.area.left, y }]
}

// Veils the land in each long gap, since what's drawn there is only a straight line between points.
fn View.unsurveyed(self) -> Html {
  area = @frame.area
  var veils = List<Area>()
  for gap in @gaps {
    left = @frame.x(gap.from)
    right = max(@frame.x(gap.to), left + least_veil)
    if edit veils.last() is some(last) and left <= last.right() + 1.0 {
      last.width = right - last.left
    } else {
      veils.push(Area { ..area, left, width: right - left })
    }
  }

  var parts = List<Html>()
  for veil in veils {
    parts.push(svg.rectangle("veil", veil))
    if veil.width >= 90.0 {
      parts.push(
        svg.text("gap middle", veil.left + veil.width / 2.0, area.bottom() - 30.0, "not surveyed")
      )
    }
  }

  Html.join(parts)
}

fn View.treetop(self, point: Point) -> Spot {
  @spot(point.distance, point.top() + bulge_at(@hop, point.distance))
}

// A dot on the treetops at each surveyed point, unless there are too many to tell apart.
fn View.survey_marks(self) -> Html {
  points = @hop.survey.points
  if points.size > most_marks { return "" }
  Html.join(points.map(point => svg.circle("surveyed", @treetop(point), 1.6)))
}

fn View.scenery(self, clip_id: Literal) -> List<Html> {
  lands = outline(@hop)
  bottom = @frame.area.bottom()
  treetops = @closed(skyline(lands.map(land => @spot(land.distance, land.top))), bottom)
  ground = @closed(skyline(lands.map(land => @spot(land.distance, land.ground))), bottom)
  too_high = @closed(@around_beam(distance => -required_at(@hop, distance)), @frame.area.top)
  [
    svg.polygon("trees", treetops),
    svg.polygon("ground", ground),
    @oval("zone", distance => zone_at(@hop, distance, 100)),
    @oval("required", distance => required_at(@hop, distance)),
    svg.clipped(clip_id, svg.polygon("", too_high), [svg.polygon("intrusion", treetops)]),
    @unsurveyed(),
    @survey_marks(),
    svg.line("beam", @around_beam(_ => 0)),
  ]
}

fn View.masts(self) -> List<Html> {
  path = @hop.survey
  [path.site_a(), path.site_b()].flat_map(site => {
    antenna = @spot(site.distance, beam_at(@hop, @beam, site.distance))
    foot = Spot { ..antenna, y: min(@spot(site.distance, site.ground).y, @frame.area.bottom()) }
    [svg.line("mast", [foot, antenna]), svg.circle("antenna", antenna, 4.0)]
  })
}

// Lines of equal height above sea level bow upward with the earth, as on radio engineers' paper.
fn View.curvature(self) -> List<Html> {
  area = @frame.area
  var parts = @frame.levels()
    .map(level => svg.line("grid", @curve(distance => level + bulge_at(@hop, distance))))
  parts.push(svg.polygon("earth", @curve(distance => @frame.low + bulge_at(@hop, distance))))
  most = report.metres(bulge_at(@hop, @hop.survey.length() / 2).round_up(10))
  parts.push(
    svg.text(
      "note middle",
      area.left + area.width / 2.0,
      area.bottom() - 9.0,
      "The earth's curve adds {most} at mid-path",
    )
  )
  parts
}

pub fn ridge_class(ridge: Ridge) -> Str {
  if ridge.spare < 0 { "blocked" } else { "ridge" }
}

fn View.labels(self, leg: Leg) -> List<Label> {
  path = @hop.survey
  var found = [("A", 0, @beam.a), ("B", path.length(), @beam.b)].map(
    ((letter, distance, height)) => Label {
      target: @spot(distance, beam_at(@hop, @beam, distance)),
      badge_class: "site",
      badge: letter,
      words: "{report.metres(height)} mast",
    }
  )
  for index, ridge in leg.limiting {
    found.push(Label {
      target: @treetop(path.points[ridge.crest]),
      badge_class: ridge_class(ridge),
      badge: "{index + 1}",
      words: "{report.ridge_name(path, leg.names, ridge)}: {report.room(ridge.spare)}",
    })
  }

  found
}

// Draws the whole profile in `area`, which is moved down to make room for the labels.
pub fn draw_whole(plan: Plan, leg: Leg, area: Area) -> Block {
  hop = leg.hop
  beam = plan.poles.beam(leg.masts)
  var low = hop.survey.site_a().ground, high = low
  for point in hop.survey.points { low = min(low, point.ground) }
  for land in outline(hop) { high = max(high, land.top) }
  for distance in stations(hop) {
    high = max(
      high,
      beam_at(hop, beam, distance) + max(zone_at(hop, distance, 100), required_at(hop, distance)),
    )
  }

  padding = (high - low).ceil_div(20)
  frame = Frame(area, hop.survey.length(), low - 2 * padding, high + padding)
  view = View { kind: :whole, hop, gaps: plan.gaps, beam, frame }
  picture = frame.draw(
    "profile",
    "Height above sea level (m)",
    view.scenery("profile-intrusion") + view.curvature(),
  )
  (tags, headroom) = labels.draw(view.labels(leg), area)
  Block {
    markup: svg.moved_down(headroom, [
      picture,
      Html.join(view.masts()),
      svg.group("labels", [tags]),
    ]),
    bottom: frame.bottom() + headroom,
  }
}

pub fn draw_close_up(plan: Plan, leg: Leg, area: Area) -> Block {
  hop = leg.hop
  middle = hop.survey.length() / 2
  radius = max(max(zone_at(hop, middle, 100), required_at(hop, middle)), 1000)
  frame = Frame(area, hop.survey.length(), -2 * radius, radius * 5 / 4)
  view = View { kind: :close_up, hop, gaps: plan.gaps, beam: plan.poles.beam(leg.masts), frame }

  grid = frame.levels().map(level => {
    svg.line("grid", [frame.spot(0, level), frame.spot(hop.survey.length(), level)])
  })

  picture =
    frame.draw("close-up", "Height above the beam (m)", view.scenery("close-up-intrusion") + grid)

  // The badges stand above the frame, since a ridge may fill its whole height.
  var badges = List<Label>()
  for index, ridge in leg.limiting {
    crest = view.treetop(hop.survey.points[ridge.crest])
    target = Spot { ..crest, y: crest.y.clamp(area.top, area.bottom()) }
    badges.push(Label { target, badge_class: ridge_class(ridge), badge: "{index + 1}", words: "" })
  }

  (tags, headroom) = labels.draw(badges, area)
  Block {
    markup: svg.moved_down(headroom, [picture, Html.join(view.masts()), tags]),
    bottom: frame.bottom() + headroom,
  }
}

// What the colours in both views mean, in one row.
pub fn legend(plan: Plan, start: Spot) -> Html {
  entries: List<(Text, Text, F64)> = [
    ("ground", "Ground", 90.0),
    ("trees", "Trees", 80.0),
    ("zone", "First Fresnel zone", 150.0),
    ("intrusion", "In the way", 110.0),
    ("required", "Must stay clear: {report.clearance_rule(plan.hop.link)}", 0.0),
  ]
  var parts = List<Html>(), x = start.x
  for (class, words, width) in entries {
    parts.push(svg.rectangle(class, Area {
      left: x,
      top: start.y - 11.0,
      width: 18.0,
      height: 12.0,
    }))

    parts.push(svg.text("axis", x + 24.0, start.y, words))
    x += width
  }

  svg.group("legend", parts)
}
