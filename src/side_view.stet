// What a side view shows within its frame: the ground, the trees, the buildings, the masts, the
// beam and the room that it needs.
import markup
import ./frame { Frame }
import ./geometry { base_at, beam_at, bulge_at, outline, required_at, zone_at }
import ./hop { Beam, Hop }
import ./labels { Label, ridge_class }
import ./leg { Leg }
import ./plan { Plan }
import ./report
import ./survey { Distance, Point }
import ./svg { Area, Spot }

// Curves are drawn in this many straight pieces.
const curve_steps = 120

// Even the shortest gap is drawn this many pixels wide.
const least_veil = 3.0

const most_marks = 250

// A survey doesn't say how wide a building is, so each is drawn this many pixels wide.
const building_width = 20.0

// The distances at which curves are drawn. They crowd toward the ends, where the oval bends most.
pub fn stations(hop: Hop) -> List<Distance> {
  length = hop.survey.length()
  List.filled_by(curve_steps + 1, step => {
    length * (step * step * (3 * curve_steps - 2 * step)) / curve_steps.pow(3)
  })
}

// Keeps the highest spot in each column of pixels, so that a dense survey makes a small file and
// still shows every peak.
fn skyline(spots: [Spot]) -> List<Spot> {
  var kept = List<Spot>()
  for spot in spots {
    if edit kept.last() is some(last) and last.x.floor() == spot.x.floor() {
      if spot.y < last.y { last = spot }
    } else {
      kept.push(spot)
    }
  }

  kept
}

// In mountains the Fresnel zone is only a few pixels thick on the whole profile. So there's also a
// close-up of each hop, whose heights are measured from its beam.
pub type Kind = whole | close_up(Beam)

// Shows the land of `hop`, with the masts and the beams of `legs` on it.
pub data View { kind: Kind, plan: read Plan, hop: read Hop, legs: [Leg], frame: Frame }

// Places the land. The distance is from the start of the view, and the height is above its base,
// which is the straight line that joins the view's ends at sea level.
fn View.above_base(self, along_view: Distance, height: Int) -> Spot {
  match @kind {
    :whole => @frame.spot(along_view, height)
    :close_up(beam) =>
      @frame.spot(@frame.start + along_view, height - beam_at(@hop, beam, along_view))
  }
}

fn View.curve(self, height: fn(Distance) -> Int) -> List<Spot> {
  stations(@hop).map(distance => @above_base(distance, height(distance)))
}

// The height of a leg's beam on the whole profile, at a distance along the leg.
pub fn beam_height(plan: Plan, leg: Leg, distance: Distance) -> Int {
  base_at(plan.hop, leg.start, leg.hop, distance)
    + beam_at(leg.hop, plan.poles.beam(leg.masts), distance)
}

// Places what belongs to one leg. The distance is from that leg's first mast, and the offset is
// above its beam.
fn View.above_beam(self, leg: Leg, along_leg: Distance, offset: Int) -> Spot {
  height = match @kind {
    :whole => beam_height(@plan, leg, along_leg)
    :close_up(_) => 0
  }

  @frame.spot(leg.start + along_leg, height + offset)
}

fn View.around_beam(self, leg: Leg, offset: fn(Distance) -> Int) -> List<Spot> {
  stations(leg.hop).map(distance => @above_beam(leg, distance, offset(distance)))
}

fn View.oval(self, class: Str, leg: Leg, radius: fn(Distance) -> Int) -> Html {
  lower = @around_beam(leg, distance => -radius(distance))
  svg.polygon(class, @around_beam(leg, radius) + lower.reversed())
}

// Closes a line across the frame into the shape between it and the bottom edge.
fn View.closed(self, spots: [Spot]) -> List<Spot> {
  y = @frame.area.bottom()
  spots + [Spot { x: @frame.area.right(), y }, Spot { x: @frame.area.left, y }]
}

// Veils the land in each long gap, since what's drawn there is only a straight line between points.
fn View.unsurveyed(self) -> Html {
  area = @frame.area
  var veils = List<Area>()
  for gap in @plan.gaps {
    if gap.to <= @frame.start or gap.from >= @frame.end() { continue }
    left = @frame.x(gap.from)
    right = max(@frame.x(gap.to), left + least_veil)
    if edit veils.last() is some(last) and left <= last.right() + 1.0 {
      last.width = right - last.left
    } else {
      veils.push(Area { ..area, left, width: right - left })
    }
  }

  var parts = List<Html>()
  for veil in veils {
    parts.push(svg.rectangle("veil", veil))
    if veil.width >= 90.0 {
      parts.push(
        svg.text("gap middle", veil.left + veil.width / 2.0, area.bottom() - 30.0, "not surveyed")
      )
    }
  }

  Html.join(parts)
}

fn View.top_of(self, point: Point) -> Spot {
  @above_base(point.distance, point.top() + bulge_at(@hop, point.distance))
}

// A dot on top of each surveyed point, unless there are too many to tell apart.
fn View.survey_marks(self) -> Html {
  points = @hop.survey.points
  if points.size > most_marks { return "" }
  Html.join(points.map(point => svg.circle("surveyed", @top_of(point), 1.6)))
}

// The upper `height` of the building at one of a leg's points.
fn View.wall(self, leg: Leg, point: Point, height: Int) -> Area {
  beam = beam_at(leg.hop, @plan.poles.beam(leg.masts), point.distance)
  offset = point.footing() + bulge_at(leg.hop, point.distance) - beam
  roof = @above_beam(leg, point.distance, offset)
  base = @above_beam(leg, point.distance, offset - height)
  Area {
    left: roof.x - building_width / 2.0,
    top: roof.y,
    width: building_width,
    height: base.y - roof.y,
  }
}

// Joins the walls in each column of pixels, as `skyline` does for the land.
fn joined(walls: [Area]) -> List<Area> {
  var kept = List<Area>()
  for wall in walls {
    if edit kept.last() is some(last) and last.left.floor() == wall.left.floor() {
      bottom = max(last.bottom(), wall.bottom())
      last.top = min(last.top, wall.top)
      last.height = bottom - last.top
    } else {
      kept.push(wall)
    }
  }

  kept
}

// Draws each building from its roof down, by the height that's given for its leg and its index
// there.
fn View.buildings(self, class: Str, height_of: fn(Leg, Size) -> Int) -> Html {
  var walls = List<Area>()
  for leg in @legs {
    for index, point in leg.hop.survey.points {
      if point.roof == 0 { continue }
      height = height_of(leg, index)
      if height > 0 { walls.push(@wall(leg, point, height)) }
    }
  }

  Html.join(joined(walls).map(wall => svg.rectangle(class, wall)))
}

// How much of a building reaches into the required clearance. It's negative if there's room to
// spare.
fn View.height_in_the_way(self, leg: Leg, index: Size) -> Int {
  point = leg.hop.survey.points[index]
  highest_allowed = point.top() + leg.hop.spare(index, @plan.poles.beam(leg.masts))
  point.footing() - max(highest_allowed, point.ground)
}

// A leg's zone, and the land that's in its way.
fn View.zone(self, leg: Leg, treetops: [Spot], clip_id: Literal) -> List<Html> {
  floor = @around_beam(leg, distance => -required_at(leg.hop, distance))
  y = @frame.area.top
  too_high = floor + [Spot { ..floor[floor.size - 1], y }, Spot { ..floor[0], y }]
  [
    @oval("zone", leg, distance => zone_at(leg.hop, distance, 100)),
    @oval("required", leg, distance => required_at(leg.hop, distance)),
    svg.clipped(leg.id(clip_id), svg.polygon("", too_high), [svg.polygon("intrusion", treetops)]),
  ]
}

// The earth's curve, under the whole profile's ground.
fn View.earth(self) -> Html {
  if @kind is :close_up(_) { return "" }
  svg.polygon("earth", @curve(distance => @frame.low + bulge_at(@hop, distance)))
}

// All the land is painted first, since a blocked beam and its zone go through it.
pub fn View.scenery(self, clip_id: Literal) -> List<Html> {
  lands = outline(@hop)
  treetops = @closed(skyline(lands.map(land => @above_base(land.distance, land.top))))
  ground = @closed(skyline(lands.map(land => @above_base(land.distance, land.ground))))
  [
    svg.polygon("trees", treetops),
    svg.polygon("ground", ground),
    @earth(),
    @buildings("building", (leg, index) => leg.hop.survey.points[index].roof),
    Html.join(@legs.flat_map(leg => @zone(leg, treetops, clip_id))),
    @buildings("intrusion", (leg, index) => @height_in_the_way(leg, index)),
    @unsurveyed(),
    @survey_marks(),
    Html.join(@legs.map(leg => svg.line("beam", @around_beam(leg, _ => 0)))),
  ]
}

data Mast { name: Text, height: Int, antenna: Spot, foot: Spot }

fn View.mast(self, leg: Leg, name: Str, distance: Distance, height: Int) -> Mast {
  antenna = @above_beam(leg, distance, 0)
  foot = Spot { ..antenna, y: min(@above_beam(leg, distance, -height).y, @frame.area.bottom()) }
  Mast { name, height, antenna, foot }
}

// Two legs share a relay's mast, which is listed once.
fn View.masts(self) -> List<Mast> {
  var found = List<Mast>()
  for leg in @legs {
    beam = @plan.poles.beam(leg.masts)
    if found.is_empty() { found.push(@mast(leg, leg.names.a, 0, beam.a)) }
    found.push(@mast(leg, leg.names.b, leg.hop.survey.length(), beam.b))
  }

  found
}

pub fn View.draw_masts(self) -> Html {
  Html.join(@masts().flat_map(mast => {
    [svg.line("mast", [mast.foot, mast.antenna]), svg.circle("antenna", mast.antenna, 4.0)]
  }))
}

// Lines of equal height above sea level bow upward with the earth, as on radio engineers' paper.
pub fn View.curvature(self) -> List<Html> {
  area = @frame.area
  var parts = @frame.levels()
    .map(level => svg.line("grid", @curve(distance => level + bulge_at(@hop, distance))))
  most = report.metres(bulge_at(@hop, @hop.survey.length() / 2).round_up(10))
  parts.push(
    svg.text(
      "note middle",
      area.left + area.width / 2.0,
      area.bottom() - 9.0,
      "The earth's curve adds {most} at mid-path",
    )
  )
  parts
}

pub fn View.mast_labels(self) -> List<Label> {
  @masts().map(mast => Label {
    target: mast.antenna,
    badge_class: "site",
    badge: mast.name,
    words: "{report.metres(mast.height)} mast",
  })
}

// Each points to its crest, or to the frame's edge if the crest is beyond that. A close-up gives
// just the number.
pub fn View.ridge_labels(self) -> List<Label> {
  require @legs.size == 1

  leg = @legs[0]
  path = leg.hop.survey
  List.filled_by(leg.limiting.size, index => {
    ridge = leg.limiting[index]
    crest = @top_of(path.points[ridge.crest])
    Label {
      target: Spot { ..crest, y: crest.y.clamp(@frame.area.top, @frame.area.bottom()) },
      badge_class: ridge_class(ridge),
      badge: "{index + 1}",
      words: match @kind {
        :whole => "{report.ridge_name(path, leg.names, ridge)}: {report.room(ridge.spare)}"
        :close_up(_) => ""
      },
    }
  })
}
