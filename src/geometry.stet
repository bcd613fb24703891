// The shape of a hop at any distance, taking the land to run straight between surveyed points.
// That's a guess, so it's used for drawing and for warning, and never for the verdict.
// The land is the ground and the trees, since a building stands only at its own point.
import ./hop { Beam, Hop }
import ./radio { Percent }
import ./survey { Distance, Point }

// The land at one distance, raised by the earth's bulge.
pub data Land { distance: Distance, ground: Int, top: Int }

pub fn bulge_at(hop: Hop, distance: Distance) -> Int {
  hop.link.earth_bulge(distance, hop.survey.length() - distance)
}

pub fn zone_at(hop: Hop, distance: Distance, percent: Percent) -> Int {
  hop.link.fresnel_radius(distance, hop.survey.length() - distance, percent)
}

pub fn required_at(hop: Hop, distance: Distance) -> Int {
  zone_at(hop, distance, hop.link.fresnel_percent) + hop.link.margin
}

fn between(start: Int, end: Int, part: Int, whole: Int) -> Int {
  start + (end - start) * part / whole
}

pub fn beam_at(hop: Hop, beam: Beam, distance: Distance) -> Int {
  path = hop.survey
  between(
    path.site_a().footing() + beam.a,
    path.site_b().footing() + beam.b,
    distance,
    path.length(),
  )
}

// A stretch of `path`, which begins at `start`, measures heights from the straight line between its
// own ends at sea level. This is how far that line is above the path's, at a distance along it.
pub fn base_at(path: Hop, start: Distance, stretch: Hop, distance: Distance) -> Int {
  length = stretch.survey.length()
  between(bulge_at(path, start), bulge_at(path, start + length), distance, length)
}

// Every surveyed point, with more between them, since the earth and the zone curve there.
pub fn outline(hop: Hop) -> List<Land> {
  points = hop.survey.points
  var lands: List<Land> = [Land { distance: 0, ground: points[0].ground, top: points[0].treetop() }]
  for index in 1..points.size {
    from = points[index - 1]
    to = points[index]
    pieces = max((to.distance - from.distance) * 40 / hop.survey.length(), 4)
    for piece in 1..=pieces {
      distance = between(from.distance, to.distance, piece, pieces)
      bulge = bulge_at(hop, distance)
      lands.push(Land {
        distance,
        ground: between(from.ground, to.ground, piece, pieces) + bulge,
        top: between(from.treetop(), to.treetop(), piece, pieces) + bulge,
      })
    }
  }

  lands
}

// The interpolation is only good to a few millimetres, so less than this isn't worth a warning.
const least_intrusion = 10

pub data Intrusion { distance: Distance, depth: Int }

// How far the land reaches into the required clearance, at a distance between two neighbouring
// points. The depth is negative if it stays clear.
fn intrusion_at(hop: Hop, beam: Beam, from: Point, to: Point, distance: Distance) -> Intrusion {
  top = between(from.treetop(), to.treetop(), distance - from.distance, to.distance - from.distance)
  needed = top + bulge_at(hop, distance) + required_at(hop, distance)
  Intrusion { distance, depth: needed - beam_at(hop, beam, distance) }
}

// The land and the beam are straight, while the earth and the zone both arch, so the depth has one
// peak between two points. Each round drops the third of the stretch that's on the shallower side.
fn deepest_between(hop: Hop, beam: Beam, from: Point, to: Point) -> Intrusion {
  var start: Int = from.distance, end: Int = to.distance
  var deepest = intrusion_at(hop, beam, from, to, start)
  while start <= end {
    third = (end - start) / 3
    nearer = intrusion_at(hop, beam, from, to, start + third)
    further = intrusion_at(hop, beam, from, to, end - third)
    if nearer.depth < further.depth { start += third + 1 } else { end -= third + 1 }
    if nearer.depth > deepest.depth { deepest = nearer }
    if further.depth > deepest.depth { deepest = further }
  }

  deepest
}

// Where the land reaches furthest into the required clearance. The zone swells between points, so
// this can happen even though every surveyed point is cleared.
pub fn worst_intrusion(hop: Hop, beam: Beam) -> Intrusion? {
  points = hop.survey.points
  List
    .filled_by(
      points.size - 1,
      index => deepest_between(hop, beam, points[index], points[index + 1]),
    )
    .filter(intrusion => intrusion.depth >= least_intrusion)
    .max_by(intrusion => intrusion.depth)
}
