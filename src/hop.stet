// A survey and a link together: whether a beam between two masts clears the path.
import ./radio { Link }
import ./survey { Distance, Point, Survey, is_stretch }

// A height above the foot of a mast, which is on the roof if its site has one.
pub type Height = Int where 0 <= it <= 1_000_000_000

// The heights of the two antennas.
pub data Beam { a: Height, b: Height }

type Floor = Int where -1_000_000 <= it <= 300_000_000

// A point's floor is the lowest that the beam may pass over it, above the straight line that joins
// the sites at sea level.
pub type Hop {
  pub readonly survey: Survey,
  pub readonly link: Link,
  floors: List<Floor>,
  distances: List<Distance>,  // the points' own, which are much quicker to scan by themselves
}
  claim @distances.size == @survey.points.size
  claim every i, distance in @distances { distance == @survey.points[i].distance }
  claim @floors.size == @survey.points.size
  claim every i in 0..@floors.size {
    @floors[i] == floor_at(@survey.points[i], @survey.length(), @link)
  }

fn floor_at(point: Point, length: Distance, link: Link) -> Floor {
  require point.distance <= length and length > 0

  far = length - point.distance
  point.top()
    + link.earth_bulge(point.distance, far)
    + link.fresnel_radius(point.distance, far, link.fresnel_percent)
    + link.margin
}

pub fn Hop.new(take survey: Survey, link: Link) -> Hop {
  claim result.survey == old survey and result.link == link

  floors = survey.points.map(point => floor_at(point, survey.length(), link))
  distances = survey.points.map(point => point.distance)
  Hop { survey, link, floors, distances }
}

// The hop between masts on two of this one's points.
pub fn Hop.stretch(self, first: Size, last: Size) -> Hop {
  require first < last < @survey.points.size
  claim is_stretch(result.survey, @survey, first, last) and result.link == @link

  Hop(@survey.stretch(first, last), @link)
}

// How far the beam passes above a point's floor, multiplied by the path's length to keep it exact.
fn Hop.scaled_spare(self, index: Size, beam: Beam) -> Int {
  require index < @floors.size

  length = @survey.length()
  near = @distances[index]
  (@survey.site_a().footing() + beam.a) * (length - near)
    + (@survey.site_b().footing() + beam.b) * near
    - @floors[index] * length
}

pub fn Hop.is_cleared_by(self, beam: Beam) -> Bool {
  claim result == every point in @survey.points { clears(@survey, @link, beam.a, beam.b, point) }

  for index in 0..@floors.size {
    // The floor and the distance stand for this point.
    prove (@scaled_spare(index, beam) >= 0)
      == clears(@survey, @link, beam.a, beam.b, @survey.points[index])
    if @scaled_spare(index, beam) < 0 { return false }
  }

  true
}

// The clearance at a point beyond what's required, rounded down. It's negative for a shortfall.
pub fn Hop.spare(self, index: Size, beam: Beam) -> Int {
  require index < @survey.points.size
  claim (result >= 0) == clears(@survey, @link, beam.a, beam.b, @survey.points[index])

  // Both antennas could come down by just this much.
  claim clears(@survey, @link, beam.a - result, beam.b - result, @survey.points[index])
  claim not clears(@survey, @link, beam.a - result - 1, beam.b - result - 1, @survey.points[index])

  @scaled_spare(index, beam).floor_div(@survey.length())
}

// Whether one point has less to spare than another, before either is rounded.
pub fn Hop.is_tighter(self, index: Size, other: Size, beam: Beam) -> Bool {
  require index < @survey.points.size and other < @survey.points.size
  claim if result {
    @spare(index, beam) <= @spare(other, beam)
  } else {
    @spare(index, beam) >= @spare(other, beam)
  }

  @scaled_spare(index, beam) < @scaled_spare(other, beam)
}

// The index of the point that has the least `room`. A tie goes to the one nearest A.
fn Hop.tightest_by(self, room: fn(Size) -> Int) -> Size {
  claim result < @floors.size and every index in 0..@floors.size { room(result) <= room(index) }

  var tightest: Size = 0, least = room(0)
  for index in 1..@floors.size {
    invariant tightest < index and least == room(tightest)
    invariant every seen in 0..index { least <= room(seen) }

    here = room(index)
    if here < least {
      tightest = index
      least = here
    }
  }

  tightest
}

// The index of the point that has the least to spare.
pub fn Hop.tightest(self, beam: Beam) -> Size {
  claim result < @survey.points.size
  claim every index in 0..@survey.points.size { @spare(result, beam) <= @spare(index, beam) }

  @tightest_by(index => @scaled_spare(index, beam))
}

// The point that would be tightest if no trees rose above the foot of either mast.
pub fn Hop.tightest_without_site_trees(self, beam: Beam) -> Size {
  claim result < @survey.points.size

  @tightest_by(index => {
    felled = if @survey.is_site(index) { @survey.points[index].trees_above_footing() } else { 0 }
    @scaled_spare(index, beam) + felled * @survey.length()
  })
}

pub fn Hop.least_spare(self, beam: Beam) -> Int { @spare(@tightest(beam), beam) }

// Masts of heights a and b clear a point if the straight line between their antennas is no lower
// than its trees or its roof, raised by the earth's bulge, the required part of the Fresnel zone
// and the margin. Each antenna is at the ground, plus any roof, plus its mast.
spec fn clears_between(
  first: Point,
  last: Point,
  link: Link,
  a: Int,
  b: Int,
  point: Point,
) -> Bool {
  near = point.distance - first.distance
  far = last.distance - point.distance
  if near < 0 or far < 0 or near + far == 0 { return false }
  needed = point.ground
    + max(point.trees, point.roof)
    + link.earth_bulge(near, far)
    + link.fresnel_radius(near, far, link.fresnel_percent)
    + link.margin
  antenna_a = first.ground + first.roof + a
  antenna_b = last.ground + last.roof + b
  antenna_a * far + antenna_b * near >= needed * (near + far)
}

pub spec fn clears(path: Survey, link: Link, a: Int, b: Int, point: Point) -> Bool {
  clears_between(path.points[0], path.points[path.points.size - 1], link, a, b, point)
}

// Masts of these heights at the two sites clear every point of the hop.
pub spec fn heights_clear_hop(hop: Hop, a: Int, b: Int) -> Bool {
  every point in hop.survey.points { clears(hop.survey, hop.link, a, b, point) }
}

// The same for masts on any two points, over just the points from one to the other.
pub spec fn heights_clear_stretch(hop: Hop, first: Int, last: Int, a: Int, b: Int) -> Bool {
  opaque

  claim if result { 0 <= first < last < hop.survey.points.size }

  points = hop.survey.points
  0 <= first < last < points.size and every i in first..last + 1 {
    clears_between(points[first], points[last], hop.link, a, b, points[i])
  }
}

// Judging a stretch as a survey of its own comes to the same as judging it where it lies.
pub proof fn stretch_clears(part: Hop, hop: Hop, first: Int, last: Int, a: Int, b: Int) {
  require is_stretch(part.survey, hop.survey, first, last) and part.link == hop.link
  claim heights_clear_hop(part, a, b) == heights_clear_stretch(hop, first, last, a, b)

  points = hop.survey.points
  prove every i in first..last + 1 {
    clears(part.survey, part.link, a, b, part.survey.points[i - first])
      == clears_between(points[first], points[last], hop.link, a, b, points[i])
  }

  prove every i, point in part.survey.points {
    clears(part.survey, part.link, a, b, point)
      == clears_between(points[first], points[last], hop.link, a, b, points[first + i])
  }
}

// A beam that's judged clear never hits a building or a tree, whichever of them is taller.
pub proof fn clear_beam_hits_nothing(hop: Hop, first: Int, last: Int, a: Int, b: Int, index: Int) {
  require heights_clear_stretch(hop, first, last, a, b) and first <= index <= last
  claim {
    (from, point, to) =
      (hop.survey.points[first], hop.survey.points[index], hop.survey.points[last])
    (near, far) = (point.distance - from.distance, to.distance - point.distance)
    scaled_beam = (from.ground + from.roof + a) * far + (to.ground + to.roof + b) * near
    scaled_beam >= (point.ground + point.roof + hop.link.margin) * (near + far)
      and scaled_beam >= (point.ground + point.trees + hop.link.margin) * (near + far)
  }
}
