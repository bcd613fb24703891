// The ridges that are listed for a hop: what the lowest working beams rest on, what's tightest for
// the masts that are shown, and all that's in their way. They're found in three steps: pick the
// limiting points, climb from each to its summit, and group the summits into ridges.
import ./hop { Beam, Hop }
import ./masts { Masts, Poles }
import ./survey { Distance, Survey }
import ./trade { Trade }

// A listed ridge. It takes in the surveyed points from index `first` to index `last`, which are all
// that its climbs passed over and any between them. A site can be a ridge too.
pub data Ridge {
  first: Size,
  last: Size,
  crest: Size,  // the point that has the least to spare with the masts that are shown
  spare: Int,
}

// The limiting ridges, from site A to site B.
pub fn find(hop: Hop, trade: Trade, poles: Poles, masts: Masts, max_gap: Distance) -> List<Ridge> {
  // One label never stands for land that nobody has seen.
  claim every ridge in result { is_known_land(hop.survey, max_gap, ridge.first, ridge.last) }

  // A ridge is listed with the room at its crest, and the land beside that has no less.
  claim every ridge in result {
    has_no_tighter_neighbour(hop, poles.beam(masts), max_gap, ridge.crest)
      and ridge.spare == hop.spare(ridge.crest, poles.beam(masts))
  }

  // Nothing that's in the way is left out, and a site is never listed as part of a hill.
  claim every point in 0..hop.survey.points.size {
    if hop.spare(point, poles.beam(masts)) < 0 {
      any ridge in result { covers(hop, poles.beam(masts), max_gap, ridge, point) }
    }
  }

  claim every ridge in result { keeps_sites_apart(hop.survey, ridge) }

  shown = poles.beam(masts)
  points = limiting_points(hop, trade, poles, shown, max_gap)
  climbs = climb_from_each(hop, shown, max_gap, points)
  group(hop.survey, max_gap, climbs)
}

// The points that bear on a choice of masts, in order.
fn limiting_points(
  hop: Hop,
  trade: Trade,
  poles: Poles,
  shown: Beam,
  max_gap: Distance,
) -> List<Size> {
  claim stand_for_all_short(hop, shown, max_gap, result, hop.survey.points.size)

  var points = boundary_points(trade, poles) + obstacles(hop, shown, max_gap)
  if tightest_wooded_site(hop, shown) is some(site) { points.push(site) }
  if tightest_on_the_way(hop, shown) is some(point) { points.push(point) }
  points.sort()
  points.dedup()
  points
}

// The points that the lowest working beams rest on, for charted heights of more than one section.
fn boundary_points(trade: Trade, poles: Poles) -> List<Size> {
  trade.charted()
    .filter(rest => min(rest.beam.a, rest.beam.b) > poles.section)
    .map(rest => rest.point)
}

// The tightest point, if it's a site with trees above the mast's foot. Over a deep valley the
// tightest point may be just that foot, which limits nothing.
fn tightest_wooded_site(hop: Hop, shown: Beam) -> Size? {
  path = hop.survey
  point = hop.tightest(shown)
  if path.is_site(point) and path.points[point].trees_above_footing() > 0 { point } else { none }
}

// The tightest point, if it's between the sites. Their trees are left out, so that a few bushes by
// a mast can't keep a hill off the list.
fn tightest_on_the_way(hop: Hop, shown: Beam) -> Size? {
  point = hop.tightest_without_site_trees(shown)
  if hop.survey.is_site(point) { none } else { point }
}

// Neighbouring points that are all short, as far as index `last`.
data Run { last: Size, tightest: Size }

fn run_from(hop: Hop, shown: Beam, max_gap: Distance, first: Size) -> Run {
  require first < hop.survey.points.size and hop.spare(first, shown) < 0
  claim first <= result.tightest <= result.last < hop.survey.points.size
  claim is_short_run(hop, shown, max_gap, first, result.last)
  claim every point in first..result.last + 1 {
    hop.spare(result.tightest, shown) <= hop.spare(point, shown)
  }

  var run = Run { last: first, tightest: first }
  while adjoins_next(hop.survey, max_gap, run.last) and hop.spare(run.last + 1, shown) < 0 {
    run.last += 1
    if hop.is_tighter(run.last, run.tightest, shown) { run.tightest = run.last }
  }

  run
}

// The tightest point of each run that's short. A site has no neighbours, so it's a run by itself.
fn obstacles(hop: Hop, shown: Beam, max_gap: Distance) -> List<Size> {
  claim stand_for_all_short(hop, shown, max_gap, result, hop.survey.points.size)

  var found = List<Size>(), point: Size = 0
  while point < hop.survey.points.size {
    // Each run is dealt with whole, so nothing before this point is left out.
    invariant stand_for_all_short(hop, shown, max_gap, found, point)

    if hop.spare(point, shown) < 0 {
      run = run_from(hop, shown, max_gap, point)
      found.push(run.tightest)
      point = run.last
    }

    point += 1
  }

  found
}

fn has_gap_between(path: Survey, max_gap: Distance, first: Size, last: Size) -> Bool {
  points = path.points
  for index in first..last {
    if points[index + 1].distance - points[index].distance > max_gap { return true }
  }

  false
}

// Whether a point and the one after it are neighbours. A site has none, and a long gap parts them.
fn adjoins_next(path: Survey, max_gap: Distance, point: Size) -> Bool {
  require point < path.points.size
  claim result == is_inner_step(path, max_gap, point)

  not path.is_site(point)
    and not path.is_site(point + 1)
    and not has_gap_between(path, max_gap, point, point + 1)
}

// The way from a limiting point up to its summit, and what that has to spare.
data Climb { start: Size, summit: Size, spare: Int }

fn Climb.first(self) -> Size { min(@start, @summit) }
fn Climb.last(self) -> Size { max(@start, @summit) }

// The tighter of a point's neighbours, if it has less room than the point does.
fn step_up(hop: Hop, shown: Beam, max_gap: Distance, point: Size) -> Size? {
  var next = point
  if point > 0
      and adjoins_next(hop.survey, max_gap, point - 1)
      and hop.is_tighter(point - 1, next, shown) {
    next = point - 1
  }

  if adjoins_next(hop.survey, max_gap, point) and hop.is_tighter(point + 1, next, shown) {
    next = point + 1
  }

  if next == point { none } else { next }
}

// A limiting point may be a hill's spur, so it gives way to its tighter neighbour until it has
// none. If it meets an `earlier` climb, it ends where that did, which saves climbing a long slope
// hundreds of times.
fn climb_from(
  hop: Hop,
  shown: Beam,
  max_gap: Distance,
  start: Size,
  earlier: Climb? = none,
) -> Climb {
  require start < hop.survey.points.size
  proved require if earlier is some(other) { is_climb(hop, shown, max_gap, other) }
  claim is_climb(hop, shown, max_gap, result) and result.start == start

  var point = start
  loop {
    invariant every step in min(start, point)..max(start, point) {
      is_inner_step(hop.survey, max_gap, step)
    }

    invariant every passed in min(start, point)..max(start, point) + 1 {
      hop.spare(point, shown) <= hop.spare(passed, shown)
    }

    if earlier is some(other) and other.first() <= point <= other.last() {
      return Climb { ..other, start }
    }

    point = step_up(hop, shown, max_gap, point) else break
  }

  Climb { start, summit: point, spare: hop.spare(point, shown) }
}

// If the points are in order, so are their summits, since two climbs that meet go on together.
fn climb_from_each(hop: Hop, shown: Beam, max_gap: Distance, points: [Size]) -> List<Climb> {
  claim result.size == points.size
  claim every i, climb in result {
    is_climb(hop, shown, max_gap, climb) and climb.start == points[i]
  }

  var climbs = List<Climb>()
  for point in points {
    climbs.push(climb_from(hop, shown, max_gap, point, climbs.last()))
  }

  climbs
}

const least_dip = 3000

fn has_dip_between(path: Survey, first: Size, last: Size) -> Bool {
  start = path.points[first]
  end = path.points[last]
  path.points[first + 1..last].any(point => {
    chord = start.top()
      + (end.top() - start.top()) * (point.distance - start.distance)
        / (end.distance - start.distance)
    point.top() <= chord - least_dip
  })
}

// Two summits are on one ridge if they're close, or if the survey shows that there's no real dip
// between them.
fn are_on_one_ridge(path: Survey, max_gap: Distance, first: Size, last: Size) -> Bool {
  require first <= last
  claim if result { is_known_land(path, max_gap, first, last) }
  claim if result { not path.is_site(first) and not path.is_site(last) }

  if path.is_site(first) or path.is_site(last) { return false }
  if path.are_nearby(first, last) { return true }
  not has_gap_between(path, max_gap, first, last) and not has_dip_between(path, first, last)
}

fn Climb.ridge(self) -> Ridge {
  Ridge { first: @first(), last: @last(), crest: @summit, spare: @spare }
}

fn Ridge.take_in(edit self, climb: Climb) {
  @first = min(@first, climb.first())
  @last = max(@last, climb.last())
  if climb.spare < @spare {
    @crest = climb.summit
    @spare = climb.spare
  }
}

// Each climb joins the ridge of the one before it, or else begins a ridge of its own.
fn group(path: Survey, max_gap: Distance, climbs: [Climb]) -> List<Ridge> {
  proved require every climb in climbs { is_unbroken(path, max_gap, climb) }
  claim every ridge in result { is_known_land(path, max_gap, ridge.first, ridge.last) }
  claim every ridge in result { keeps_sites_apart(path, ridge) }
  claim every ridge in result {
    any climb in climbs { ridge.crest == climb.summit and ridge.spare == climb.spare }
  }

  claim every climb in climbs { is_taken_in(result, climb) }

  var ridges = List<Ridge>()
  for at, climb in climbs {
    invariant if ridges.last() is some(ridge) {
      at > 0 and ridge.first <= climbs[at - 1].summit <= ridge.last
    }

    if edit ridges.last() is some(ridge)
        and are_on_one_ridge(path, max_gap, climbs[at - 1].summit, climb.summit) {
      ridge.take_in(climb)
    } else {
      ridges.push(climb.ridge())
    }
  }

  ridges
}

// Each step from one point to the other is surveyed, or is too small to tell two ridges apart.
spec fn is_known_land(path: Survey, max_gap: Int, first: Int, last: Int) -> Bool {
  points = path.points
  every i in 1..points.size {
    step = points[i].distance - points[i - 1].distance
    if first < i <= last {
      step <= max_gap or step * 50 <= points[points.size - 1].distance
    }
  }
}

// The step from this point to the next is no long gap, and has no site at either end.
spec fn is_inner_step(path: Survey, max_gap: Int, from: Int) -> Bool {
  points = path.points
  0 < from < points.size - 2 and points[from + 1].distance - points[from].distance <= max_gap
}

spec fn has_no_tighter_neighbour(hop: Hop, beam: Beam, max_gap: Int, point: Size) -> Bool {
  point < hop.survey.points.size
    and (if is_inner_step(hop.survey, max_gap, point - 1) {
      hop.spare(point - 1, beam) >= hop.spare(point, beam)
    })
    and (if is_inner_step(hop.survey, max_gap, point) {
      hop.spare(point + 1, beam) >= hop.spare(point, beam)
    })
}

// Each step from index `first` up to index `last` is between neighbours that are both short.
spec fn is_short_run(hop: Hop, beam: Beam, max_gap: Int, first: Size, last: Size) -> Bool {
  every i in first..last {
    is_inner_step(hop.survey, max_gap, i) and hop.spare(i, beam) < 0 and hop.spare(i + 1, beam) < 0
  }
}

// Each short point before index `end` is in a run with one of `points` that has no more room.
spec fn stand_for_all_short(hop: Hop, beam: Beam, max_gap: Int, points: [Size], end: Size) -> Bool {
  end <= hop.survey.points.size and every point in 0..end {
    if hop.spare(point, beam) < 0 {
      any other in points {
        other < hop.survey.points.size
          and hop.spare(other, beam) <= hop.spare(point, beam)
          and is_short_run(hop, beam, max_gap, min(point, other), max(point, other))
      }
    }
  }
}

// The ridge has no more room than the point, which is on it, or joined to it by short points.
spec fn covers(hop: Hop, beam: Beam, max_gap: Int, ridge: Ridge, point: Size) -> Bool {
  point < hop.survey.points.size
    and ridge.spare <= hop.spare(point, beam)
    and is_short_run(hop, beam, max_gap, min(point, ridge.last), max(point, ridge.first))
}

spec fn keeps_sites_apart(path: Survey, ridge: Ridge) -> Bool {
  ridge.first <= ridge.crest <= ridge.last < path.points.size
    and (ridge.first == ridge.last or (ridge.first > 0 and ridge.last < path.points.size - 1))
}

// The climb is on known land, and leads neither to a site nor from one.
spec fn is_unbroken(path: Survey, max_gap: Int, climb: Climb) -> Bool {
  climb.last() < path.points.size
    and is_known_land(path, max_gap, climb.first(), climb.last())
    and (climb.start == climb.summit or (climb.first() > 0 and climb.last() < path.points.size - 1))
}

// The climb is unbroken, and nothing on it or beside its summit is tighter than that.
spec fn is_climb(hop: Hop, beam: Beam, max_gap: Int, climb: Climb) -> Bool {
  is_unbroken(hop.survey, max_gap, climb)
    and has_no_tighter_neighbour(hop, beam, max_gap, climb.summit)
    and climb.spare == hop.spare(climb.summit, beam)
    and every point in climb.first()..climb.last() + 1 { climb.spare <= hop.spare(point, beam) }
}

// The climb starts on one of the ridges, which has no more room than its summit.
spec fn is_taken_in(ridges: [Ridge], climb: Climb) -> Bool {
  any ridge in ridges {
    ridge.first <= climb.start <= ridge.last and ridge.spare <= climb.spare
  }
}
