// The trade between the two masts: how much lower one may be if the other is raised.
import ./hop { Beam, Height, Hop, clears, heights_clear_hop }
import ./masts { Poles }

// A beam that can't be lowered, and the index of the surveyed point that it rests on.
pub data Rest { beam: Beam, point: Size }

fn Rest.tilt(self) -> Int { @beam.b - @beam.a }

pub data Trade {
  reach: Height,         // the greatest mast height that's worth charting
  boundary: List<Rest>,  // from a tall mast at A round to a tall mast at B
}

// At this many steps each way, the boundary's bends are cut by about a pixel, on the safe side.
const tilt_steps = 200

// The beam clears the path, and a millimetre lower it wouldn't clear its point.
pub spec fn is_resting(hop: Hop, rest: Rest) -> Bool {
  heights_clear_hop(hop, rest.beam.a, rest.beam.b)
    and rest.point < hop.survey.points.size
    and not clears(
      hop.survey,
      hop.link,
      rest.beam.a - 1,
      rest.beam.b - 1,
      hop.survey.points[rest.point],
    )
}

// The lowest beam that clears the path with antenna B `tilt` higher above its site than antenna A.
fn rest_at(hop: Hop, tilt: Int) -> Rest {
  claim is_resting(hop, result) and result.beam.b - result.beam.a == tilt

  grounded = Beam { a: max(-tilt, 0), b: max(tilt, 0) }
  point = hop.tightest(grounded)
  lift = -hop.spare(point, grounded)
  Rest { beam: Beam { a: grounded.a + lift, b: grounded.b + lift }, point }
}

// Where the beam passes from one ridge to another, it may rest on a third for just a few tilts. So
// this closes in on each such corner of the boundary.
fn rests_between(hop: Hop, from: Rest, to: Rest) -> List<Rest> {
  claim every rest in result { is_resting(hop, rest) }

  if to.tilt() - from.tilt() <= 1 or hop.survey.are_nearby(from.point, to.point) { return [] }
  middle = rest_at(hop, (from.tilt() + to.tilt()) / 2)
  rests_between(hop, from, middle) + [middle] + rests_between(hop, middle, to)
}

// The least height at which two equal masts would work.
pub fn equal_height(hop: Hop) -> Height {
  claim heights_clear_hop(hop, result, result)
    and not heights_clear_hop(hop, result - 1, result - 1)

  rest_at(hop, 0).beam.a
}

// If even the tallest masts fail, the trade reaches beyond them, to show what the hop would take.
pub fn Trade.new(hop: Hop, poles: Poles) -> Trade {
  claim every rest in result.boundary { is_resting(hop, rest) }
  claim result.reach >= poles.max_sections * poles.section

  tallest = poles.max_sections * poles.section
  needed = equal_height(hop)
  reach = if needed <= tallest { tallest } else { needed * 3 / 2 }

  var boundary = List<Rest>()
  for step in -tilt_steps..=tilt_steps {
    next = rest_at(hop, reach * step / tilt_steps)
    if boundary.last() is some(last) { boundary.append(rests_between(hop, last, next)) }
    boundary.push(next)
  }

  Trade { reach, boundary }
}

// The part of the boundary that's on the chart.
pub fn Trade.charted(self) -> List<Rest> {
  @boundary.filter(rest => max(rest.beam.a, rest.beam.b) <= @reach)
}

// The corners of the region to shade: the boundary, closed by masts that are `extra` taller than
// those at its ends.
pub fn Trade.outline(self, extra: Height) -> List<Beam> {
  claim every hop: Hop {
    if every rest in @boundary { is_resting(hop, rest) } {
      every corner in result { heights_clear_hop(hop, corner.a, corner.b) }
    }
  }

  [first, .., last] = @boundary else panic("a boundary has many steps")

  // A taller mast never hurts.
  prove every hop: Hop {
    if is_resting(hop, first) and is_resting(hop, last) {
      heights_clear_hop(hop, last.beam.a, last.beam.b + extra)
        and heights_clear_hop(hop, last.beam.a + extra, last.beam.b + extra)
        and heights_clear_hop(hop, first.beam.a + extra, first.beam.b)
    }
  }

  closing: List<Beam> = [
    Beam { a: last.beam.a, b: last.beam.b + extra },
    Beam { a: last.beam.a + extra, b: last.beam.b + extra },
    Beam { a: first.beam.a + extra, b: first.beam.b },
  ]
  @boundary.map(rest => rest.beam) + closing
}

// A pair clears the path if it's on or above the line between two that do, `part` of the way along.
// So if a region's corners all clear the path, no pair inside it is too low.
pub proof fn pairs_between_clear(
  hop: Hop,
  from: Beam,
  to: Beam,
  part: Int,
  whole: Int,
  pair: Beam,
) {
  require heights_clear_hop(hop, from.a, from.b) and heights_clear_hop(hop, to.a, to.b)
  require 0 <= part <= whole and whole > 0
  require pair.a * whole >= from.a * (whole - part) + to.a * part
  require pair.b * whole >= from.b * (whole - part) + to.b * part
  claim heights_clear_hop(hop, pair.a, pair.b)

  // Over each point, the beam is no lower than the lower of the other two.
  prove every point in hop.survey.points {
    clears(hop.survey, hop.link, pair.a, pair.b, point)
  } by {
    near = point.distance
    far = hop.survey.length() - near
    lower = min(from.a * far + from.b * near, to.a * far + to.b * near)
    prove (pair.a * far + pair.b * near) * whole
      >= (from.a * far + from.b * near) * (whole - part) + (to.a * far + to.b * near) * part
    prove (pair.a * far + pair.b * near) * whole >= lower * whole
  }
}
