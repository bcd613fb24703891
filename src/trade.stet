// The trade between the two masts: how much lower one may be if the other is raised.
import ./hop { Beam, Height, Hop }
import ./masts { Poles }

// A beam that can't be lowered, and the index of the surveyed point that it rests on.
pub data Rest { beam: Beam, point: Size }

pub data Trade {
  reach: Height,         // the greatest mast height that's worth charting
  boundary: List<Rest>,  // from a tall mast at A round to a tall mast at B
}

// At this many steps each way, the boundary's corners are cut by about a pixel, on the safe side.
const tilt_steps = 200

// The lowest beam that clears the path with antenna B `tilt` higher above its site than antenna A.
fn rest_at(hop: Hop, tilt: Int) -> Rest {
  grounded = Beam { a: max(-tilt, 0), b: max(tilt, 0) }
  point = hop.tightest(grounded)
  lift = -hop.spare(point, grounded)
  Rest { beam: Beam { a: grounded.a + lift, b: grounded.b + lift }, point }
}

// The least height at which two equal masts would work.
pub fn equal_height(hop: Hop) -> Height { rest_at(hop, 0).beam.a }

// If even the tallest masts fail, the trade reaches beyond them, to show what the hop would take.
pub fn Trade.new(hop: Hop, poles: Poles) -> Trade {
  tallest = poles.max_sections * poles.section
  needed = equal_height(hop)
  reach = if needed <= tallest { tallest } else { needed * 3 / 2 }

  var boundary = List<Rest>()
  for step in -tilt_steps..=tilt_steps { boundary.push(rest_at(hop, reach * step / tilt_steps)) }
  Trade { reach, boundary }
}
