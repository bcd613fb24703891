// Where each ridge's badge stands on a chart of pairs: by its stretch of boundary, and over nothing
// else.
import ./labels { badge_radius }
import ./leg { Leg }
import ./masts { Masts, Poles }
import ./plot { Plot }
import ./svg { Spot }

// The page leaves this many pixels to the right of the plot, where badges may stand.
pub const gutter = 50.0

// Nothing else comes this close to a badge's centre, which allows for both outlines.
const badge_reach = badge_radius + 2.5

// A badge beside its stretch is this many pixels from a spot on it, both across and up, which
// leaves that spot just outside the badge.
const beside_offset = 9.0

// The line from a badge slants by one of these angles, in degrees, so that it can't be lost in the
// grid or in the boundary, which slants the other way.
const flattest_slant = 20
const steepest_slant = 70
const slant_step = 5

// While there's no room at any slant, the line grows by this many pixels.
const length_step = 2.0

// The badge of the ridge at `index`. If it stands further off, a line leads from it to `target`.
pub data Badge { index: Size, centre: Spot, target: Spot? }

// The axes' figures are to the left of the plot and under it, so a badge never goes there.
fn fits(plot: Plot, poles: Poles, leg: Leg, placed: [Badge], centre: Spot) -> Bool {
  (across, up) = (centre.x - plot.area.left, plot.area.bottom() - centre.y)
  nearest = Masts {
    a: (across / plot.pixels(poles.section)).round().to_int_clamped(1, poles.max_sections),
    b: (up / plot.pixels(poles.section)).round().to_int_clamped(1, poles.max_sections),
  }

  min(across, up) >= badge_reach
    and centre.distance_to(plot.spot(poles.beam(nearest))) >= badge_reach + plot.mark_radius(poles)
    and centre.distance_to(plot.spot(poles.beam(leg.masts)))
      >= badge_reach + plot.ring_radius(poles)
    and placed.all(other => centre.distance_to(other.centre) >= badge_reach + badge_radius)
}

// A place beside a stretch of boundary, as near its middle as there's room. With no line to follow,
// it mustn't be nearer to any of the `others`, which are the rest of the boundary.
fn beside(stretch: [Spot], others: [Spot], has_room: fn(Spot) -> Bool) -> Spot? {
  middle = stretch[stretch.size / 2]
  for spot in stretch.sorted_by(each => each.distance_to(middle)) {
    for offset in [-beside_offset, beside_offset] {
      centre = Spot { x: spot.x + offset, y: spot.y - offset }
      if has_room(centre)
          and others.all(other => centre.distance_to(other) > centre.distance_to(spot)) {
        return centre
      }
    }
  }

  none
}

// The nearest place that a line can lead from. There's always room in the end, since the page
// grows above the plot.
fn further_off(plot: Plot, target: Spot, has_room: fn(Spot) -> Bool) -> Spot {
  var length = 2.0 * badge_reach
  loop {
    for degrees in flattest_slant..=steepest_slant by slant_step {
      angle = F64(degrees).to_radians()
      for reach in [-length, length] {
        centre = Spot {
          x: min(target.x + reach * angle.cos(), plot.area.right() + gutter / 2.0),
          y: target.y - reach * angle.sin(),
        }

        if has_room(centre) { return centre }
      }
    }

    length += length_step
  }
}

// A ridge has a badge if it sets any of the boundary that's charted.
pub fn place(plot: Plot, poles: Poles, leg: Leg) -> List<Badge> {
  charted = leg.trade.charted()
  var placed = List<Badge>()
  for index, ridge in leg.limiting {
    var stretch = List<Spot>(), others = List<Spot>()
    for rest in charted {
      edit spots = if ridge.first <= rest.point <= ridge.last { stretch } else { others }
      spots.push(plot.spot(rest.beam))
    }

    middle = stretch.get(stretch.size / 2) else continue
    badge = match beside(stretch, others, spot => fits(plot, poles, leg, placed, spot)) {
      some(centre) => Badge { index, centre, target: none }
      none => {
        centre = further_off(plot, middle, spot => fits(plot, poles, leg, placed, spot))
        Badge { index, centre, target: middle }
      }
    }

    placed.push(badge)
  }

  placed
}
