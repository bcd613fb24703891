import ./helpers { Rise, Steps, hop_along }
import ./radio { Kilohertz, Link }

// How far land that's straight between points reaches into the required clearance, from the
// textbook formulas.
fn model_depth(hop: Hop, beam: Beam, distance: F64) -> F64 {
  points = hop.survey.points
  next = points[1..].find_where(point => F64(point.distance) >= distance) else panic("on the path")
  (from, to, last) = (points[next], points[next + 1], points[points.size - 1])
  part = (distance - F64(from.distance)) / F64(to.distance - from.distance)
  land = F64(from.ground + from.trees) * (1.0 - part) + F64(to.ground + to.trees) * part

  length = F64(last.distance)
  far = length - distance
  bulge = distance * far / (2.0 * 1.333 * 6_371_000_000.0)
  zone = (299_792_458.0 / F64(hop.link.frequency) * distance * far / length).sqrt()
  start = F64(points[0].ground + points[0].roof + beam.a)
  end = F64(last.ground + last.roof + beam.b)
  sight = (start * far + end * distance) / length
  land + bulge + 0.6 * zone + 1000.0 - sight
}

test "no land is further in the way than at the spot that's found" (
  steps: Steps,
  frequency: Kilohertz,
  a: Rise,
  b: Rise,
) {
  usual = hop_along(steps)
  hop = Hop(usual.survey, Link { ..usual.link, frequency })

  // The beam only just clears the surveyed points.
  lift = -hop.least_spare(Beam { a: a * 1000, b: b * 1000 })
  beam = Beam { a: a * 1000 + lift, b: b * 1000 + lift }

  // The program rounds four times, by up to a millimetre each, and is good to a centimetre.
  worst = worst_intrusion(hop, beam)
  if worst is some(found) {
    expect (model_depth(hop, beam, F64(found.distance)) - F64(found.depth)).abs() <= 4.0
  }

  // These spots crowd toward the masts, where the zone swells fastest.
  length = F64(hop.survey.length())
  for step in 0..=500 {
    out = length / 2.0 * (F64(step) / 500.0).powi(2)
    for distance in [out, length - out] {
      expect model_depth(hop, beam, distance) <= F64(worst?.depth else 10) + 10.0
    }
  }
}
