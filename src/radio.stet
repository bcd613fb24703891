// How far the earth bulges into a path, and how much room a beam needs around it.
// The sums are in integers and are rounded up, so rounding can only ask for more clearance.
import ./survey { Distance }

pub type Kilohertz = Int where 30_000 <= it <= 300_000_000
pub type Percent = Int where 0 <= it <= 100
pub type Margin = Int where 0 <= it <= 1_000_000

// The air bends a beam as if the earth were k times its size. This is k in thousandths.
pub type KFactor = Int where 100 <= it <= 100_000

pub data Link {
  frequency: Kilohertz,
  k_factor: KFactor,
  fresnel_percent: Percent,  // how much of the first Fresnel zone's radius has to be clear
  margin: Margin,            // the clearance that's needed beyond that
}

const earth_radius_metres = 6_371_000
const light_metres_per_second = 299_792_458

// The height of the earth's surface above the straight line between the sites, at a point that's
// `near` from one and `far` from the other: near × far / (2 × k × the earth's radius).
pub fn Link.earth_bulge(self, near: Distance, far: Distance) -> Int {
  claim 0 <= result <= 200_000_000
  claim (result - 1) * 2 * @k_factor * 6_371_000 < near * far <= result * 2 * @k_factor * 6_371_000

  (near * far).ceil_div(2 * @k_factor * earth_radius_metres)
}

// `percent` of the first Fresnel zone's radius, which is √(wavelength × near × far / length).
pub fn Link.fresnel_radius(self, near: Distance, far: Distance, percent: Percent) -> Int {
  require near + far > 0
  claim 0 <= result <= 2_000_000
  claim covers_zone(result, @frequency, near, far, percent)
  claim result == 0 or not covers_zone(result - 1, @frequency, near, far, percent)

  dividend = i128(percent * percent * light_metres_per_second) * (near * far)
  divisor = i128(100 * 100 * @frequency) * (near + far)
  square = Int((dividend + divisor - 1) / divisor)

  // The widest zone has a wavelength of 10 m, and near × far / length is at most 250 km.
  prove square <= 2_500_000_000_000
  root = square.isqrt()
  if root * root == square { root } else { root + 1 }
}

// radius ≥ percent / 100 × √(c / frequency × near × far / (near + far)), squared and multiplied
// out.
pub spec fn covers_zone(radius: Int, kilohertz: Int, near: Int, far: Int, percent: Int) -> Bool {
  radius * radius * (10_000 * kilohertz * (near + far))
    >= percent * percent * 299_792_458 * (near * far)
}
