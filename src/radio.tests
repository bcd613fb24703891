const wifi = Link { frequency: 2_400_000, k_factor: 1333, fresnel_percent: 60, margin: 0 }

// The usual figures for the middle of a 10 km hop are 1.47 m and 17.67 m.
expect wifi.earth_bulge(5_000_000, 5_000_000) == 1472
expect wifi.fresnel_radius(5_000_000, 5_000_000, 100) == 17_672
expect wifi.fresnel_radius(5_000_000, 5_000_000, 60) == 10_603

expect wifi.earth_bulge(0, 10_000_000) == 0
expect wifi.fresnel_radius(10_000_000, 0, 100) == 0

// ITU-R P.530 gives both in metres, from kilometres and gigahertz, with rounded constants.
test "the bulge and the zone match the handbook's formulas" (
  link: Link,
  near: Distance,
  far: Distance,
) {
  d1 = F64(near) / 1e6
  d2 = F64(far) / 1e6
  bulge = d1 * d2 / (12.742 * F64(link.k_factor) / 1000.0)
  expect (F64(link.earth_bulge(near, far)) / 1000.0 - bulge).abs() <= 0.0011

  if near + far > 0 {
    radius = 17.3145 * (d1 * d2 / (F64(link.frequency) / 1e6 * (d1 + d2))).sqrt()
    found = F64(link.fresnel_radius(near, far, 100)) / 1000.0
    expect (found - radius).abs() <= 0.001 + radius * 1e-5
  }
}
