// Hops for the tests of several modules.
import ./hop { Hop }
import ./masts { Poles }
import ./radio { Link }
import ./survey

// A link that needs only a line of sight.
pub const bare = Link { frequency: 2_400_000, k_factor: 1333, fresnel_percent: 0, margin: 0 }

pub const poles = Poles { section: 3000, max_sections: 6, stock: none }

pub fn hop_over(rows: Str, link: Link = bare) -> Hop {
  Hop(survey.parse("distance_m,ground_m,trees_m\n{rows}"), link)
}

// Low hills, in metres, so that a few pole sections make the difference.
pub type Rise = Int where 0 <= it <= 15
pub type Stride = Int where 1 <= it <= 2000
pub data Step { stride: Stride, ground: Rise, trees: Rise }
pub type Steps = List<Step> where 1 <= it.size <= 12

// A hop at 5.8 GHz with the usual clearance. The ground at site A is at 10 m.
pub fn hop_along(steps: [Step]) -> Hop {
  var rows = "0,10,0", at = 0
  for step in steps {
    at += step.stride
    rows.add("\n{at},{step.ground},{step.trees}")
  }

  hop_over(rows, Link { frequency: 5_800_000, k_factor: 1333, fresnel_percent: 60, margin: 1000 })
}
