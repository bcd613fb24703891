// Hops for the tests of several modules.
import ./hop { Hop }
import ./masts { Poles }
import ./radio { Link }
import ./survey

// A link that needs only a line of sight.
pub const bare = Link { frequency: 2_400_000, k_factor: 1333, fresnel_percent: 0, margin: 0 }

pub const poles = Poles { section: 3000, max_sections: 6, stock: none }

pub fn hop_over(rows: Str, link: Link = bare) -> Hop {
  Hop(survey.parse("distance_m,ground_m,trees_m\n{rows}"), link)
}
