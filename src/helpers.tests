// Hops and charts for the tests of several modules.
import ./chart
import ./hop { Hop }
import ./leg { legs_of }
import ./masts { Poles }
import ./plan { Plan }
import ./radio { Link }
import ./route { Relays }
import ./survey { Distance }

// A link that needs only a line of sight.
pub const bare = Link { frequency: 2_400_000, k_factor: 1333, fresnel_percent: 0, margin: 0 }

pub const usual = Link { frequency: 5_800_000, k_factor: 1333, fresnel_percent: 60, margin: 1000 }

// The usual clearance at 2.4 GHz, where the zone is wider.
pub const usual_2400 = Link { ..usual, frequency: 2_400_000 }

pub const poles = Poles { section: 3000, max_sections: 6, stock: none }

pub type FewSections = Int where 1 <= it <= 12

pub fn hop_over(rows: Str, link: Link = bare) -> Hop {
  Hop(survey.parse("distance_m,ground_m,trees_m\n{rows}"), link)
}

// Each row ends with its roof.
pub fn hop_over_roofs(rows: Str, link: Link = bare) -> Hop {
  Hop(survey.parse("distance_m,ground_m,trees_m,roof_m\n{rows}"), link)
}

// Low hills, in metres, so that a few pole sections make the difference.
pub type Rise = Int where 0 <= it <= 15
pub type Stride = Int where 1 <= it <= 2000
pub data Step { stride: Stride, ground: Rise, trees: Rise, roof: Rise? }
pub type Steps = List<Step> where 1 <= it.size <= 12

const open_site = Step { stride: 1, ground: 10, trees: 0, roof: none }

// A hop at 5.8 GHz with the usual clearance. Site A's stride is ignored.
pub fn hop_along(steps: [Step], site_a: Step = open_site) -> Hop {
  var rows = "0,{site_a.ground},{site_a.trees},{site_a.roof else 0}", at = 0
  for step in steps {
    at += step.stride
    rows.add("\n{at},{step.ground},{step.trees},{step.roof else 0}")
  }

  hop_over_roofs(rows, usual)
}

// Steeper hills, with few kinds of step, so that relays are needed and routes often tie.
pub type Level = Int where 0 <= it <= 4
pub data Terrace { is_wide: Bool, level: Level, is_wooded: Bool, luck: Level, building: Level }
pub type Terraces = List<Terrace> where 4 <= it.size <= 7

// A hop over a dome. A relay is barred from about one point in five, and two in five have a roof.
pub fn terraced(terraces: [Terrace]) -> Hop {
  var rows = "distance_m,ground_m,trees_m,roof_m,relay", at = 0
  for index, terrace in terraces {
    dome = 3 * index * (terraces.size - 1 - index)
    trees = if terrace.is_wooded { 4 } else { 0 }
    roof = [0, 0, 2, 5, 0][terrace.building]
    rows.add(
      "\n{at},{dome + 3 * terrace.level},{trees},{roof},{if terrace.luck == 2 { "no" } else { "" }}"
    )
    at += if terrace.is_wide { 200 } else { 100 }
  }

  Hop(survey.parse(rows), usual)
}

pub fn chart_of(
  hop: Hop,
  kit: Poles = poles,
  max_gap: Distance = 500_000,
  relays: Relays = 0,
) -> Text {
  plan = Plan(hop, kit, max_gap, relays)
  chart.draw(plan, legs_of(plan))
}
