import ./helpers { Step, Steps, bare, hop_along, hop_over, hop_over_roofs, poles }
import ./leg { legs_of }
import ./plan { Plan }
import ./survey { Metres }

fn ridges_of(hop: Hop, kit: Poles = poles) -> List<Ridge> {
  legs_of(Plan(hop, kit, 200_000))[0].limiting
}

fn crests(rows: Str) -> List<Size> { ridges_of(hop_over(rows)).map(ridge => ridge.crest) }

// The points that the lowest beams rest on.

test "a valley has no limiting ridge" { expect crests("0,50,0\n500,0,0\n1000,50,0") == [] }

test "a hill that hides between two others doesn't limit anything" {
  expect crests("0,0,0\n200,10,0\n500,6,0\n800,10,0\n1000,0,0") == [1, 3]
}

test "a hill that only limits masts taller than those charted isn't listed" {
  expect crests("0,0,0\n500,16,0\n700,0,0\n900,10,0\n1000,0,0") == [1]
}

test "a hop that's far out of reach still names both of its ridges" {
  expect crests("0,0,0\n200,300,0\n500,0,0\n800,280,0\n1000,0,0") == [1, 3]
}

// Masts of 9 m and 12 m clear the outer two, and miss the middle one by 2 mm.
test "a ridge that costs a section is listed, however little it stands out" {
  expect crests("0,0,0\n200,9.585,0\n350,0,0\n500,10.487,0\n650,0,0\n800,11.385,0\n1000,0,0")
    == [1, 3, 5]
}

type Offset = Int where 0 <= it <= 200
type Excess = Int where 10 <= it <= 100

test "a ridge is listed if it alone rules out any pair of masts" (
  pair: Masts,
  offsets: [Offset; 3],
  excess: Excess,
) {
  // Three ridges just touch the pair's beam, and the middle one is `excess` higher.
  kit = Poles { ..poles, max_sections: max(pair.a, pair.b) }
  beam = kit.beam(pair)
  var rows = "0,0,0"
  for index, offset in offsets {
    metre = 100 + 300 * index + offset
    bulge = bare.earth_bulge(metre * 1000, (1000 - metre) * 1000)
    touching = (beam.a * (1000 - metre) + beam.b * metre) / 1000 - bulge
    top = if index == 1 { touching + excess } else { touching }
    rows.add("\n{metre},{Metres.units(top)},0\n{metre + 50},-50,0")
  }

  expect ridges_of(hop_over("{rows}\n1000,0,0"), kit).any(ridge => ridge.crest == 3)
}

test "each stretch of boundary that's charted belongs to just one listed ridge" (steps: Steps) {
  leg = legs_of(Plan(hop_along(steps), poles, each(1_000_000, 2_000_000)))[0]
  for rest in leg.trade.boundary {
    (a, b) = (rest.beam.a, rest.beam.b)
    if min(a, b) > poles.section and max(a, b) <= leg.trade.reach {
      expect leg.limiting.count(ridge => ridge.first <= rest.point <= ridge.last) == 1
    }
  }
}

// The tightest point, and the sites' trees.

test "the trees at a site can be the limit" { expect crests("0,50,0\n500,0,0\n1000,50,7") == [2] }

test "a site's trees are only listed if they rise above the roof that its mast stands on" {
  (trees, listed) = each(("6", 0), ("6.001", 1))
  expect ridges_of(hop_over_roofs("0,50,{trees},6\n500,0,0,\n1000,50,0,")).size == listed
}

test "of two sites whose trees are as tight, A is listed" {
  expect crests("0,50,2\n500,0,0\n1000,50,2") == [0]
}

// The beam is at 3 m, and the earth bulges by 15 mm.
test "a knoll behind a site's trees is listed if it's tighter than the foot of mast A" {
  expect crests("0,0,2\n500,-0.014,0\n1000,0,0") == [0, 1]
  expect crests("0,0,2\n500,-0.015,0\n1000,0,0") == [0]
  expect crests("0,0,0\n500,-0.014,0\n1000,0,2") == [1, 2]
}

fn felled(step: Step) -> Step { Step { ..step, trees: 0 } }

// Long sections often do with one at each end, and then the boundary lists nothing.
test "the tightest thing is listed, with the sites' trees and without, unless it's a mast's foot" (
  site: Step,
  steps: Steps,
) {
  kit = Poles { ..poles, section: each(3000, 15_000, 30_000) }
  leg = legs_of(Plan(hop_along(steps, site), kit, 1_000_000))[0]
  shown = kit.beam(leg.masts)
  last = steps.size - 1
  without_trees = hop_along(steps[..last] + [felled(steps[last])], felled(site))
  for hop in [leg.hop, without_trees] {
    tightest = hop.tightest(shown)
    point = hop.survey.points[tightest]
    if hop.survey.is_site(tightest) and point.treetop() <= point.footing() { continue }
    expect leg.limiting.any(ridge => {
      ridge.first <= tightest <= ridge.last and ridge.spare == hop.spare(tightest, shown)
    })
  }
}

// The points that are short.

test "the worst shortfall is always labelled, and only a blocked hop has one" (steps: Steps) {
  plan = Plan(hop_along(steps), poles, 200_000)
  found = ridges_of(plan.hop)
  least = plan.hop.least_spare(poles.beam(plan.shown_route().pair(0)))
  expect (least < 0) == (plan.verdict is :blocked(_))
  expect found.all(ridge => ridge.spare >= least)
  if least < 0 { expect found.any(ridge => ridge.spare == least) }
}

test "the trees at a site are named when they block masts of one section" {
  wooded = hop_over("0,50,0\n500,0,0\n1000,50,3.001")
  expect ridges_of(wooded, Poles { ..poles, stock: 2 })
    == [Ridge { first: 2, last: 2, crest: 2, spare: -1 }]
}

// The ridge beside mast A sets all of the boundary that's charted.
test "the trees at a site are named when they're the worst shortfall, even off the boundary" {
  wooded = hop_over("0,0,0\n10,17.99,0\n1000,0,15.1")
  expect ridges_of(wooded, Poles { ..poles, stock: 11 }).map(ridge => (ridge.crest, ridge.spare))
    == [(1, -21), (2, -100)]
}

// The beam is at 18 m, and the lowest beams all rest on the pass.
test "a run that's short ends at a point that's cleared, or at a long gap" {
  expect crests("0,0,0\n200,60,0\n400,17.985,0\n600,19,0\n1000,0,0") == [1, 3]
  expect crests("0,0,0\n200,60,0\n400,17.986,0\n600,19,0\n1000,0,0") == [1]
  expect crests("0,0,0\n200,60,0\n400.001,19,0\n1000,0,0") == [1, 2]
  expect crests("0,0,0\n200,60,0\n400,19,0\n1000,0,0") == [1]
}

test "a run is listed at its tightest point, or in a tie at the one nearer A" {
  (east, crest) = each((21, 3), (22, 3), (23, 5))
  rows = "0,0,0\n200,60,0\n300,0,0\n400,22,0\n500,19,0\n600,{east},0\n1000,0,0"
  expect crests(rows) == [1, crest]
}

test "each site that's short is listed by itself, even beside land that's worse" {
  expect crests("0,0,19\n10,60,0\n990,60,0\n1000,0,19") == [0, 1, 2, 3]
}

// Climbing to a summit.

// The pass is so high that the lowest beams rest on the far hill's spur.
test "a spur gives way as far as the summit, and stays part of its ridge" {
  found = ridges_of(hop_over("0,0,0\n200,40,0\n300,-10,0\n500,22,0\n600,21,0\n800,20,0\n1000,0,0"))
  expect found.map(ridge => (ridge.first, ridge.crest, ridge.last)) == [(1, 1, 1), (3, 3, 5)]
}

test "a spur doesn't give way across a long gap, or to a neighbour with just as much room" {
  (summit, crest) = each(("599.999,22", 2), ("600,19.995", 2), ("600,19.996", 1))
  hill = hop_over("0,0,0\n{summit},0\n800,20,0\n1000,0,0")
  expect climb_from(hill, Beam { a: 18_000, b: 18_000 }, 200_000, 2).summit == crest
}

test "a point gives way to the tighter of its neighbours, or in a tie to the one nearer A" {
  (east, crest) = each((9, 1), (10, 1), (11, 3))
  saddle = hop_over("0,0,0\n400,10,0\n500,5,0\n600,{east},0\n1000,0,0")
  expect climb_from(saddle, Beam { a: 9000, b: 9000 }, 200_000, 2).summit == crest
}

test "nothing gives way to or from a site" {
  point = each(0, 1, 2)
  wooded = hop_over("0,0,9\n100,{each(5, 12)},0\n200,0,9")
  expect climb_from(wooded, Beam { a: 9000, b: 9000 }, 200_000, point).summit == point
}

// Grouping summits into ridges.

test "a rounded hill is one ridge, labelled where it's tightest" {
  [hill] =
    ridges_of(hop_over("0,0,0\n400,9.6,0\n500,10,0\n600,9.5,0\n1000,0,0")) else panic("one ridge")
  expect hill == Ridge { first: 1, last: 3, crest: 2, spare: 485 }
}

test "two trees that stand close together are one ridge" {
  expect crests("0,0,0\n495,0,10\n500,0,0\n505,0,10\n1000,0,0") == [1]
}

test "it takes a dip of 3 m to make two ridges" {
  expect crests("0,0,0\n300,10,0\n500,2,5\n700,10,0\n1000,0,0") == [1, 3]
  expect crests("0,0,0\n300,10,0\n500,2,5.001\n700,10,0\n1000,0,0") == [1]
}

test "two buildings on level ground are two ridges" {
  village = hop_over_roofs("0,0,0,\n200,0,0,10\n400,0,0,\n600,0,0,10\n800,0,0,")
  expect ridges_of(village).map(ridge => ridge.crest) == [1, 3]
}

test "two ridges stay two when the valley between them wasn't surveyed" {
  expect crests("0,0,0\n200,12,0\n500,0,0\n800,7,0\n1000,0,0") == [1, 3]
  expect crests("0,0,0\n200,12,0\n800,7,0\n1000,0,0") == [1, 2]
}

test "it takes a gap that's over the limit to make two ridges" {
  expect crests("0,0,0\n400,10,0\n600,10,0\n1000,0,0").size == 1
  expect crests("0,0,0\n400,10,0\n600.001,10,0\n1000,0,0").size == 2
}

test "the trees at a site are never part of the hill beside them" {
  expect crests("0,0,7\n500,10,0\n1000,0,0") == [0, 1]
}
