import ./helpers {
  FewSections, Step, Steps, Stride, Terraces, hop_along, hop_over, poles, terraced,
}
import ./masts { Masts }
import ./survey { Metres }

test "a long gap turns a clear path into an unconfirmed one" {
  valley = hop_over("0,50,0\n500,0,0\n1000,50,0")
  expect Plan(valley, poles, 500_000).verdict == :clear(Route { points: [0, 2], sections: [1, 1] })
  expect Plan(valley, poles, 499_999).verdict
    == :unconfirmed(Route { points: [0, 2], sections: [1, 1] })
}

test "a blocked path is blocked whatever its gaps hide" {
  plan = Plan(hop_over("0,0,0\n500,90,0\n1000,0,0"), poles, 200_000)
  expect plan.verdict == :blocked(none)
  expect plan.gaps.size == 2
}

test "a blocked hop is shown with the closest masts that the stock allows" {
  ridge = hop_over("0,0,0\n100,30,0\n1000,0,0")
  expect Plan(ridge, Poles { ..poles, stock: 8 }, 200_000).shown_route().pair(0)
    == Masts { a: 6, b: 2 }
  expect Plan(ridge, poles, 200_000).shown_route().pair(0) == Masts { a: 6, b: 6 }
}

// The least clearance beyond what's required, in metres, from the textbook formulas. The ground at
// site A is at 10 m.
fn model_spare(steps: [Step], gigahertz: F64, height_a: Int, height_b: Int) -> F64 {
  length = F64(steps.sum(step => step.stride))
  start = F64(10 + height_a)
  site_b = steps[steps.size - 1]
  end = F64(site_b.ground + (site_b.roof else 0) + height_b)
  var least = F64(height_a) - 1.0, at = 0.0
  for step in steps {
    at += F64(step.stride)
    bulge = at * (length - at) / (2.0 * 1.333 * 6_371_000.0)
    zone = (0.299792458 / gigahertz * at * (length - at) / length).sqrt()
    beam = start + (end - start) * at / length
    for height in [step.trees, step.roof else 0] {
      least = min(least, beam - F64(step.ground + height) - bulge - 0.6 * zone - 1.0)
    }
  }

  least
}

test "the verdict agrees with a model in floating point" (
  steps: Steps,
  max_sections: FewSections,
  stock: FewSections?,
  max_gap: Stride,
) {
  kit = Poles { section: 4000, max_sections, stock: stock.map(count => count * 2) }
  verdict = Plan(hop_along(steps), kit, max_gap * 1000).verdict
  if steps.any(step => step.stride > max_gap) {
    expect verdict is not :clear(_)
  } else {
    expect verdict is not :unconfirmed(_)
  }

  if verdict.route()?.pair(0) is some(chosen) {
    expect model_spare(steps, 5.8, chosen.a * 4, chosen.b * 4) >= -1e-9
    expect max(chosen.a, chosen.b) <= max_sections and chosen.a + chosen.b <= (kit.stock else 24)
  }

  // The program rounds up twice, so it may pass over a pair with less than 2 mm to spare.
  for a in 1..=max_sections {
    for b in 1..=max_sections {
      if a + b <= (kit.stock else 24) and model_spare(steps, 5.8, a * 4, b * 4) >= 0.002 {
        expect verdict.route()?.pair(0) is some(chosen) and chosen.a + chosen.b <= a + b
      }
    }
  }
}

test "no masts that can be built come closer than those shown for a blocked hop" (
  steps: Steps,
  max_sections: FewSections,
  spare_sections: FewSections,
) {
  kit = Poles { section: 1000, max_sections, stock: 1 + spare_sections }
  plan = Plan(hop_along(steps), kit, 200_000)
  if plan.verdict is not :blocked(_) { return }

  // The program rounds three times, by up to a millimetre each.
  shown = plan.shown_route().pair(0)
  best = model_spare(steps, 5.8, shown.a, shown.b) + 0.003
  for a in 1..=max_sections {
    for b in 1..=max_sections {
      if a + b <= 1 + spare_sections { expect model_spare(steps, 5.8, a, b) <= best }
    }
  }
}

test "a roof gives the verdict of adding it to the ground and taking it off the trees" (
  terraces: Terraces,
  stock: FewSections?,
) {
  hop = terraced(terraces)
  var rows = "distance_m,ground_m,trees_m,relay"
  for point in hop.survey.points {
    lengths: List<Int> = [
      point.distance,
      point.ground + point.roof,
      max(point.trees - point.roof, 0),
    ]
    cells = lengths.map(length => "{Metres.units(length)}").join(",")
    rows.add("\n{cells},{if point.allows_relay { "yes" } else { "no" }}")
  }

  by_hand = Hop(survey.parse(rows), hop.link)
  kit = Poles { section: 3000, max_sections: 3, stock: stock.map(count => count + 1) }
  expect Plan(hop, kit, 200_000, 3).verdict == Plan(by_hand, kit, 200_000, 3).verdict
}
