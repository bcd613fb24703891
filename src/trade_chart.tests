// Tests of the chart of pairs, as it's drawn on the finished page.
import ./helpers { FewSections, Steps, Terraces, chart_of, hop_along, hop_over, poles, terraced }
import ./hop { Height, Hop }
import ./masts { Poles }
import ./radio { Link }
import ./svg_readers {
  Axis, after, attribute, axes, check_exaggeration, content, corners, elements, is_inside, key_of,
  marked, number,
}

// The other tests read mast A across and mast B up.
test "the chart of pairs says that mast A is across and mast B is up" {
  page = chart_of(hop_over("0,0,0\n200,12,0\n1000,0,0"))
  [across, up] = elements(page, "trade", "axis middle") else panic("there are two titles")
  plot = elements(page, "trade", "sky")[0]
  expect content(across) == "Mast at A (m)" and not across.contains("rotate")
  expect attribute(across, "y") > attribute(plot, "y") + attribute(plot, "height")
  expect content(up) == "Mast at B (m)" and up.contains("rotate(-90)")
  expect number(after(up, "translate(").cut(' ').0) < attribute(plot, "x")
}

// The marks.

// A stock that often runs out.
type TightStock = Int where 5 <= it <= 12

test "each pair of masts is marked for what it is" (steps: Steps, stock: TightStock) {
  hop = hop_along(steps)
  kit = Poles { section: 5000, max_sections: 6, stock }
  var works = List<(Int, Int)>(), too_many = List<(Int, Int)>(), too_low = List<(Int, Int)>()
  for a in 5..=30 by 5 {
    for b in 5..=30 by 5 {
      if not hop.is_cleared_by(Beam { a: a * 1000, b: b * 1000 }) {
        too_low.push((a, b))
      } else if a + b > 5 * stock {
        too_many.push((a, b))
      } else {
        works.push((a, b))
      }
    }
  }

  page = chart_of(hop, kit, max_gap: 2_000_000)
  expect marked(page, "clear") == works
  expect marked(page, "out-of-stock") == too_many
  expect marked(page, "obstructed") == too_low
}

test "each hop's pairs are marked for the whole route, and each view states its exaggeration" (
  terraces: Terraces,
  stock: TightStock,
) {
  hop = terraced(terraces)
  kit = Poles { section: 3000, max_sections: 3, stock }
  route = Plan(hop, kit, 500_000, 3).verdict.route() else return
  if route.hops() == 1 { return }
  page = chart_of(hop, kit, relays: 3)
  _ = check_exaggeration(page, "profile", hop.survey.length())
  hops = List.filled_by(route.hops(), at => hop.stretch(route.points[at], route.points[at + 1]))
  for index, own in hops {
    _ = check_exaggeration(page, "close-up-{index + 1}", own.survey.length())
    var heights = route.sections.map(count => count * 3), seen = Set<(Int, Int)>()
    expect marked(page, "chosen", "trade-{index + 1}") == [(heights[index], heights[index + 1])]
    for class in ["clear", "out-of-stock", "obstructs-neighbour", "obstructed"] {
      for (a, b) in marked(page, class, "trade-{index + 1}") {
        expect seen.add((a, b))
        heights[index] = a
        heights[index + 1] = b
        cleared = List.filled_by(hops.size, at => {
          hops[at].is_cleared_by(Beam { a: heights[at] * 1000, b: heights[at + 1] * 1000 })
        })

        expect class == match (cleared[index], cleared.has(false)) {
          (false, _) => "obstructed"
          (true, true) => "obstructs-neighbour"
          else => if heights.sum() > 3 * stock { "out-of-stock" } else { "clear" }
        }
      }
    }

    expect seen.size == 9
  }
}

test "the suggested pair is ringed, and each ridge has its stretch of the boundary" {
  page = chart_of(hop_over("0,0,0\n200,12,0\n500,0,0\n800,7,0\n1000,0,0"))
  expect page.contains("Build 15 m (5 sections) at A and 6 m (2 sections) at B.")
  expect marked(page, "chosen") == [(15, 6)]
  expect elements(page, "trade-ridges", "ridge outlined").size == 2
}

// The shading.

fn millimetres(metres: F64) -> Height { (metres * 1000.0).round().to_int_clamped(0, 1_000_000_000) }

// Whether the masts at a spot on the chart of pairs would work, if both were `lift` pixels taller.
fn works_at(hop: Hop, scales: (Axis, Axis), spot: Spot, lift: F64) -> Bool {
  (across, up) = scales
  hop.is_cleared_by(Beam {
    a: millimetres(across.value(spot.x + lift)),
    b: millimetres(up.value(spot.y - lift)),
  })
}

fn check_shading(hop: Hop, kit: Poles) {
  page = chart_of(hop, kit, max_gap: 500_000_000)
  scales = axes(page, "trade")
  [region] = elements(page, "trade", "clear tint") else panic("one region is shaded")
  shaded = corners(region)
  expect corners(elements(page, "trade", "boundary")[0]) == shaded
  expect shaded.all(corner => works_at(hop, scales, corner, 0.2))

  plot = elements(page, "trade", "sky")[0]
  (x, y, side) = (attribute(plot, "x"), attribute(plot, "y"), attribute(plot, "width"))
  expect is_inside(shaded, Spot { x: x + side, y })
  for column in 1..=20 {
    for row in 1..=20 {
      spot = Spot { x: x + side * F64(column) / 20.0, y: y + side * F64(20 - row) / 20.0 }
      if is_inside(shaded, spot) {
        expect works_at(hop, scales, spot, 0.2)
      } else if (column - row).abs() <= 18 {
        // The boundary cuts its corners by a pixel or so, and ends just short of the plot's.
        expect not works_at(hop, scales, spot, -2.0)
      }
    }
  }
}

test "the shading leans toward the mast that's nearer the ridge, however high that is" {
  check_shading(hop_over("0,0,0\n{each(100, 900)},{each(11, 300)},0\n1000,0,0"), poles)
}

test "the shading covers the heights that work, and none that are too low" (
  steps: Steps,
  max_sections: FewSections,
) {
  check_shading(hop_along(steps), Poles { section: 5000, max_sections, stock: none })
}

test "the hop that needs the tallest masts of all is shaded too" {
  link = Link { frequency: 30_000, k_factor: 100, fresnel_percent: 100, margin: 1_000_000 }
  check_shading(hop_over("0,-1000,0\n250000,9000,1000\n500000,-1000,0", link), poles)
}

// The key.

const shading_words = "Heights that clear the surveyed points, whether or not they can be built"

test "the key says what each mark means" {
  ridge = hop_over("0,0,0\n500,10,0\n1000,0,0")
  expect key_of(chart_of(ridge, Poles { ..poles, stock: 8 })) == [
    "clear: Works",
    "out-of-stock: Tall enough, but takes more than the 8 sections in stock",
    "obstructed: Too low",
    "chosen: Suggested: the fewest sections",
    "clear tint: {shading_words}",
    "boundary: The lowest heights that would do, numbered by the ridge that sets them",
  ]
  expect key_of(chart_of(ridge, max_gap: 200_000))[..3] == [
    "unconfirmed: Passes the surveyed points, but the gaps are unknown",
    "obstructed: Too low",
    "chosen: Drawn above: the fewest sections that could do",
  ]
  expect key_of(chart_of(ridge, Poles { ..poles, max_sections: 2 }))
    .has("chosen: Drawn above: the closest that can be built")
}

test "the key explains the shading in its own colour, whatever the verdict" {
  kit = Poles { ..poles, max_sections: each(2, 6), stock: each(none, 4) }
  (max_gap, class) = each((500_000, "clear tint"), (200_000, "unconfirmed tint"))
  page = chart_of(hop_over("0,0,0\n500,10,0\n1000,0,0"), kit, max_gap)
  expect elements(page, "trade", class).size == 1
  expect key_of(page).has("{class}: {shading_words}")
}
