import ./helpers { hop_over, poles }

test "a direct hop's pair is judged by its clearance, and then by the stock" {
  plan = Plan(hop_over("0,0,0\n500,8,0\n1000,0,0"), masts.Poles { ..poles, stock: 5 }, 500_000)
  expect outcome(plan, legs_of(plan), 0, Masts { a: 3, b: 3 }) == :out_of_stock
  expect outcome(plan, legs_of(plan), 0, Masts { a: 2, b: 3 }) == :obstructed
}

test "a pair is judged by its own hop, then by its neighbour, and then by the stock" {
  // The relay needs three sections to see over the shoulder at 110 m.
  hop = hop_over("0,0,0\n100,90,0\n110,0,97\n1000,0,0")
  plan = Plan(hop, masts.Poles { ..poles, stock: 6 }, 900_000, max_relays: 1)
  expect plan.verdict == :clear(Route { points: [0, 1, 3], sections: [1, 3, 1] })

  (index, a, b, expected) = each(
    (0, 2, 3, Outcome.works),
    (1, 4, 1, Outcome.works),
    (0, 3, 3, Outcome.out_of_stock),
    (1, 3, 3, Outcome.out_of_stock),
    (0, 1, 2, Outcome.obstructs_neighbour),
    (0, 6, 2, Outcome.obstructs_neighbour),
    (1, 2, 6, Outcome.obstructed),
  )
  expect outcome(plan, legs_of(plan), index, Masts { a, b }) == expected
}
