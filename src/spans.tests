import ./helpers { Terraces, hop_over, poles, terraced }

test "a taller mast at one end needs fewer sections at the other" {
  hop = hop_over("0,90,0\n100,0,0\n600,13,0\n1100,0,0")
  spans = Spans(hop, poles)
  expect List.filled_by(6, index => spans.need(1, index + 1, 3)) == [none, none, 6, 5, 4, 3]
}

test "a mast meets the need exactly if both points are allowed and the hop is clear" (
  terraces: Terraces,
) {
  hop = terraced(terraces)
  spans = Spans(hop, poles)
  points = hop.survey.points
  for last in 1..points.size {
    for first in 0..last {
      is_allowed = (first == 0 or points[first].allows_relay)
        and (last == points.size - 1 or points[last].allows_relay)
      for pair in poles.pairs() {
        is_clear = hop.stretch(first, last).is_cleared_by(poles.beam(pair))
        expect (spans.need(first, pair.a, last) is some(need) and need <= pair.b)
          == (is_allowed and is_clear)
      }
    }
  }
}
