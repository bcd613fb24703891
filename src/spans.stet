// Which masts would work for a hop between any two points of a survey.
import parallel
import ./hop { Hop, stretch_clears }
import ./masts { Masts, Poles, Sections, sections_clear_hop, taller_masts_clear }
import ./route { sections_clear_stretch, may_stand }

pub type Spans {
  pub readonly hop: read Hop,
  pub readonly poles: Poles,
  needs: List<List<List<u8>>>,  // bytes, since there may be fifty million
}
  claim @needs.size == @hop.survey.points.size
  claim every first, row in @needs {
    row.size == @needs.size
      and every last, needs in row { are_needs(@hop, @poles, first, last, needs) }
  }

spec fn are_needs(hop: Hop, poles: Poles, first: Int, last: Int, needs: [u8]) -> Bool {
  if not (first < last and may_stand(hop.survey, first) and may_stand(hop.survey, last)) {
    return needs.size == 0
  }

  needs.size == poles.max_sections and every a in 1..needs.size + 1 {
    needs[a - 1] >= 1 and every b in 1..needs.size + 1 {
      sections_clear_stretch(hop, poles, first, last, a, b) == (needs[a - 1] <= b)
    }
  }
}

spec fn is_need(hop: Hop, poles: Poles, a: Sections, need: Int) -> Bool {
  need >= 1 and every b in 1..poles.max_sections + 1 {
    sections_clear_hop(hop, poles, Masts { a, b }) == (need <= b)
  }
}

// For each mast at A, the fewest sections at B that clear the hop, or one too many if none do.
fn needs_at_b(hop: Hop, poles: Poles) -> List<u8> {
  claim result.size == poles.max_sections
  claim every a in 1..result.size + 1 { is_need(hop, poles, a, result[a - 1]) }

  prove every low: Masts {
    every high: Masts {
      if sections_clear_hop(hop, poles, low) and low.a <= high.a and low.b <= high.b {
        sections_clear_hop(hop, poles, high)
      }
    }
  } by {
    taller_masts_clear(hop, poles, low, high)
  }

  var needs = List<u8>(), b: Int = poles.max_sections + 1
  for a in 1..poles.max_sections + 1 {
    invariant needs.size == a - 1 and 1 <= b <= poles.max_sections + 1
    invariant every done in 1..a { is_need(hop, poles, done, needs[done - 1]) }
    invariant if a > 1 { b == needs[a - 2] } else { b == poles.max_sections + 1 }

    // A taller mast at A never needs a taller one at B.
    while b > 1 and hop.is_cleared_by(poles.beam(Masts { a, b: b - 1 })) {
      invariant 1 <= b <= poles.max_sections + 1
      invariant b > poles.max_sections or sections_clear_hop(hop, poles, Masts { a, b })

      b -= 1
    }

    prove is_need(hop, poles, a, b)
    needs.push(u8(b))
  }

  needs
}

fn needs_between(hop: Hop, poles: Poles, first: Size, last: Size) -> List<u8> {
  claim are_needs(hop, poles, first, last, result)

  if first < last and hop.survey.allows_mast(first) and hop.survey.allows_mast(last) {
    part = hop.stretch(first, last)
    prove every a in 1..poles.max_sections + 1 {
      every b in 1..poles.max_sections + 1 {
        sections_clear_stretch(hop, poles, first, last, a, b)
          == sections_clear_hop(part, poles, Masts { a, b })
      }
    } by {
      stretch_clears(part, hop, first, last, a * poles.section, b * poles.section)
    }

    needs_at_b(part, poles)
  } else {
    []
  }
}

pub fn Spans.new(hop: Hop, poles: Poles) -> Spans {
  claim result.hop == hop and result.poles == poles

  count = hop.survey.points.size
  needs = parallel.filled_by(count, first => {
    List.filled_by(count, last => needs_between(hop, poles, first, last))
  })

  Spans { hop, poles, needs }
}

// The fewest sections on point `last` that make a hop with a mast of `sections` on point `first`.
// It's none if no mast is tall enough, or if either point is barred.
pub fn Spans.need(self, first: Size, sections: Sections, last: Size) -> Sections? {
  require first < last < @hop.survey.points.size and sections <= @poles.max_sections
  claim if result is some(need) { need <= @poles.max_sections }
  claim every b in 1..@poles.max_sections + 1 {
    (result is some(need) and need <= b)
      == (may_stand(@hop.survey, first)
        and may_stand(@hop.survey, last)
        and sections_clear_stretch(@hop, @poles, first, last, sections, b))
  }

  needs = @needs[first][last]
  if needs.is_empty() { return none }
  need = Int(needs[sections - 1])
  if need <= @poles.max_sections { need } else { none }
}
