// Which masts would work for a hop between any two points of a survey.
import parallel
import ./hop { Hop }
import ./masts { Masts, Poles, Sections }

pub type Spans {
  pub readonly hop: read Hop,
  pub readonly poles: Poles,
  needs: List<List<List<u8>>>,  // bytes, since there may be fifty million
}

// For each mast at A, the fewest sections at B that clear the hop, or one too many if none do.
fn needs_at_b(hop: Hop, poles: Poles) -> List<u8> {
  var needs = List<u8>(), b: Int = poles.max_sections + 1
  for a in 1..poles.max_sections + 1 {
    // A taller mast at A never needs a taller one at B.
    while b > 1 and hop.is_cleared_by(poles.beam(Masts { a, b: b - 1 })) { b -= 1 }
    needs.push(u8(b))
  }

  needs
}

fn needs_between(hop: Hop, poles: Poles, first: Size, last: Size) -> List<u8> {
  if first < last and hop.survey.allows_mast(first) and hop.survey.allows_mast(last) {
    needs_at_b(hop.stretch(first, last), poles)
  } else {
    []
  }
}

pub fn Spans.new(hop: Hop, poles: Poles) -> Spans {
  count = hop.survey.points.size
  needs = parallel.filled_by(count, first => {
    List.filled_by(count, last => needs_between(hop, poles, first, last))
  })

  Spans { hop, poles, needs }
}

// The fewest sections on point `last` that make a hop with a mast of `sections` on point `first`.
// It's none if no mast is tall enough, or if either point is barred.
pub fn Spans.need(self, first: Size, sections: Sections, last: Size) -> Sections? {
  require first < last < @hop.survey.points.size and sections <= @poles.max_sections

  needs = @needs[first][last]
  if needs.is_empty() { return none }
  need = Int(needs[sections - 1])
  if need <= @poles.max_sections { need } else { none }
}
