// The verdict on a hop.
import ./hop { Hop }
import ./masts { Masts, Poles, can_build, is_usable }
import ./survey { Distance, Gap, are_long_gaps, is_dense, is_unsurveyed }

pub type Verdict =
  | clear(Masts)
  | unconfirmed(Masts)  // The masts clear the surveyed points, but the survey has a long gap.
  | blocked

pub type Plan {
  pub readonly hop: Hop,
  pub readonly poles: Poles,
  pub readonly max_gap: Distance,
  pub readonly gaps: List<Gap>,
  pub readonly verdict: Verdict,
}
  // A path with a long unsurveyed gap is never declared clear, and only such a path is in doubt.
  claim if @verdict is :clear(_) { is_dense(@hop.survey, @max_gap) }
  claim if @verdict is :unconfirmed(_) { not is_dense(@hop.survey, @max_gap) }
  claim @gaps.is_empty() == is_dense(@hop.survey, @max_gap)
  claim are_long_gaps(@hop.survey, @max_gap, @gaps)

  // Suggested masts can be built, and clear every surveyed point.
  claim if @verdict.masts() is some(chosen) { is_usable(@hop, @poles, chosen) }

  // If any masts would work, some are suggested, and they take no more sections.
  claim every other: Masts {
    if is_usable(@hop, @poles, other) {
      @verdict.masts() is some(chosen) and chosen.a + chosen.b <= other.a + other.b
    }
  }

  // A tie goes to the pair whose taller mast is shortest, and then to the shorter mast at A.
  claim every other: Masts {
    if is_usable(@hop, @poles, other)
        and @verdict.masts() is some(chosen)
        and chosen.a + chosen.b == other.a + other.b {
      (max(chosen.a, chosen.b), chosen.a) <= (max(other.a, other.b), other.a)
    }
  }

pub fn Verdict.masts(self) -> Masts? {
  // Plan's claims are worded with this.
  claim if result is some(chosen) {
    self == :clear(chosen) or self == :unconfirmed(chosen)
  } else {
    self == :blocked
  }

  match self {
    :clear(chosen) | :unconfirmed(chosen) => chosen
    :blocked => none
  }
}

pub fn Plan.new(take hop: Hop, poles: Poles, max_gap: Distance) -> Plan {
  claim result.hop == old hop and result.poles == poles and result.max_gap == max_gap

  gaps = hop.survey.long_gaps(max_gap)
  verdict: Verdict = match masts.suggest(hop, poles) {
    none => :blocked
    some(chosen) => if gaps.is_empty() { :clear(chosen) } else { :unconfirmed(chosen) }
  }

  Plan { hop, poles, max_gap, gaps, verdict }
}

pub fn Plan.longest_gap(self) -> Gap? {
  claim (result is none) == is_dense(@hop.survey, @max_gap)
  claim if result is some(gap) { is_unsurveyed(@hop.survey, gap) }
  claim if result is some(gap) {
    points = @hop.survey.points
    every i in 1..points.size {
      points[i].distance - points[i - 1].distance <= gap.to - gap.from
    }
  }

  @gaps.max_by(gap => gap.to - gap.from)
}

// The masts to draw: those that are suggested, or else the buildable pair that comes closest.
pub fn Plan.shown_masts(self) -> Masts {
  claim if @verdict.masts() is some(chosen) { result == chosen }
  claim can_build(@poles, result)

  if @verdict.masts() is some(chosen) { return chosen }

  // Another section never hurts, so the closest pair uses as many as it can.
  both_tallest = 2 * @poles.max_sections
  total = min(@poles.stock else both_tallest, both_tallest)
  candidates = @poles.pairs().filter(pair => pair.total() == total)
  candidates.max_by(pair => @hop.least_spare(@poles.beam(pair)))
    else panic("there are at least two sections")
}
