// Masts that are stacked from pole sections, and the choice of a pair for a hop.
import ./hop { Beam, Hop, clears }

pub type SectionLength = Int where 1 <= it <= 100_000

// The chart has a mark for each pair of masts, and 100 by 100 is all that it can show.
pub type Sections = Int where 1 <= it <= 100

pub type Stock = Int where it >= 2, "must be at least 2, one for each mast"

// The number of sections in the mast at each site. The antenna is at the top.
pub data Masts { a: Sections, b: Sections }

pub data Poles {
  section: SectionLength,
  max_sections: Sections,  // in one mast
  stock: Stock?,           // for all the masts together, if that's limited
}

pub fn Masts.total(self) -> Int { @a + @b }

pub fn Poles.beam(self, masts: Masts) -> Beam {
  Beam { a: masts.a * @section, b: masts.b * @section }
}

pub fn Poles.has_stock_for(self, total: Int) -> Bool {
  if @stock is some(stock) { total <= stock } else { true }
}

// Every pair in which neither mast is too tall, whatever the stock.
pub fn Poles.pairs(self) -> List<Masts> {
  claim every masts: Masts {
    result.has(masts) == (masts.a <= @max_sections and masts.b <= @max_sections)
  }

  var pairs = List<Masts>()
  for a in 1..@max_sections + 1 {
    for b in 1..@max_sections + 1 {
      invariant every masts: Masts {
        pairs.has(masts)
          == ((masts.a < a and masts.b <= @max_sections) or (masts.a == a and masts.b < b))
      }

      pairs.push(Masts { a, b })
    }
  }

  pairs
}

// The pair with the fewest sections that clears the hop, whatever the stock. A tie goes to the pair
// whose taller mast is shortest, since that's the easiest to raise, and then to the shorter mast at
// A.
pub fn suggest(hop: Hop, poles: Poles) -> Masts? {
  claim if result is some(chosen) { pair_could_work(hop, poles, chosen) }
  claim every other: Masts {
    if pair_could_work(hop, poles, other) {
      result is some(chosen) and chosen.a + chosen.b <= other.a + other.b
    }
  }

  claim every other: Masts {
    if pair_could_work(hop, poles, other)
        and result is some(chosen)
        and chosen.a + chosen.b == other.a + other.b {
      (max(chosen.a, chosen.b), chosen.a) <= (max(other.a, other.b), other.a)
    }
  }

  clearing = poles.pairs().filter(masts => hop.is_cleared_by(poles.beam(masts)))
  clearing.min_by(masts => (masts.total(), max(masts.a, masts.b), masts.a))
}

// Masts of this many sections at the two sites clear every point of the hop.
pub spec fn sections_clear_hop(hop: Hop, poles: Poles, masts: Masts) -> Bool {
  every point in hop.survey.points {
    clears(hop.survey, hop.link, masts.a * poles.section, masts.b * poles.section, point)
  }
}

pub spec fn can_build(poles: Poles, masts: Masts) -> Bool {
  masts.a <= poles.max_sections
    and masts.b <= poles.max_sections
    and (if poles.stock is some(stock) { masts.a + masts.b <= stock } else { true })
}

// The pair would work if there were enough stock.
pub spec fn pair_could_work(hop: Hop, poles: Poles, masts: Masts) -> Bool {
  max(masts.a, masts.b) <= poles.max_sections and sections_clear_hop(hop, poles, masts)
}

pub proof fn taller_masts_clear(hop: Hop, poles: Poles, low: Masts, high: Masts) {
  claim if sections_clear_hop(hop, poles, low) and low.a <= high.a and low.b <= high.b {
    sections_clear_hop(hop, poles, high)
  }
}
