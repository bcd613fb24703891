// The masts that carry a link from A to B.
import ./masts { Masts, Sections }
import ./survey { Survey }

pub type Relays = Int where 0 <= it <= 3

// Each list has an item for each mast, in order. Two neighbouring masts make a hop.
pub data Route {
  points: List<Size>,  // the index of the surveyed point that it stands on
  sections: List<Sections>,
}

pub fn Route.direct(path: Survey, pair: Masts) -> Route {
  Route { points: [0, path.points.size - 1], sections: [pair.a, pair.b] }
}

pub fn Route.hops(self) -> Int { @points.size - 1 }
pub fn Route.total(self) -> Int { @sections.sum() }
pub fn Route.tallest(self) -> Sections { @sections.max() else panic("a route has masts") }

// The masts at the ends of one hop.
pub fn Route.pair(self, index: Size) -> Masts {
  Masts { a: @sections[index], b: @sections[index + 1] }
}
