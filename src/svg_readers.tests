// Reads a finished chart back for the tests. Its SVG has one element on each line.
import ./survey { Distance }
import ./svg { Spot }

pub fn after(text: Str, marker: Str) -> Str { text.cut_text(marker).1 else panic("no {marker}") }
pub fn number(text: Str) -> F64 { text.to_float() else panic("{text} isn't a number") }
pub fn attribute(element: Str, name: Str) -> F64 { number(after(element, " {name}='").cut('\'').0) }
pub fn content(element: Str) -> Str { after(element, ">").cut('<').0 }

pub fn class_of(element: Str) -> Str { after(element, " class='").cut('\'').0 }

pub fn corners(shape: Str) -> List<Spot> {
  after(shape, " points='")
    .cut('\'').0
    .words()
    .map(pair => Spot { x: number(pair.cut(',').0), y: number(after(pair, ",")) })
}

pub fn centre_of(circle: Str) -> Spot {
  Spot { x: attribute(circle, "cx"), y: attribute(circle, "cy") }
}

pub data Disc { centre: Spot, radius: F64 }

pub fn disc_of(circle: Str) -> Disc {
  Disc { centre: centre_of(circle), radius: attribute(circle, "r") }
}

// The shapes and texts from the start of the group `id` to the start of the next named group, in
// the order that they're painted.
pub fn painted(page: Str, id: Str) -> List<Text> {
  lines = after(page, "<g id='{id}'>\n").cut_text("<g id=").0.lines()
  lines
    .filter(line => not line.starts_with("<g ") and not line.starts_with("</"))
    .map(line => Text(line))
}

pub fn elements(page: Str, id: Str, class: Str) -> List<Text> {
  painted(page, id).filter(element => class_of(element) == class)
}

pub fn texts(page: Str, id: Str, class: Str) -> List<Text> {
  elements(page, id, class).map(element => Text(content(element)))
}

pub fn centres(page: Str, id: Str, class: Str) -> List<Spot> {
  elements(page, id, class).map(circle => centre_of(circle))
}

pub fn discs(page: Str, id: Str, classes: [Str]) -> List<Disc> {
  classes.flat_map(class => elements(page, id, class)).map(circle => disc_of(circle))
}

// Each mark's class, with the words beside it.
pub fn key_of(page: Str, id: Str = "trade-legend") -> List<Text> {
  painted(page, id).chunks(2).map(entry => "{class_of(entry[0])}: {content(entry[1])}")
}

// The classes that a side view paints after the first shape or text of this class.
pub fn painted_over(page: Str, id: Str, class: Str) -> List<Text> {
  classes = painted(page, id).map(element => Text(class_of(element)))
  first = classes.find(class) else panic("no {class}")
  copy classes[first + 1..]
}

// An axis as a reader sees it, from its labels.
pub data Axis { zero: F64, pixels_per_unit: F64 }

pub fn Axis.value(self, pixel: F64) -> F64 { (pixel - @zero) / @pixels_per_unit }

pub fn Axis.shows(self, pixel: F64, value: F64) -> Bool {
  (@zero + value * @pixels_per_unit - pixel).abs() < 0.05
}

// Each tick is a pixel and the value that it's labelled with. They all have to be on one scale.
fn axis_through(ticks: [(F64, F64)]) -> Axis {
  [first, .., last] = ticks else panic("an axis has two labels")
  pixels_per_unit = (last.0 - first.0) / (last.1 - first.1)
  axis = Axis { zero: first.0 - first.1 * pixels_per_unit, pixels_per_unit }
  expect ticks.all(((pixel, value)) => axis.shows(pixel, value))
  axis
}

// A view's axes, across and up. A label's baseline is 4 pixels under its level.
pub fn axes(page: Str, id: Str) -> (Axis, Axis) {
  across =
    elements(page, id, "tick middle").map(tick => (attribute(tick, "x"), number(content(tick))))
  up = elements(page, id, "tick end")
    .map(tick => (attribute(tick, "y") - 4.0, number(content(tick))))
  (axis_through(across), axis_through(up))
}

// Whether the spots are at these values, in order, when they're read against a view's axes.
pub fn are_at(scales: (Axis, Axis), spots: [Spot], values: [(F64, F64)]) -> Bool {
  (across, up) = scales
  spots.size == values.size and every i in 0..spots.size {
    across.shows(spots[i].x, values[i].0) and up.shows(spots[i].y, values[i].1)
  }
}

// The pairs of heights in whole metres that have a mark of this class, read against the axes.
pub fn marked(page: Str, class: Str, id: Str = "trade") -> List<(Int, Int)> {
  (across, up) = axes(page, id)
  centres(page, id, class).map(mark => {
    (a, b) = (across.value(mark.x).round(), up.value(mark.y).round())
    expect across.shows(mark.x, a) and up.shows(mark.y, b)
    (a.to_int() else panic("a height"), b.to_int() else panic("a height"))
  })
}

// Compares a view's stated exaggeration with the one that's measured from its axes, and returns
// its pixels for each metre of height.
pub fn check_exaggeration(page: Str, id: Str, length: Distance) -> F64 {
  [statement] = elements(page, id, "exaggeration end") else panic("each view has one")
  stated = number(after(content(statement), "Vertical exaggeration ×"))
  [lowest, .., highest] = elements(page, id, "tick end") else panic("an axis has two labels")
  upward = (attribute(lowest, "y") - attribute(highest, "y"))
    / (number(content(highest)) - number(content(lowest)))
  across = attribute(elements(page, id, "sky")[0], "width") / (F64(length) / 1000.0)
  expect (upward / across / stated - 1.0).abs() < 0.001
  upward
}

// A ray from a spot inside a polygon crosses an odd number of its sides.
pub fn is_inside(polygon: [Spot], spot: Spot) -> Bool {
  var crossings = 0, from = polygon[polygon.size - 1]
  for to in polygon {
    if (from.y > spot.y) != (to.y > spot.y)
        and spot.x < from.x + (to.x - from.x) * (spot.y - from.y) / (to.y - from.y) {
      crossings += 1
    }

    from = to
  }

  crossings % 2 == 1
}
