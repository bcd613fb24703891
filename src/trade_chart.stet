// The chart of which pairs of mast heights work, with a hop's first mast across and its second up.
import markup
import ./axis
import ./hop { Beam }
import ./labels { badge_radius }
import ./leg { Leg, Outcome, outcome }
import ./pair_badges
import ./plan { Plan }
import ./plot { Plot }
import ./report
import ./svg { Area, Block, Spot }

// Nothing is coloured as working while the survey has a long gap.
fn working_class(plan: Plan) -> Str {
  if plan.gaps.is_empty() { "clear" } else { "unconfirmed" }
}

fn shading_class(plan: Plan) -> Text { "{working_class(plan)} tint" }

fn mark_class(plan: Plan, kind: Outcome) -> Str {
  match kind {
    :works => working_class(plan)
    :out_of_stock => "out-of-stock"
    :obstructs_neighbour => "obstructs-neighbour"
    :obstructed => "obstructed"
  }
}

const tick_font_size = 12.0  // as in style.html

// The labels are at whole sections, unless the chart reaches far beyond the tallest mast.
fn labelled_heights(plot: Plot, plan: Plan) -> List<Int> {
  section = plan.poles.section
  heights = if plot.span <= 2 * plan.poles.max_sections * section {
    svg.ticks(0, plot.span / section, 10).map(count => count * section)
  } else {
    svg.ticks(0, plot.span, 8)
  }

  // Long figures, as for sections of ten feet, only fit at every other step.
  step = heights[1]
  is_crowded = heights.any(
    height => svg.text_width("{report.decimal(height)} ", tick_font_size) > plot.pixels(step)
  )
  if is_crowded { heights.filter(height => height % (2 * step) == 0) } else { heights }
}

fn draw_axes(plot: Plot, plan: Plan, leg: Leg) -> List<Html> {
  area = plot.area
  var parts: List<Html> = [svg.rectangle("sky", area)]
  for height in labelled_heights(plot, plan) {
    spot = plot.spot(Beam { a: height, b: height })
    parts.push(svg.line("grid", [Spot { ..spot, y: area.top }, Spot { ..spot, y: area.bottom() }]))
    parts.push(svg.line("grid", [Spot { ..spot, x: area.left }, Spot { ..spot, x: area.right() }]))
    parts.push(axis.figure_below(area, spot.x, report.decimal(height)))
    parts.push(axis.figure_beside(area, spot.y, report.decimal(height)))
  }

  parts.push(svg.rectangle("border", area))
  parts.push(axis.title_below(area, "Mast at {leg.names.a} (m)"))
  parts.push(axis.title_beside(area, "Mast at {leg.names.b} (m)"))
  parts
}

fn draw_region(plot: Plot, plan: Plan, leg: Leg) -> Html {
  // The boundary's ends may fall just inside the plot, so the shading is closed well outside it.
  outline = leg.trade.outline(2 * plot.span).map(corner => plot.spot(corner))
  svg.clipped(leg.id("trade"), svg.rectangle("", plot.area), [
    svg.polygon(shading_class(plan), outline),
    svg.polygon("boundary", outline),
  ])
}

// The ring goes first, since it crosses the marks around it when they're close together.
fn draw_marks(plot: Plot, plan: Plan, legs: [Leg], index: Size) -> List<Html> {
  poles = plan.poles
  ring = svg.circle("chosen", plot.spot(poles.beam(legs[index].masts)), plot.ring_radius(poles))
  [ring] + poles.pairs().map(pair => {
    class = mark_class(plan, outcome(plan, legs, index, pair))
    svg.circle(class, plot.spot(poles.beam(pair)), plot.mark_radius(poles))
  })
}

// Draws the chart in `area`, which is moved down to make room for any badges above it.
pub fn draw(plan: Plan, legs: [Leg], index: Size, area: Area) -> Block {
  leg = legs[index]
  trade = leg.trade
  plot = Plot { area, span: trade.reach + min(plan.poles.section / 2, trade.reach / 10) }

  var leaders = List<Html>(), numbers = List<Html>(), headroom = 0.0
  for badge in pair_badges.place(plot, plan.poles, leg) {
    if badge.target is some(target) { leaders.push(svg.line("leader", [badge.centre, target])) }
    numbers.push(labels.ridge_badge(leg.limiting[badge.index], badge.index, badge.centre))
    headroom = max(headroom, (area.top + badge_radius - badge.centre.y).ceil())
  }

  // The marks are painted over the lines, and the badges keep off them.
  parts = draw_axes(plot, plan, leg)
    + [draw_region(plot, plan, leg)]
    + leaders
    + draw_marks(plot, plan, legs, index)
  Block {
    markup: svg.moved_down(headroom, [
      svg.group(leg.id("trade").text(), parts),
      svg.group(leg.id("trade-ridges").text(), numbers),
    ]),
    bottom: axis.bottom(area) + headroom,
  }
}

// What a row of the key explains.
type Symbol = mark(Outcome) | ring | shading | boundary

fn legend_rows(plan: Plan) -> List<(Symbol, Text)> {
  works = if plan.gaps.is_empty() {
    "Works"
  } else {
    "Passes the surveyed points, but the gaps are unknown"
  }

  var rows: List<(Symbol, Text)> = [(:mark(:works), works)]
  if plan.poles.stock is some(stock) {
    takes = if plan.has_relays() { "the route takes" } else { "takes" }
    words = "Tall enough, but {takes} more than the {stock} sections in stock"
    rows.push((:mark(:out_of_stock), words))
  }

  if plan.has_relays() {
    words = "Clears this hop, but leaves a neighbouring hop obstructed"
    rows.push((:mark(:obstructs_neighbour), words))
  }

  ringed = match plan.verdict {
    :clear(_) => "Suggested: the fewest sections"
    :unconfirmed(_) => "Drawn above: the fewest sections that could do"
    :blocked(_) => "Drawn above: the closest that can be built"
  }

  whose = if plan.has_relays() { "this hop's" } else { "the" }
  rows.append([
    (:mark(:obstructed), "Too low"),
    (:ring, ringed),
    (:shading, "Heights that clear {whose} surveyed points, whether or not they can be built"),
    (:boundary, "The lowest heights that would do, numbered by the ridge that sets them"),
  ])
  rows
}

// Draws a symbol 20 pixels wide, for the row whose baseline begins at `start`.
fn Symbol.draw(self, plan: Plan, start: Spot) -> Html {
  (x, y) = (start.x, start.y)
  centre = Spot { x: x + 10.0, y: y - 5.0 }
  swatch = Area { left: x, top: y - 12.0, width: 20.0, height: 14.0 }
  match self {
    :mark(kind) => svg.circle(mark_class(plan, kind), centre, 6.0)
    :ring => svg.circle("chosen", centre, 9.0)
    :shading => svg.rectangle(shading_class(plan), swatch)
    :boundary => svg.line("boundary", [Spot { x, y: y - 11.0 }, Spot { x: x + 20.0, y: y + 1.0 }])
  }
}

// What the marks and the shading mean, with one on each line.
pub fn legend(plan: Plan, leg: Leg, start: Spot) -> Block {
  var parts = List<Html>(), y = start.y
  for index, (symbol, words) in legend_rows(plan) {
    y = start.y + 24.0 * F64(index)
    parts.push(symbol.draw(plan, Spot { ..start, y }))
    parts.push(svg.text("", start.x + 28.0, y, words))
  }

  Block { markup: svg.group(leg.id("trade-legend").text(), parts), bottom: y }
}
