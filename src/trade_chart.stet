// The chart of which pairs of mast heights work, with a hop's first mast across and its second up.
import markup
import ./hop { Beam }
import ./labels { badge_radius }
import ./leg { Leg, Outcome, outcome }
import ./masts { Masts, Poles }
import ./plan { Plan }
import ./report
import ./svg { Area, Block, Spot }

// A square, with the heights from 0 to `span` along both sides.
type Plot { area: Area, span: Int }

fn Plot.pixels(self, height: Int) -> F64 { F64(height) * @area.width / F64(@span) }

fn Plot.spot(self, beam: Beam) -> Spot {
  Spot { x: @area.left + @pixels(beam.a), y: @area.bottom() - @pixels(beam.b) }
}

// Nothing is coloured as working while the survey has a long gap.
fn working_class(plan: Plan) -> Str {
  if plan.gaps.is_empty() { "clear" } else { "unconfirmed" }
}

fn shading_class(plan: Plan) -> Text { "{working_class(plan)} tint" }

fn mark_class(plan: Plan, kind: Outcome) -> Str {
  match kind {
    :works => working_class(plan)
    :out_of_stock => "out-of-stock"
    :obstructs_neighbour => "obstructs-neighbour"
    :obstructed => "obstructed"
  }
}

const tick_font_size = 12.0  // as in style.html

// The labels are at whole sections, unless the chart reaches far beyond the tallest mast.
fn Plot.labelled_heights(self, plan: Plan) -> List<Int> {
  section = plan.poles.section
  heights = if @span <= 2 * plan.poles.max_sections * section {
    svg.ticks(0, @span / section, 10).map(count => count * section)
  } else {
    svg.ticks(0, @span, 8)
  }

  // Long figures, as for sections of ten feet, only fit at every other step.
  step = heights[1]
  is_crowded = heights.any(
    height => svg.text_width("{report.decimal(height)} ", tick_font_size) > @pixels(step)
  )
  if is_crowded { heights.filter(height => height % (2 * step) == 0) } else { heights }
}

fn Plot.axes(self, plan: Plan, leg: Leg) -> List<Html> {
  area = @area
  var parts: List<Html> = [svg.rectangle("sky", area)]
  for height in @labelled_heights(plan) {
    spot = @spot(Beam { a: height, b: height })
    parts.push(svg.line("grid", [Spot { ..spot, y: area.top }, Spot { ..spot, y: area.bottom() }]))
    parts.push(svg.line("grid", [Spot { ..spot, x: area.left }, Spot { ..spot, x: area.right() }]))
    parts.push(svg.text("tick middle", spot.x, area.bottom() + 19.0, report.decimal(height)))
    parts.push(svg.text("tick end", area.left - 8.0, spot.y + 4.0, report.decimal(height)))
  }

  parts.push(svg.rectangle("border", area))
  parts.push(
    svg.text(
      "axis middle",
      area.left + area.width / 2.0,
      area.bottom() + 38.0,
      "Mast at {leg.names.a} (m)",
    )
  )
  parts.push(
    svg.upright_text(
      "axis",
      area.left - 62.0,
      area.top + area.height / 2.0,
      "Mast at {leg.names.b} (m)",
    )
  )
  parts
}

fn Plot.region(self, plan: Plan, leg: Leg) -> Html {
  // The boundary's ends may fall just inside the plot, so the shading is closed well outside it.
  outline = leg.trade.outline(2 * @span).map(corner => @spot(corner))
  svg.clipped(leg.id("trade"), svg.rectangle("", @area), [
    svg.polygon(shading_class(plan), outline),
    svg.polygon("boundary", outline),
  ])
}

fn Plot.mark_radius(self, poles: Poles) -> F64 { (@pixels(poles.section) * 0.3).clamp(0.5, 6.0) }

fn Plot.ring_radius(self, poles: Poles) -> F64 { @mark_radius(poles) + 5.0 }

// The ring goes first, since it crosses the marks around it when they're close together.
fn Plot.marks(self, plan: Plan, legs: [Leg], index: Size) -> List<Html> {
  poles = plan.poles
  ring = svg.circle("chosen", @spot(poles.beam(legs[index].masts)), @ring_radius(poles))
  [ring] + poles.pairs().map(pair => {
    class = mark_class(plan, outcome(plan, legs, index, pair))
    svg.circle(class, @spot(poles.beam(pair)), @mark_radius(poles))
  })
}

// The page leaves this many pixels to the right of the plot, where badges may stand.
pub const gutter = 50.0

// Nothing else comes this close to a badge's centre, which allows for both outlines.
const badge_reach = badge_radius + 2.5

// The badge of the ridge at `index`. If it stands further off, a line leads from it to `target`.
data Badge { index: Size, centre: Spot, target: Spot? }

// The axes' figures are to the left of the plot and under it, so a badge never goes there.
fn Plot.has_room(self, poles: Poles, leg: Leg, placed: [Badge], centre: Spot) -> Bool {
  (across, up) = (centre.x - @area.left, @area.bottom() - centre.y)
  nearest = Masts {
    a: (across / @pixels(poles.section)).round().to_int_clamped(1, poles.max_sections),
    b: (up / @pixels(poles.section)).round().to_int_clamped(1, poles.max_sections),
  }

  min(across, up) >= badge_reach
    and centre.distance_to(@spot(poles.beam(nearest))) >= badge_reach + @mark_radius(poles)
    and centre.distance_to(@spot(poles.beam(leg.masts))) >= badge_reach + @ring_radius(poles)
    and placed.all(other => centre.distance_to(other.centre) >= badge_reach + badge_radius)
}

// A place beside a stretch of boundary, as near its middle as there's room. With no line to follow,
// it mustn't be nearer to any of the `others`, which are the rest of the boundary.
fn beside(stretch: [Spot], others: [Spot], has_room: fn(Spot) -> Bool) -> Spot? {
  middle = stretch[stretch.size / 2]
  for spot in stretch.sorted_by(each => each.distance_to(middle)) {
    for offset in [-9.0, 9.0] {
      centre = Spot { x: spot.x + offset, y: spot.y - offset }
      if has_room(centre)
          and others.all(other => centre.distance_to(other) > centre.distance_to(spot)) {
        return centre
      }
    }
  }

  none
}

// The nearest place that a line can lead from. The line slants, so that it can't be lost in the
// boundary or the grid. There's always room in the end, since the page grows above the plot.
fn Plot.further_off(self, target: Spot, has_room: fn(Spot) -> Bool) -> Spot {
  var length = 2.0 * badge_reach
  loop {
    for degrees in 20..=70 by 5 {
      angle = F64(degrees).to_radians()
      for reach in [-length, length] {
        centre = Spot {
          x: min(target.x + reach * angle.cos(), @area.right() + gutter / 2.0),
          y: target.y - reach * angle.sin(),
        }

        if has_room(centre) { return centre }
      }
    }

    length += 2.0
  }
}

// A ridge has a badge if it sets any of the boundary that's charted.
fn Plot.badges(self, poles: Poles, leg: Leg) -> List<Badge> {
  charted = leg.trade.charted()
  var placed = List<Badge>()
  for index, ridge in leg.limiting {
    var stretch = List<Spot>(), others = List<Spot>()
    for rest in charted {
      edit spots = if ridge.first <= rest.point <= ridge.last { stretch } else { others }
      spots.push(@spot(rest.beam))
    }

    middle = stretch.get(stretch.size / 2) else continue
    badge = match beside(stretch, others, spot => @has_room(poles, leg, placed, spot)) {
      some(centre) => Badge { index, centre, target: none }
      none => {
        centre = @further_off(middle, spot => @has_room(poles, leg, placed, spot))
        Badge { index, centre, target: middle }
      }
    }

    placed.push(badge)
  }

  placed
}

// Draws the chart in `area`, which is moved down to make room for any badges above it.
pub fn draw(plan: Plan, legs: [Leg], index: Size, area: Area) -> Block {
  leg = legs[index]
  trade = leg.trade
  plot = Plot { area, span: trade.reach + min(plan.poles.section / 2, trade.reach / 10) }

  var leaders = List<Html>(), numbers = List<Html>(), headroom = 0.0
  for badge in plot.badges(plan.poles, leg) {
    if badge.target is some(target) { leaders.push(svg.line("leader", [badge.centre, target])) }
    numbers.push(labels.ridge_badge(leg.limiting[badge.index], badge.index, badge.centre))
    headroom = max(headroom, (area.top + badge_radius - badge.centre.y).ceil())
  }

  // The marks are painted over the lines, and the badges keep off them.
  parts = plot.axes(plan, leg) + [plot.region(plan, leg)] + leaders + plot.marks(plan, legs, index)
  Block {
    markup: svg.moved_down(headroom, [
      svg.group(leg.id("trade").text(), parts),
      svg.group(leg.id("trade-ridges").text(), numbers),
    ]),
    bottom: area.bottom() + 44.0 + headroom,
  }
}

// What the marks and the shading mean, with one on each line.
pub fn legend(plan: Plan, leg: Leg, start: Spot) -> Block {
  works = if plan.gaps.is_empty() {
    "Works"
  } else {
    "Passes the surveyed points, but the gaps are unknown"
  }

  var entries: List<(Text, Text)> = [(working_class(plan), works)]
  if plan.poles.stock is some(stock) {
    takes = if plan.has_relays() { "the route takes" } else { "takes" }
    entries.push(
      ("out-of-stock", "Tall enough, but {takes} more than the {stock} sections in stock")
    )
  }

  if plan.has_relays() {
    entries.push(
      ("obstructs-neighbour", "Clears this hop, but leaves a neighbouring hop obstructed")
    )
  }

  entries.push(("obstructed", "Too low"))
  entries.push(
    (
      "chosen",
      match plan.verdict {
        :clear(_) => "Suggested: the fewest sections"
        :unconfirmed(_) => "Drawn above: the fewest sections that could do"
        :blocked(_) => "Drawn above: the closest that can be built"
      },
    )
  )

  var parts = List<Html>(), y = start.y
  for (class, words) in entries {
    parts.push(
      svg.circle(
        class,
        Spot { x: start.x + 10.0, y: y - 5.0 },
        if class == "chosen" { 9.0 } else { 6.0 },
      )
    )
    parts.push(svg.text("", start.x + 28.0, y, words))
    y += 24.0
  }

  swatch = Area { left: start.x, top: y - 12.0, width: 20.0, height: 14.0 }
  whose = if plan.has_relays() { "this hop's" } else { "the" }
  shaded = "Heights that clear {whose} surveyed points, whether or not they can be built"
  parts.push(svg.rectangle(shading_class(plan), swatch))
  parts.push(svg.text("", start.x + 28.0, y, shaded))
  y += 24.0

  parts.push(svg.line("boundary", [
    Spot { x: start.x, y: y - 11.0 },
    Spot { x: start.x + 20.0, y: y + 1.0 },
  ]))
  parts.push(
    svg.text(
      "",
      start.x + 28.0,
      y,
      "The lowest heights that would do, numbered by the ridge that sets them",
    )
  )
  Block { markup: svg.group(leg.id("trade-legend").text(), parts), bottom: y }
}
