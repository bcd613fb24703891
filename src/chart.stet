// The whole page: the verdict at the top, and the views under it.
import markup
import ./labels
import ./leg { Leg }
import ./pair_badges
import ./plan { Plan }
import ./profile
import ./report
import ./svg { Area, Block, Spot }
import ./trade_chart

const style: Html = embed "style.html"
const relay_style: Html = embed "relay_style.html"
const roof_style: Html = embed "roof_style.html"

data Look { styles: List<Html>, shrinks_advice: Bool }

// How a page is styled. Some of what relays and roofs need would make other pages harder to read,
// so each page gets only its own share. The style sheets are explained here, since they're copied
// into the chart whole, and a comment in one would be too.
fn look_of(plan: Plan) -> Look {
  var look = Look { styles: [style], shrinks_advice: false }

  // With relays, the lettering on the masts' badges shrinks, so that "R1" fits in its circle. The
  // sheet also styles what only such a page has: each hop's heading, the swatch in each hop's
  // numbered key, and the mark for a pair that obstructs a neighbouring hop.
  if plan.has_relays() { look.styles.push(relay_style) }

  // With roofs, there are buildings to colour. The advice names the roofs too, which can make it
  // too long for the banner, so it shrinks to fit.
  if plan.hop.survey.has_roofs() {
    look.styles.push(roof_style)
    look.shrinks_advice = true
  }

  look
}

// style.html fills the long gaps with this.
const hatching: Html = """
  <pattern id='hatching' width='8' height='8' patternUnits='userSpaceOnUse' patternTransform='rotate(45)'>
  <rect width='8' height='8' fill='#fff' opacity='0.5'/><rect width='1.5' height='8' fill='#d99a36' opacity='0.45'/>
  </pattern>

  """

const page_width = 1200
const left = 90.0
const width = 1070.0

const advice_font_size = 16.0  // as in style.html

fn advice(plan: Plan, look: Look, banner: Area) -> Html {
  words = report.advice(plan)
  start = Spot { x: banner.left + 176.0, y: banner.top + 27.0 }
  if not look.shrinks_advice { return svg.text("advice", start.x, start.y, words) }
  svg.fitted_text("advice", start, words, advice_font_size, banner.right() - start.x)
}

fn heading(plan: Plan, legs: [Leg], look: Look) -> Block {
  status = report.status(plan)
  colour = status.lower_ascii()

  // With relays, each hop's caution goes under its own heading.
  caution = if plan.has_relays() { none } else { report.caution(plan, legs[0]) }
  warning = report.gap_warning(plan) else caution
  banner = Area { left, top: 86.0, width, height: if warning is none { 42.0 } else { 64.0 } }
  var parts: List<Html> = [
    svg.fitted_text("title", Spot { x: left, y: 46.0 }, report.title(plan), 24.0, width),
    svg.text("subtitle", left, 71.0, report.subtitle(plan)),
    svg.rectangle("{colour} tint", banner),
    svg.rectangle(colour, Area { ..banner, width: 160.0 }),
    svg.text("status middle", left + 80.0, banner.top + banner.height / 2.0 + 6.0, status),
    advice(plan, look, banner),
  ]
  if warning is some(words) {
    parts.push(svg.text("", left + 176.0, banner.top + 49.0, words))
  }

  var y = banner.bottom()
  for line in report.mast_lines(plan) {
    y += 24.0
    parts.push(svg.text("advice", left + 176.0, y, line))
  }

  Block { markup: svg.group("heading", parts), bottom: y }
}

// The limiting ridges, and then what the plan was made from, so that a printed chart stands alone.
fn findings(plan: Plan, leg: Leg, start: Spot) -> Block {
  var parts: List<Html> = [svg.text("strong", start.x, start.y, report.ridges_heading(plan, leg))]
  var y = start.y
  for index, ridge in leg.limiting {
    y += 26.0
    parts.push(labels.ridge_badge(ridge, index, Spot { x: start.x + 10.0, y: y - 5.0 }))
    parts.push(svg.text("", start.x + 28.0, y, report.ridge_line(leg, ridge)))
  }

  y += 40.0
  parts.push(svg.text("strong", start.x, y, "Planned with:"))
  for line in report.assumptions(plan, leg) {
    y += 22.0
    parts.push(svg.text("", start.x, y, line))
  }

  Block { markup: svg.group(leg.id("findings").text(), parts), bottom: y }
}

// Sets a hop apart from the one above it.
fn hop_heading(plan: Plan, leg: Leg, top: F64) -> Block {
  rule = top + 24.0
  var y = rule + 32.0
  var parts: List<Html> = [
    svg.line("border", [Spot { x: left, y: rule }, Spot { x: left + width, y: rule }]),
    svg.text("hop", left, y, report.hop_heading(leg)),
  ]
  if report.caution(plan, leg) is some(words) {
    y += 24.0
    parts.push(svg.text("", left, y, words))
  }

  Block { markup: svg.group(leg.id("heading").text(), parts), bottom: y }
}

// One hop's close-up, its chart of pairs and its ridges.
fn details(plan: Plan, legs: [Leg], index: Size, top: F64) -> Block {
  colours = profile.legend(plan, legs[index], Spot { x: left + 280.0, y: top + 28.0 })
  close_up = profile.draw_close_up(plan, legs, index, Area {
    left,
    top: colours.bottom + 14.0,
    width,
    height: 210.0,
  })

  square = Area { left, top: close_up.bottom + 42.0, width: 400.0, height: 400.0 }
  pairs = trade_chart.draw(plan, legs, index, square)
  x = square.right() + pair_badges.gutter
  key = trade_chart.legend(plan, legs[index], Spot { x, y: square.top + 14.0 })
  notes = findings(plan, legs[index], Spot { x, y: key.bottom + 40.0 })
  Block {
    markup: Html.join([
      svg.text("section", left, top + 28.0, "Close-up along the beam"),
      colours.markup,
      close_up.markup,
      svg.text("section", left, close_up.bottom + 28.0, "Which pairs of masts work"),
      pairs.markup,
      key.markup,
      notes.markup,
    ]),
    bottom: max(pairs.bottom, notes.bottom),
  }
}

pub fn draw(plan: Plan, legs: [Leg]) -> Text {
  look = look_of(plan)
  top = heading(plan, legs, look)
  whole =
    profile.draw_whole(plan, legs, Area { left, top: top.bottom + 24.0, width, height: 300.0 })
  var parts: List<Html> = [top.markup, whole.markup], bottom = whole.bottom
  for index, leg in legs {
    if plan.has_relays() {
      title = hop_heading(plan, leg, bottom)
      parts.push(title.markup)
      bottom = title.bottom
    }

    block = details(plan, legs, index, bottom)
    parts.push(block.markup)
    bottom = block.bottom
  }

  height = bottom + 24.0
  paper = svg.rectangle("paper", Area { left: 0.0, top: 0.0, width: F64(page_width), height })
  page: Html = """
    <svg xmlns='http://www.w3.org/2000/svg' width='{page_width}' height='{height}' viewBox='0 0 {page_width} {height}'>
    <title>{report.title(plan)}: {report.status(plan)}</title>
    {look.styles}{hatching}{paper}{parts}</svg>

    """
  page.xml()
}
