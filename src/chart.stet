// The whole page: the verdict at the top, and the views under it.
import markup
import unicode
import ./plan { Plan }
import ./profile
import ./report
import ./svg { Area, Block }

const style: Html = embed "style.html"

const page_width = 1200
const left = 90.0
const width = 1070.0

fn heading(plan: Plan) -> Block {
  status = report.status(plan)
  colour = status.lower_ascii()
  warning = report.gap_warning(plan)
  banner = Area { left, top: 86.0, width, height: if warning is none { 42.0 } else { 64.0 } }
  var parts: List<Html> = [
    svg.text("title", left, 46.0, unicode.truncate(report.title(plan), 80)),
    svg.text("subtitle", left, 71.0, report.subtitle(plan)),
    svg.rectangle("{colour} tint", banner),
    svg.rectangle(colour, Area { ..banner, width: 160.0 }),
    svg.text("status middle", left + 80.0, banner.top + banner.height / 2.0 + 6.0, status),
    svg.text("advice", left + 176.0, banner.top + 27.0, report.advice(plan)),
  ]
  if warning is some(words) {
    parts.push(svg.text("", left + 176.0, banner.top + 49.0, words))
  }

  Block { markup: svg.group("heading", parts), bottom: banner.bottom() }
}

pub fn draw(plan: Plan) -> Text {
  top = heading(plan)
  area = Area { left, top: top.bottom + 24.0, width, height: 300.0 }
  side = profile.draw(plan.hop, plan.poles.beam(plan.shown_masts()), area)
  height = area.bottom() + 60.0
  paper = svg.rectangle("paper", Area { left: 0.0, top: 0.0, width: F64(page_width), height })
  page: Html = """
    <svg xmlns='http://www.w3.org/2000/svg' width='{page_width}' height='{height}' viewBox='0 0 {page_width} {height}'>
    <title>{report.title(plan)}: {report.status(plan)}</title>
    {style}{paper}{top.markup}{side}</svg>

    """
  page.xml()
}
