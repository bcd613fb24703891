// A plan in words, for the terminal and for the chart.
import printf
import unicode
import ./geometry
import ./leg { Leg }
import ./masts { Masts, Poles }
import ./plan { Plan }
import ./radio { Link }
import ./ridges { Ridge }
import ./survey { Metres, Point, Survey, is_dense }
import ./trade

// Writes thousandths as a number with only the decimals that it needs.
pub fn decimal(thousandths: Int) -> Text {
  Metres.units(thousandths).text().without_trailing_zeros()
}

pub fn metres(length: Int) -> Text { "{decimal(length)} m" }

// A distance along the path, to the nearest metre.
pub fn kilometres(distance: Int) -> Text { "{decimal((distance + 500) / 1000)} km" }

// A name is made one short, plain line, so that it can't hide or garble what follows it.
fn short_name(point: Point) -> Text {
  unicode.truncate(printf.replace_control_chars(point.name.words().list().join(" ")), 32)
}

fn site_name(letter: Str, site: Point) -> Text {
  if site.name.is_empty() { "site {letter}" } else { "{short_name(site)} ({letter})" }
}

pub fn status(plan: Plan) -> Str {
  claim if result == "CLEAR" {
    is_dense(plan.hop.survey, plan.max_gap) and plan.verdict is :clear(_)
  }

  claim (result == "CLEAR") == (plan.verdict is :clear(_))
  claim (result == "UNCONFIRMED") == (plan.verdict is :unconfirmed(_))
  claim (result == "BLOCKED") == (plan.verdict is :blocked)

  match plan.verdict {
    :clear(_) => "CLEAR"
    :unconfirmed(_) => "UNCONFIRMED"
    :blocked => "BLOCKED"
  }
}

fn mast(poles: Poles, sections: Int) -> Text {
  "{metres(sections * poles.section)} ({sections.with_noun("section", "sections")})"
}

fn both_masts(poles: Poles, pair: Masts) -> Text {
  "{mast(poles, pair.a)} at A and {mast(poles, pair.b)} at B"
}

// What the status means for whoever carries the poles.
pub fn advice(plan: Plan) -> Text {
  poles = plan.poles
  match plan.verdict {
    :clear(pair) => "Build {both_masts(poles, pair)}."
    :unconfirmed(pair) =>
      "Survey the gaps first. The known points alone need {both_masts(poles, pair)}."
    :blocked => why_blocked(plan)
  }
}

fn why_blocked(plan: Plan) -> Text {
  poles = plan.poles
  if poles.stock is some(stock)
      and masts.suggest(plan.hop, Poles { ..poles, stock: none }) is some(pair) {
    return "The hop needs at least {pair.total()} sections, and there are only {stock}."
  }

  "No masts of up to {mast(poles, poles.max_sections)} will do."
    + " Equal masts would have to be {metres(trade.equal_height(plan.hop).round_up(100))} tall."
}

fn gap_warning(plan: Plan) -> Text? {
  longest = try plan.longest_gap()
  count = plan.gaps.size.with_noun("unsurveyed gap", "unsurveyed gaps")
  which = if plan.gaps.size == 1 { "It" } else { "The longest" }
  "{count} of over {metres(plan.max_gap)}. {which} runs from {kilometres(longest.from)}"
    + " to {kilometres(longest.to)}."
}

// What the survey leaves in doubt.
pub fn warning(plan: Plan) -> Text? {
  :clear(pair) = plan.verdict else return gap_warning(plan)
  worst = try geometry.worst_intrusion(plan.hop, plan.poles.beam(pair))
  "Take care: between surveyed points, near {kilometres(worst.distance)}, the beam may be"
    + " {room(-worst.depth)}. Survey a point there."
}

pub fn title(plan: Plan) -> Text {
  path = plan.hop.survey
  "From {site_name("A", path.site_a())} to {site_name("B", path.site_b())}"
}

pub fn subtitle(plan: Plan) -> Text {
  "{kilometres(plan.hop.survey.length())} at {decimal(plan.hop.link.frequency)} MHz"
}

pub fn clearance_rule(link: Link) -> Text {
  "{link.fresnel_percent}% of the zone's radius, plus {metres(link.margin)}"
}

pub fn assumptions(plan: Plan) -> List<Text> {
  poles = plan.poles
  stock = if poles.stock is some(count) { " and {count} in all" } else { "" }
  [
    "Pole sections of {metres(poles.section)}, up to {poles.max_sections} in a mast{stock}",
    "Clearance of {clearance_rule(plan.hop.link)}",
    "Earth's curve for k = {decimal(plan.hop.link.k_factor)}",
    "{plan.hop.survey.points.size} surveyed points, which should be at most {metres(plan.max_gap)} apart",
  ]
}

// A ridge takes its crest's name, or else that of the closest named point nearby.
pub fn ridge_name(path: Survey, ridge: Ridge) -> Text {
  crest = path.points[ridge.crest]
  if path.is_site(ridge.crest) {
    what = if crest.trees > 0 { "Trees" } else { "Ground" }
    letter = if ridge.crest == 0 { "A" } else { "B" }
    return "{what} by mast {letter}"
  }

  if not crest.name.is_empty() { return short_name(crest) }

  var named = List<Point>()
  for index in 1..path.points.size - 1 {
    point = path.points[index]
    if not point.name.is_empty() and path.are_nearby(ridge.crest, index) { named.push(point) }
  }

  closest = named.min_by(point => (point.distance - crest.distance).abs()) else return "Ridge"
  "Near {short_name(closest)}"
}

// This is rounded to 10 cm on the safe side, so a shortfall never shows as nothing.
pub fn room(spare: Int) -> Text {
  tenths = spare.floor_div(100)
  if spare >= 0 { "{metres(tenths * 100)} to spare" } else { "{metres(-tenths * 100)} short" }
}

pub fn ridge_line(path: Survey, ridge: Ridge) -> Text {
  "{ridge_name(path, ridge)} at {kilometres(path.points[ridge.crest].distance)}: {room(ridge.spare)}"
}

pub fn ridges_heading(plan: Plan, leg: Leg) -> Text {
  if leg.limiting.is_empty() { return "No surveyed ridge limits the masts." }
  beam = plan.poles.beam(leg.masts)
  "Limiting ridges, with masts of {metres(beam.a)} and {metres(beam.b)}:"
}

pub fn summary(plan: Plan, leg: Leg) -> Text {
  var lines: List<Text> = ["{title(plan)}, {subtitle(plan)}", "{status(plan)}: {advice(plan)}"]
  if warning(plan) is some(words) { lines.push(words) }
  lines.push(ridges_heading(plan, leg))
  for index, ridge in leg.limiting {
    lines.push("  {index + 1}. {ridge_line(leg.hop.survey, ridge)}")
  }

  lines.join("\n")
}
