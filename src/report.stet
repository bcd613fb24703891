// A plan in words, for the terminal and for the chart.
import printf
import unicode
import ./geometry
import ./leg { Leg, Names }
import ./masts { Poles }
import ./plan { Plan }
import ./radio { Link }
import ./ridges { Ridge }
import ./route { Route }
import ./survey { Metres, Point, Survey, is_dense }
import ./trade

// Writes thousandths as a number with only the decimals that it needs.
pub fn decimal(thousandths: Int) -> Text {
  Metres.units(thousandths).text().without_trailing_zeros()
}

pub fn metres(length: Int) -> Text { "{decimal(length)} m" }

// A distance along the path, to the nearest metre.
pub fn kilometres(distance: Int) -> Text { "{decimal((distance + 500) / 1000)} km" }

// A name is made one short, plain line, so that it can't hide or garble what follows it.
fn short_name(point: Point) -> Text {
  unicode.truncate(printf.replace_control_chars(point.name.words().list().join(" ")), 32)
}

fn site_name(letter: Str, site: Point) -> Text {
  if site.name.is_empty() { "site {letter}" } else { "{short_name(site)} ({letter})" }
}

pub fn status(plan: Plan) -> Str {
  claim if result == "CLEAR" {
    is_dense(plan.hop.survey, plan.max_gap) and plan.verdict is :clear(_)
  }

  claim (result == "CLEAR") == (plan.verdict is :clear(_))
  claim (result == "UNCONFIRMED") == (plan.verdict is :unconfirmed(_))
  claim (result == "BLOCKED") == (plan.verdict is :blocked(_))

  match plan.verdict {
    :clear(_) => "CLEAR"
    :unconfirmed(_) => "UNCONFIRMED"
    :blocked(_) => "BLOCKED"
  }
}

fn mast(poles: Poles, sections: Int) -> Text {
  "{metres(sections * poles.section)} ({sections.with_noun("section", "sections")})"
}

// One of a route's masts, and the roof that it stands on, if any.
fn placed_mast(plan: Plan, chosen: Route, index: Size) -> Text {
  height = mast(plan.poles, chosen.sections[index])
  roof = plan.hop.survey.points[chosen.points[index]].roof
  if roof > 0 { "{height} on the {metres(roof)} roof" } else { height }
}

fn to_build(plan: Plan, chosen: Route) -> Text {
  if not plan.has_relays() {
    return "{placed_mast(plan, chosen, 0)} at A and {placed_mast(plan, chosen, 1)} at B"
  }

  "{chosen.points.size} masts, with {chosen.total()} sections in all"
}

// A line for each mast if there are relays. Otherwise the advice says it all.
pub fn mast_lines(plan: Plan) -> List<Text> {
  if not plan.has_relays() { return [] }
  chosen = plan.shown_route()
  List.filled_by(chosen.points.size, index => {
    var place = chosen.name(index)
    if 0 < index < chosen.hops() {
      point = plan.hop.survey.points[chosen.points[index]]
      place.add(" at {kilometres(point.distance)}")
      if not point.name.is_empty() { place.add(" ({short_name(point)})") }
    }

    "{place}: {placed_mast(plan, chosen, index)}"
  })
}

// What the status means for whoever carries the poles.
pub fn advice(plan: Plan) -> Text {
  match plan.verdict {
    :clear(chosen) => "Build {to_build(plan, chosen)}."
    :unconfirmed(chosen) =>
      "Survey the gaps first. The known points alone need {to_build(plan, chosen)}."
    :blocked(needed) => why_blocked(plan, needed)
  }
}

fn why_blocked(plan: Plan, needed: Int?) -> Text {
  poles = plan.poles
  if poles.stock is some(stock) and needed is some(total) {
    what = if plan.max_relays == 0 { "The hop" } else { "A route" }
    return "{what} needs at least {total} sections, and there are only {stock}."
  }

  if plan.max_relays > 0 {
    return "No route with up to {plan.max_relays.with_noun("relay", "relays")} will do."
  }

  "No masts of up to {mast(poles, poles.max_sections)} will do."
    + " Equal masts would have to be {metres(trade.equal_height(plan.hop).round_up(100))} tall."
}

pub fn gap_warning(plan: Plan) -> Text? {
  longest = try plan.longest_gap()
  count = plan.gaps.size.with_noun("unsurveyed gap", "unsurveyed gaps")
  which = if plan.gaps.size == 1 { "It" } else { "The longest" }
  "{count} of over {metres(plan.max_gap)}. {which} runs from {kilometres(longest.from)}"
    + " to {kilometres(longest.to)}."
}

// What the survey leaves in doubt, on a hop of a route that's clear.
pub fn caution(plan: Plan, leg: Leg) -> Text? {
  if plan.verdict is not :clear(_) { return none }
  worst = try geometry.worst_intrusion(leg.hop, plan.poles.beam(leg.masts))
  "Take care: between surveyed points, near {kilometres(leg.start + worst.distance)}, the beam may be"
    + " {room(-worst.depth)}. Survey a point there."
}

pub fn title(plan: Plan) -> Text {
  path = plan.hop.survey
  "From {site_name("A", path.site_a())} to {site_name("B", path.site_b())}"
}

pub fn subtitle(plan: Plan) -> Text {
  "{kilometres(plan.hop.survey.length())} at {decimal(plan.hop.link.frequency)} MHz"
}

pub fn clearance_rule(link: Link) -> Text {
  "{link.fresnel_percent}% of the zone's radius, plus {metres(link.margin)}"
}

pub fn assumptions(plan: Plan, leg: Leg) -> List<Text> {
  poles = plan.poles
  stock = if poles.stock is some(count) { " and {count} in all" } else { "" }
  [
    "Pole sections of {metres(poles.section)}, up to {poles.max_sections} in a mast{stock}",
    "Clearance of {clearance_rule(plan.hop.link)}",
    "Earth's curve for k = {decimal(plan.hop.link.k_factor)}",
    "{leg.hop.survey.points.size} surveyed points, which should be at most {metres(plan.max_gap)} apart",
  ]
}

fn highest_thing(point: Point) -> Str {
  if point.trees > point.roof { "Trees" } else if point.roof > 0 { "Roof" } else { "Ground" }
}

// A ridge takes its crest's name, or else that of the closest named point nearby.
pub fn ridge_name(path: Survey, names: Names, ridge: Ridge) -> Text {
  crest = path.points[ridge.crest]
  if path.is_site(ridge.crest) {
    name = if ridge.crest == 0 { names.a } else { names.b }
    return "{highest_thing(crest)} by mast {name}"
  }

  if not crest.name.is_empty() { return short_name(crest) }

  var named = List<Point>()
  for index in 1..path.points.size - 1 {
    point = path.points[index]
    if not point.name.is_empty() and path.are_nearby(ridge.crest, index) { named.push(point) }
  }

  closest = named.min_by(point => (point.distance - crest.distance).abs()) else return "Ridge"
  "Near {short_name(closest)}"
}

// This is rounded to 10 cm on the safe side, so a shortfall never shows as nothing.
pub fn room(spare: Int) -> Text {
  tenths = spare.floor_div(100)
  if spare >= 0 { "{metres(tenths * 100)} to spare" } else { "{metres(-tenths * 100)} short" }
}

pub fn ridge_line(leg: Leg, ridge: Ridge) -> Text {
  path = leg.hop.survey
  position = kilometres(leg.start + path.points[ridge.crest].distance)
  "{ridge_name(path, leg.names, ridge)} at {position}: {room(ridge.spare)}"
}

pub fn ridges_heading(plan: Plan, leg: Leg) -> Text {
  if leg.limiting.is_empty() { return "No surveyed ridge limits the masts." }
  beam = plan.poles.beam(leg.masts)
  "Limiting ridges, with masts of {metres(beam.a)} and {metres(beam.b)}:"
}

pub fn hop_heading(leg: Leg) -> Text {
  "Hop {leg.names.a} to {leg.names.b}, {kilometres(leg.hop.survey.length())}"
}

pub fn summary(plan: Plan, legs: [Leg]) -> Text {
  var lines: List<Text> = ["{title(plan)}, {subtitle(plan)}", "{status(plan)}: {advice(plan)}"]
  for line in mast_lines(plan) { lines.push("  {line}") }
  if gap_warning(plan) is some(words) { lines.push(words) }
  for leg in legs {
    if plan.has_relays() { lines.push(hop_heading(leg)) }
    if caution(plan, leg) is some(words) { lines.push(words) }
    lines.push(ridges_heading(plan, leg))
    for index, ridge in leg.limiting { lines.push("  {index + 1}. {ridge_line(leg, ridge)}") }
  }

  lines.join("\n")
}
