// The command: reads a survey, plans the route, writes its chart and reports on it.
import cli
import csv
import io
import system
import ./chart
import ./hop { Hop }
import ./leg { are_legs_of, legs_of }
import ./masts { Poles, Sections, Stock }
import ./plan { Plan }
import ./radio { Link, Percent }
import ./report
import ./route { Relays }
import ./survey { Metres, Survey }
import ./trade { is_resting }

// The options as they're typed, with up to three decimals. The rest of the program counts in whole
// thousandths of these, such as millimetres and kilohertz, which `make_plan` gets from `.units`.
type Megahertz = Decimal(3) where 30 <= it <= 300_000
type EarthRadii = Decimal(3) where 0.1 <= it <= 100
type MarginMetres = Metres where 0 <= it <= 1000
type SectionMetres = Metres where 0 < it <= 100
type GapMetres = Metres where 0 < it <= 500_000

// Checks a radio hop over surveyed ground, suggests masts for it and draws it as an SVG chart.
// Exits with 0 if the path is clear, 1 if it's blocked or unconfirmed, 2 for a mistake in the
// survey or the options, and 3 if the chart couldn't be written.
data Options {
  survey: cli.FileOrDash,  // a CSV file of distance_m, ground_m, trees_m, name, relay and roof_m
  out: cli.File?,  // where to save the SVG chart, which is otherwise printed
  mhz: Megahertz,  // the radio's frequency, such as 5800
  section: SectionMetres = 3,  // the height that one pole section adds
  max_sections: Sections = 6,  // the most sections in one mast
  stock: Stock?,  // the sections that there are for all the masts together
  relays: Relays = 0,  // the most relays between A and B
  fresnel: Percent = 60,  // how much of the Fresnel zone's radius has to be clear
  margin: MarginMetres = 1,  // the clearance that's needed beyond that
  k_factor: EarthRadii = 1.333,  // the earth's apparent radius, as a multiple of its real one
  max_gap: GapMetres = 200,  // the longest unsurveyed stretch that a clear path may have
}

Options is cli.Cli {
  survey as "SURVEY",
  out as "-o --out FILE",
  mhz as "--mhz MHZ",
  section as "--section METRES",
  fresnel as "--fresnel PERCENT",
  margin as "--margin METRES",
  k_factor as "--k-factor K",
  max_gap as "--max-gap METRES"
}

// A failure can't exit with the code of a verdict.
type Failure { exit_code: u8, message: Text } where exit_code >= 2

fn refusal(message: Str) -> Failure { Failure { exit_code: 2, message } }

// The survey's bytes, and the file that they came from, which `< file` gives standard input too.
fn read_input(path: Path?) -> (List<u8>, io.Stat?) {
  if path is some(name) { return (io.reader(name).read_all(), io.stat(name)) }
  if io.open_stdin() is some(file) { return (file.read_all(), file.stat()) }
  (io.read_stdin(), none)
}

fn read_survey(contents: [u8]) -> Survey {
  survey.parse(survey.decode(contents)) catch e {
    fail refusal(match e {
      survey.Mistake(mistake) => "line {mistake.line}: {mistake.problem.message}"
      csv.ParseError(error) => "line {error.line}: {error.kind.message()}"
    })
  }
}

spec fn follows_options(planned: Plan, options: Options) -> Bool {
  planned.hop.link.frequency == options.mhz.units
    and planned.hop.link.k_factor == options.k_factor.units
    and planned.hop.link.fresnel_percent == options.fresnel
    and planned.hop.link.margin == options.margin.units
    and planned.poles.section == options.section.units
    and planned.poles.max_sections == options.max_sections
    and planned.poles.stock == options.stock
    and planned.max_gap == options.max_gap.units
    and planned.max_relays == options.relays
}

fn make_plan(take path: Survey, options: Options) -> Plan {
  claim result.hop.survey == old path and follows_options(result, options)

  link = Link {
    frequency: options.mhz.units,
    k_factor: options.k_factor.units,
    fresnel_percent: options.fresnel,
    margin: options.margin.units,
  }

  poles = Poles {
    section: options.section.units,
    max_sections: options.max_sections,
    stock: options.stock,
  }

  Plan(Hop(path, link), poles, options.max_gap.units, options.relays)
}

fn unwritten(error: io.Error) -> Failure {
  Failure { exit_code: 3, message: "the chart wasn't written: {error}" }
}

fn is_the_survey(target: Path, input: io.Stat?) -> Bool {
  input is some(source) and io.stat(target) is some(file) and file.is_same_file(source)
}

const chart_start = "<svg"

// Only a regular file is read, since reading a pipe or a device could wait forever.
fn may_replace(target: Path) -> Bool {
  if io.stat(target)?.kind != :file { return true }
  file = io.open(target)
  file.size() == 0 or file.read_exact(0, chart_start.size) == chart_start.bytes
}

// Refuses an `out` that the chart mustn't be saved to. `input` is the survey's file, if it has one.
fn check_out(out: Path?, input: io.Stat?) {
  target = out else return
  if (is_the_survey(target, input) catch e { fail unwritten(e) }) {
    fail refusal("--out would overwrite the survey")
  }

  if not (may_replace(target) catch e { fail unwritten(e) }) {
    fail refusal("--out would replace a file that isn't a chart")
  }
}

const most_points_with_relays = 1000

fn run(options: Options) -> u8 {
  (contents, input) = read_input(options.survey.path()) catch e { fail refusal("{e}") }
  out = options.out?.path()
  path = read_survey(contents)
  if options.relays > 0 and path.points.size > most_points_with_relays {
    fail refusal("--relays takes at most {most_points_with_relays} points")
  }

  planned = make_plan(path, options)

  // A long survey takes seconds to draw. So `out` is checked first, to refuse it without that wait,
  // and again afterward, in case its file has changed.
  check_out(out, input)
  legs = legs_of(planned)
  picture = chart.draw(planned, legs)
  check_out(out, input)

  io.save_or_print(out, add => add(picture)) catch e { fail unwritten(e) }
  io.print_error(report.summary(planned, legs))
  if planned.verdict is :clear(_) { 0 } else { 1 }
}

// The plan is for the survey and the command line that this run read.
spec fn is_asked_for(planned: Plan) -> Bool {
  (any read_survey(_) returned path { planned.hop.survey == path })
    and any cli.read<Options>(_, _, _, _, _) returned options { follows_options(planned, options) }
}

claim before chart.draw(planned, legs) { is_asked_for(planned) and are_legs_of(planned, legs) }
claim before report.summary(planned, legs) { is_asked_for(planned) and are_legs_of(planned, legs) }

// The boundary on each chart of pairs is for its own hop.
claim before chart.draw(_, legs) {
  every leg in legs {
    every rest in leg.trade.boundary { is_resting(leg.hop, rest) }
  }
}

// No pair that can be built is off the chart of pairs.
claim before chart.draw(planned, legs) {
  every leg in legs {
    leg.trade.reach >= planned.poles.max_sections * planned.poles.section
  }
}

// This run has seen that there's no file at `target`, or one that's empty or begins as a chart
// does.
spec fn has_nothing_to_lose(target: Path) -> Bool {
  (any io.stat(path) returned found { path == target and found?.kind != :file })
    or every contents: List<u8> {
      if io.holds(target.display(), contents) { contents.size == 0 or contents.starts_with("<svg") }
    }
}

// The only file that's ever changed is one that was first found to hold nothing else.
claim never uses files except [files.read, io.save_or_print]

claim before io.save_or_print(out, _) {
  io.save_or_print never called and if out is some(target) { has_nothing_to_lose(target) }
}

fn main() -> u8 {
  // A script that trusts the exit code never sends anyone up with masts that aren't known to work.
  claim if result == 0 {
    any make_plan(_, _) returned planned { is_asked_for(planned) and planned.verdict is :clear(_) }
  }

  // Nor does it take an old chart for this one, after a save that failed.
  claim if result <= 1 { io.save_or_print returned _ }

  options = cli.read<Options>("radiopath") catch e { return cli.report(e) }
  run(options) catch failure {
    io.report(failure.exit_code, "radiopath: {system.unquoted_line(failure.message)}")
  }
}
