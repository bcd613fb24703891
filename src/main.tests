// These tests run the real main on a simulated machine.
import file_details
import server/scenarios { CommandResult, main_host, read_file, run_command, write_file }

const header = "distance_m,ground_m,trees_m,name"
const roof_header = "distance_m,ground_m,trees_m,roof_m"

const hill = """
  distance_m,ground_m,trees_m,name
  0,1000,0,Tallo
  200,990,0,
  400,1000,5,Deurali
  600,980,0,
  800,1000,0,Mathlo
  """

const dome =
  "distance_m,ground_m,trees_m\n0,2000,0\n200,2080,0\n400,2088,0\n600,2080,0\n800,2000,0\n"

fn with_tool(scene: fn()) {
  scenarios.run(main, autostart: false, files: [("hill.csv", hill)], scene)
}

fn refused(message: Str) -> CommandResult {
  CommandResult { exit_code: 2, stderr: "radiopath: {message}\n" }
}

// A survey whose rows are given with spaces between them.
fn survey_of(rows: Str) -> Text { "{header}\n{rows.replace(" ", "\n")}\n" }

// The summary's lines for a survey. The chart goes to plan.svg, and the exit code has to be this
// one.
fn summary(input: Str, options: Str, exit_code: Int, mhz: Int = 5800) -> List<Text> {
  ran = run_command("- --mhz {mhz} {options} -o plan.svg", input)
  expect ran.exit_code == exit_code and ran.stdout == ""
  ran.stderr.lines().map(line => Text(line))
}

// Reading the survey.

test "a survey comes from a file or from standard input" with scenarios {
  with_tool(() => {
    expect run_command("hill.csv --mhz 5800 -o hill.svg") == CommandResult {
      stderr: "From Tallo (A) to Mathlo (B), 0.8 km at 5800 MHz\n"
        + "CLEAR: Build 9 m (3 sections) at A and 9 m (3 sections) at B.\n"
        + "Limiting ridges, with masts of 9 m and 9 m:\n"
        + "  1. Deurali at 0.4 km: 1 m to spare\n",
    }

    expect run_command("- --mhz 5800", input: hill) == run_command("hill.csv --mhz 5800")
  })
}

test "a survey that can't be used is refused" with scenarios {
  with_tool(() => {
    expect run_command("x --mhz 5800") == refused("\"x\": no such file or folder")
    expect run_command("- --mhz 5800", input: hill.replace("600", "300"))
      == refused("line 5: distance_m must be greater than in the row above")
    expect run_command("- --mhz 5800", input: hill.replace("Deurali", "\"Deurali"))
      == refused("line 4: a quote isn't closed")
    write_file("latin.csv", concat(["distance_m,ground_m,trees_m,name\n0,0,0,\n9,0,0,Caf", [0xe9]]))
    expect run_command("latin.csv --mhz 5800")
      == refused("line 3: this isn't UTF-8 text, so save the survey as CSV UTF-8")
  })
}

test "a name with a line break is refused where its row starts, with no chart" with scenarios {
  with_tool(() => {
    problem = "a name must be on one line, so look for a stray quote or a line break"
    write_file("hop.csv", "{header}\n0,0,0,School\n50,0,0,\"\n100,90,\"\n150,0,0,Post\n")
    expect run_command("hop.csv --mhz 5800 -o hop.svg") == refused("line 3: {problem}")
    input = "{header}\n0,0,0,School\n\n50,0,0,Field\n150,0,0,\"Health post\n\"\n"
    expect run_command("- --mhz 5800 -o hop.svg", input) == refused("line 5: {problem}")
    expect read_file("hop.svg") is none
  })
}

test "a name on one line is read whole, commas and all" with scenarios {
  with_tool(() => {
    input = "{header}\r\n0,0,0,\"School, wards 1, 2, 3\"\r\n150,0,0,Post\r\n"
    ran = run_command("- --mhz 5800 -o hop.svg", input)
    expect ran.exit_code == 0 and ran.stdout == ""
    expect ran.stderr.lines()[0]
      == "From School, wards 1, 2, 3 (A) to Post (B), 0.15 km at 5800 MHz"
  })
}

test "a mistake in the relay column is refused, even without --relays" with scenarios {
  with_tool(() => {
    input = "distance_m,ground_m,trees_m,relay\n0,2000,0,\n200,1990,0,maybe\n400,2000,0,\n"
    expect run_command("- --mhz 5800 -o route.svg", input)
      == refused("line 3: relay must be yes, no or blank")
  })
}

test "a mistake in the roof column is refused, and the help names that column" with scenarios {
  with_tool(() => {
    input = "{roof_header}\n0,1000,0,100\n200,980,0,-3\n400,1000,0,\n"
    expect run_command("- --mhz 5800 -o plan.svg", input)
      == refused("line 3: roof_m must be blank or a number from 0 to 100")
    columns = "distance_m, ground_m, trees_m and, if you like, name, relay and roof_m"
    expect run_command("- --mhz 5800", input: input.replace("roof_m", "roof"))
      == refused("line 1: the columns must be {columns}")
    expect run_command("--help").stdout.contains("roof_m")
  })
}

// The options.

test "the defaults are those that the README gives" with scenarios {
  with_tool(() => {
    defaults = "--section 3 --max-sections 6 --fresnel 60 --margin 1 --k-factor 1.333 --max-gap 200"
    expect run_command("hill.csv --mhz 5800") == run_command("hill.csv --mhz 5800 {defaults}")
  })
}

// Deurali needs 5 m for its trees, 1 cm for the bulge, 1.93 m for the zone and 1 m of margin.
test "each option changes the plan" with scenarios {
  with_tool(() => {
    expect summary(hill, "--section 1 --max-sections 9", 0)[1]
      == "CLEAR: Build 8 m (8 sections) at A and 8 m (8 sections) at B."
    expect summary(hill, "", 0, mhz: 900)[1]
      == "CLEAR: Build 12 m (4 sections) at A and 12 m (4 sections) at B."
    expect summary(hill, "--fresnel 100", 0)[1]
      == "CLEAR: Build 9 m (3 sections) at A and 12 m (4 sections) at B."
    expect summary(hill, "--margin 0.5 --section 2.5", 0)[1]
      == "CLEAR: Build 7.5 m (3 sections) at A and 7.5 m (3 sections) at B."
    expect summary(hill, "--section 8 --k-factor 0.1", 0)[1]
      == "CLEAR: Build 8 m (1 section) at A and 16 m (2 sections) at B."
    expect summary(hill, "--stock 5", 1)[1]
      == "BLOCKED: The hop needs at least 6 sections, and there are only 5."
    expect summary(hill, "--max-sections 2", 1)[1]
      == "BLOCKED: No masts of up to 6 m (2 sections) will do. Equal masts would have to be 8 m tall."
  })
}

test "options with decimals are read in metres, and k as a multiple" with scenarios {
  with_tool(() => {
    input = "{header}\n0,1200,0,\n300,1203,5,Pass\n600,1180,0,\n900,1201,4,Pines\n1200,1200,0,\n"
    options = "--section 2.5 --max-sections 8 --fresnel 80 --margin 0.5 --k-factor 0.67"
    expect summary(input, "{options} --max-gap 300", 0, mhz: 2400)[1..] == [
      "CLEAR: Build 15 m (6 sections) at A and 10 m (4 sections) at B.",
      "Limiting ridges, with masts of 15 m and 10 m:",
      "  1. Pass at 0.3 km: 0.9 m to spare",
      "  2. Pines at 0.9 km: 1.4 m to spare",
    ]
  })
}

test "an option that's out of range is refused" with scenarios {
  with_tool(() => {
    expect run_command("hill.csv").exit_code == 2
    expect run_command("hill.csv --mhz 5.8").exit_code == 2  // gigahertz, by mistake
    option = each(
      "--section 0",
      "--max-sections 0",
      "--stock 1",
      "--margin -1",
      "--fresnel 101",
      "--k-factor 0",
      "--max-gap 0",
      "--relays 4",
      "--relays -1",
    )
    ran = run_command("hill.csv --mhz 5800 {option}")
    expect ran.exit_code == 2 and ran.stderr.contains(option.cut(' ').0)
  })
}

// The summary.

// Nothing here is the same from both ends, so that A and B can't change places unseen.
const lopsided = """
  distance_m,ground_m,trees_m,name
  0,1000,0,Tallo
  200,1004,6,Deurali
  500,980,0,
  800,1002,3,Salla
  1000,1002,0,Mathlo
  """

// With the bulge, the zone and the margin, the beam has to be at 1012.81 m over Deurali and at
// 1007.81 m over Salla. It's at 1013.4 m and 1008.6 m.
test "the summary and the chart give each mast and each option its own figure" with scenarios {
  with_tool(() => {
    options = "--mhz 5800 --section 2.5 --max-sections 7 --stock 11 --fresnel 80 --margin 0.5 --k-factor 1.2"
    ran = run_command("- {options} --max-gap 350", input: lopsided)
    expect ran.exit_code == 0
    expect ran.stderr.lines() == [
      "From Tallo (A) to Mathlo (B), 1 km at 5800 MHz",
      "CLEAR: Build 15 m (6 sections) at A and 5 m (2 sections) at B.",
      "Limiting ridges, with masts of 15 m and 5 m:",
      "  1. Deurali at 0.2 km: 0.5 m to spare",
      "  2. Salla at 0.8 km: 0.7 m to spare",
    ]
    for words in [
      "From Tallo (A) to Mathlo (B)",
      "1 km at 5800 MHz",
      "Build 15 m (6 sections) at A and 5 m (2 sections) at B.",
      "Must stay clear: 80% of the zone&#39;s radius, plus 0.5 m",
      "Limiting ridges, with masts of 15 m and 5 m:",
      "Deurali at 0.2 km: 0.5 m to spare",
      "Salla at 0.8 km: 0.7 m to spare",
      "Pole sections of 2.5 m, up to 7 in a mast and 11 in all",
      "Clearance of 80% of the zone&#39;s radius, plus 0.5 m",
      "Earth&#39;s curve for k = 1.2",
      "5 surveyed points, which should be at most 350 m apart",
    ] {
      expect ran.stdout.contains(">{words}</text>")
    }

    unsure = run_command("- {options}", input: lopsided)
    for words in [
      "need 15 m (6 sections) at A and 5 m (2 sections) at B.",
      "2 unsurveyed gaps of over 200 m. The longest runs from 0.2 km to 0.5 km.",
    ] {
      expect unsure.stderr.contains(words) and unsure.stdout.contains(words)
    }
  })
}

test "a long gap is reported, and the path isn't called clear" with scenarios {
  with_tool(() => {
    ran = run_command("- --mhz 5800", input: hill.replace("600,980,0,\n", ""))
    expect ran.exit_code == 1
    expect ran.stderr.lines()[1..3] == [
      "UNCONFIRMED: Survey the gaps first. The known points alone need 9 m (3 sections) at A and 9 m (3 sections) at B.",
      "1 unsurveyed gap of over 200 m. It runs from 0.4 km to 0.8 km.",
    ]
    expect summary(hill, "--max-gap 199.999", 1)[1].starts_with("UNCONFIRMED")
  })
}

test "a blocked hop reports its gaps, and the closest masts that are in stock" with scenarios {
  with_tool(() => {
    input = "{header}\n0,1000,0,\n100,1025,0,Spur\n400,990,0,\n900,1000,0,\n"
    expect summary(input, "--stock 9", 1)[1..] == [
      "BLOCKED: No masts of up to 18 m (6 sections) will do. Equal masts would have to be 27.3 m tall.",
      "2 unsurveyed gaps of over 200 m. The longest runs from 0.4 km to 0.9 km.",
      "Limiting ridges, with masts of 18 m and 9 m:",
      "  1. Spur at 0.1 km: 10.3 m short",
    ]
  })
}

test "level ground that the zone would reach between two points gets a warning" with scenarios {
  with_tool(() => {
    field = "distance_m,ground_m,trees_m\n0,0,0\n200,0,0"
    ran = run_command("- --mhz 433", input: field)
    caution = "Take care: between surveyed points, near 0.1 km, the beam may be 1.6 m short."
    expect ran.exit_code == 0 and ran.stderr.contains(caution) and ran.stdout.contains(caution)
    expect not run_command("- --mhz 5800", input: field).stderr.contains("Take care")
  })
}

test "a hop can have a warning and no limiting ridge" with scenarios {
  with_tool(() => {
    expect summary("{header}\n0,100,0,\n200,100,0,\n", "", 0, mhz: 900)[2..] == [
      "Take care: between surveyed points, near 0.1 km, the beam may be 0.5 m short. Survey a point there.",
      "No surveyed ridge limits the masts.",
    ]
  })
}

// The first hides all that follows it in a terminal, and the second writes it from right to left.
test "a name can't hide the verdict, or turn a figure round" with scenarios {
  with_tool(() => {
    code = each("\u{1b}[8m", "\u{202e}")
    name = each("Tallo", "Deurali", "Mathlo")
    ran = run_command("- --mhz 5800", input: hill.replace(name, name + code))
    expect ran.exit_code == 0 and ran.stderr.contains(name)
    expect not ran.stderr.contains(code) and not ran.stdout.contains(code)
  })
}

// The list of ridges.

test "a hill is listed where it's tightest, and not by the spur beside that" with scenarios {
  with_tool(() => {
    blocked = "0,1000,0, 200,1032,0,Pass 400,990,0, 600,1020,0,Summit 800,1015,0,Spur 1000,1000,0,"
    expect summary(survey_of(blocked), "", 1)[2..] == [
      "Limiting ridges, with masts of 18 m and 18 m:",
      "  1. Pass at 0.2 km: 16.8 m short",
      "  2. Summit at 0.6 km: 5.2 m short",
    ]
    clear =
      "0,1000,0, 200,1004,0,West 400,1004,0,East 500,990,0, 600,1005,0, 800,990,0, 1000,1000,0,"
    expect summary(survey_of(clear), "", 0)[2..] == [
      "Limiting ridges, with masts of 9 m and 9 m:",
      "  1. East at 0.4 km: 1.8 m to spare",
      "  2. Ridge at 0.6 km: 0.8 m to spare",
    ]
  })
}

test "a blocked hop lists everything that's in the way" with scenarios {
  with_tool(() => {
    (rows, first, second) = each(
      (
        "0,1000,0, 200,990,0, 400,1005,20,Pines 450,990,0, 500,1018,0,Rock 600,990,0, 800,1000,0,",
        "Pines at 0.4 km: 10 m short",
        "Rock at 0.5 km: 2.9 m short",
      ),
      (
        "0,1000,0, 200,1060,0,North 400,1030,0,Saddle 600,1050,0,South 800,1000,0,",
        "North at 0.2 km: 44.7 m short",
        "South at 0.6 km: 34.7 m short",
      ),
      (
        "0,1000,0, 200,1040,0,Pass 500,1020,0,Shrine 700,990,0, 900,990,0, 1000,1000,0,",
        "Pass at 0.2 km: 24.8 m short",
        "Shrine at 0.5 km: 5.2 m short",
      ),
    )
    expect summary(survey_of(rows), "", 1).last_items(3)
      == ["Limiting ridges, with masts of 18 m and 18 m:", "  1. {first}", "  2. {second}"]
  })
}

test "trees by a mast are listed, and so is the knoll behind them" with scenarios {
  with_tool(() => {
    expect summary(survey_of("0,1000,2, 20,980,0, 200,1000.5,0,Knoll 400,1000,0,"), "", 0)[2..] == [
      "Limiting ridges, with masts of 3 m and 3 m:",
      "  1. Trees by mast A at 0 km: 0 m to spare",
      "  2. Knoll at 0.2 km: 0.1 m to spare",
    ]
    expect summary(survey_of("0,1000,0, 200,980,0, 400,1000,0,"), "", 0)[2..]
      == ["No surveyed ridge limits the masts."]
  })
}

test "a margin of over a section makes the roof or the ground under a mast a limit" with scenarios {
  with_tool(() => {
    input = "{roof_header},relay,name\n0,1000,0,6,,\n200,960,0,,,\n400,1000,0,,,\n"
    expect summary(input, "--margin 4", 0).last_items(3) == [
      "Limiting ridges, with masts of 6 m and 6 m:",
      "  1. Roof by mast A at 0 km: 2 m to spare",
      "  2. Ground by mast B at 0.4 km: 2 m to spare",
    ]
  })
}

// Relays.

test "a route's summary lists its masts, and then each hop's ridges" with scenarios {
  with_tool(() => {
    input = "{header}\n0,2000,0,School\n200,2020,8,\n400,2062,0,\n600,2100,4,Pass\n"
      + "800,2075,5,Pine wood\n1000,2050,0,Post\n"
    expect summary(input, "--relays 1", 0) == [
      "From School (A) to Post (B), 1 km at 5800 MHz",
      "CLEAR: Build 3 masts, with 6 sections in all.",
      "  A: 3 m (1 section)",
      "  R1 at 0.6 km (Pass): 6 m (2 sections)",
      "  B: 9 m (3 sections)",
      "Hop A to R1, 0.6 km",
      "Limiting ridges, with masts of 3 m and 6 m:",
      "  1. Trees by mast R1 at 0.6 km: 1 m to spare",
      "Hop R1 to B, 0.4 km",
      "Limiting ridges, with masts of 6 m and 9 m:",
      "  1. Trees by mast R1 at 0.6 km: 1 m to spare",
      "  2. Pine wood at 0.8 km: 0.1 m to spare",
    ]
    expect summary(input, "", 1) == summary(input, "--relays 0", 1)
  })
}

test "a route has the fewest relays that the stock allows" with scenarios {
  with_tool(() => {
    expect summary(dome, "--relays 3", 0)[1..6] == [
      "CLEAR: Build 4 masts, with 9 sections in all.",
      "  A: 3 m (1 section)",
      "  R1 at 0.2 km: 9 m (3 sections)",
      "  R2 at 0.6 km: 12 m (4 sections)",
      "  B: 3 m (1 section)",
    ]
    expect summary(dome, "--relays 3 --stock 5", 0)[1..7] == [
      "CLEAR: Build 5 masts, with 5 sections in all.",
      "  A: 3 m (1 section)",
      "  R1 at 0.2 km: 3 m (1 section)",
      "  R2 at 0.4 km: 3 m (1 section)",
      "  R3 at 0.6 km: 3 m (1 section)",
      "  B: 3 m (1 section)",
    ]
  })
}

test "a barred point takes no relay, but still has to be cleared" with scenarios {
  with_tool(() => {
    input = "{header},relay\n0,2000,0,School,no\n200,2030,0,,\n250,2036,0,Shrine, No\n"
      + "300,2030,0,,yes\n500,2000,0,Post,\n"
    expect summary(input, "--relays 1", 0)[1..6] == [
      "CLEAR: Build 3 masts, with 8 sections in all.",
      "  A: 3 m (1 section)",
      "  R1 at 0.2 km: 18 m (6 sections)",
      "  B: 3 m (1 section)",
      "Hop A to R1, 0.2 km",
    ]
  })
}

test "a tower that's barred to relays blocks every route" with scenarios {
  with_tool(() => {
    input = "{roof_header},relay,name\n0,1000,0,,,\n200,1000,0,30,no,Tower\n400,1000,0,,,\n"
    expect summary(input, "--relays 2", 1)[1..] == [
      "BLOCKED: No route with up to 2 relays will do.",
      "Limiting ridges, with masts of 18 m and 18 m:",
      "  1. Tower at 0.2 km: 14.4 m short",
    ]
  })
}

test "a route with a long gap is unconfirmed" with scenarios {
  with_tool(() => {
    input = "distance_m,ground_m,trees_m\n0,2000,0\n200,2060,0\n900,2000,0\n"
    expect summary(input, "--relays 2", 1)[1..7] == [
      "UNCONFIRMED: Survey the gaps first. The known points alone need 3 masts, with 3 sections in all.",
      "  A: 3 m (1 section)",
      "  R1 at 0.2 km: 3 m (1 section)",
      "  B: 3 m (1 section)",
      "1 unsurveyed gap of over 200 m. It runs from 0.2 km to 0.9 km.",
      "Hop A to R1, 0.2 km",
    ]
  })
}

test "a route that needs no relay is worded as a direct hop" with scenarios {
  with_tool(() => {
    input =
      "{header}\n0,1000,0,\n200,990,0,\n400,1008,0,\n410,1001,0,Shrine\n600,990,0,\n800,1000,0,\n"
    expect summary(input, "--relays 3", 0)[1..] == [
      "CLEAR: Build 12 m (4 sections) at A and 12 m (4 sections) at B.",
      "Limiting ridges, with masts of 12 m and 12 m:",
      "  1. Near Shrine at 0.4 km: 1 m to spare",
    ]
  })
}

test "if the direct hop works, gaps or not, --relays changes nothing" with scenarios {
  with_tool(() => {
    command = "hill.csv --mhz 5800 --max-gap {each(200, 100)}"
    expect run_command("{command} --relays 3") == run_command(command)
  })
}

test "if no route works, only the advice differs from the direct hop's" with scenarios {
  with_tool(() => {
    (relays, stock, advice) = each(
      (1, "", "No route with up to 1 relay will do."),
      (2, "--max-sections 1", "No route with up to 2 relays will do."),
      (3, "--stock 4", "A route needs at least 5 sections, and there are only 4."),
    )
    direct = run_command("- --mhz 5800 {stock}", input: dome)
    usual = direct.stderr.lines()[1].trim_prefix("BLOCKED: ")
    expect run_command("- --mhz 5800 {stock} --relays {relays}", input: dome) == CommandResult {
      exit_code: 1,
      stdout: direct.stdout.replace(usual, advice),
      stderr: direct.stderr.replace(usual, advice),
    }

    expect summary(dome, "--relays 1", 1)[2] == "Limiting ridges, with masts of 18 m and 18 m:"
  })
}

test "--relays refuses over 1,000 points, even if the direct hop works" with scenarios {
  with_tool(() => {
    level = header + List.filled_by(1000, metre => "\n{metre},0,0,").join("")
    expect summary(level, "--relays 1", 0)[1].starts_with("CLEAR")
    input = "{level}\n1000,0,0,"
    expect summary(input, "--relays 0", 0)[1].starts_with("CLEAR")
    expect run_command("- --mhz 5800 --relays 1", input)
      == refused("--relays takes at most 1000 points")
  })
}

// Roofs.

test "the summary and the chart say which masts stand on roofs" with scenarios {
  with_tool(() => {
    (rows, status, advice) = each(
      (
        "0,1000,0,6\n200,1005,0,\n400,1000,0,0",
        "CLEAR",
        "Build 3 m (1 section) on the 6 m roof at A and 6 m (2 sections) at B.",
      ),
      (
        "0,1000,9,6\n200,980,0,\n400,1000,4,2.50",
        "CLEAR",
        "Build 6 m (2 sections) on the 6 m roof at A and 3 m (1 section) on the 2.5 m roof at B.",
      ),
      (
        "0,1000,0,\n200,980,0,\n700,1000,7,6",
        "UNCONFIRMED",
        "Survey the gaps first. The known points alone need 3 m (1 section) at A and 3 m (1 section) on the 6 m roof at B.",
      ),
      (
        "0,1000,0,10\n200,1030,0,\n400,1000,0,",
        "BLOCKED",
        "No masts of up to 18 m (6 sections) will do. Equal masts would have to be 27.4 m tall.",
      ),
    )
    ran = run_command("- --mhz 5800", input: "{roof_header}\n{rows}\n")
    expect ran.exit_code == if status == "CLEAR" { 0 } else { 1 }
    expect ran.stderr.lines()[1] == "{status}: {advice}"
    expect ran.stdout.contains(">{advice}</text>")
  })
}

test "a roof uses none of the stock, and isn't part of its mast's height" with scenarios {
  with_tool(() => {
    input = "distance_m,roof_m,ground_m,trees_m,name\n"
      + "0,12,1000,0,School\n200,,1010,0,Knoll\n400,8,1000,0,Post\n"
    expect summary(input, "--stock 2 --max-sections 1", 0)[1..] == [
      "CLEAR: Build 3 m (1 section) on the 12 m roof at A and 3 m (1 section) on the 8 m roof at B.",
      "Limiting ridges, with masts of 3 m and 3 m:",
      "  1. Knoll at 0.2 km: 0.6 m to spare",
    ]
  })
}

test "a route's list of masts names each roof" with scenarios {
  with_tool(() => {
    input = "{roof_header},name\n0,1000,0,,School\n200,1020,0,,\n400,1060,9,7.5,Gompa\n"
      + "600,1020,0,,\n800,1000,0,4,Post\n"
    lines = summary(input, "--relays 1", 0)
    expect lines[1..6] == [
      "CLEAR: Build 3 masts, with 3 sections in all.",
      "  A: 3 m (1 section)",
      "  R1 at 0.4 km (Gompa): 3 m (1 section) on the 7.5 m roof",
      "  B: 3 m (1 section) on the 4 m roof",
      "Hop A to R1, 0.4 km",
    ]
    page = read_file("plan.svg") else panic("the chart was saved")
    expect lines[2..5].all(line => page.contains(">{line.trim()}</text>"))
  })
}

test "a relay moves to a roof if that saves a section" with scenarios {
  with_tool(() => {
    input = "{roof_header}\n0,1000,0,\n200,1060,4,\n220,1060,4,9\n420,1000,0,\n"
    expect summary(input, "--relays 1", 0)[1..5] == [
      "CLEAR: Build 3 masts, with 3 sections in all.",
      "  A: 3 m (1 section)",
      "  R1 at 0.22 km: 3 m (1 section) on the 9 m roof",
      "  B: 3 m (1 section)",
    ]
  })
}

test "a roof column with no roofs in it changes nothing" with scenarios {
  with_tool(() => {
    (plain, command) =
      each((hill, "- --mhz 5800"), (dome, "- --mhz 5800"), (dome, "- --mhz 5800 --relays 3"))
    cell = each("", "0", "0.0004")
    lines = plain.lines()
    input = "{lines[0]},roof_m" + lines[1..].map(row => "\n{row},{cell}").join("")
    expect run_command(command, input) == run_command(command, input: plain)
  })
}

// Saving the chart.

const wood = "{header}\n0,2260,0,School\n150,2251,12,Pine wood\n300,2240,0,Health post\n"
const not_a_chart = "--out would replace a file that isn't a chart"

test "the chart is printed, or saved by --out" with scenarios {
  with_tool(() => {
    printed = run_command("hill.csv --mhz 5800").stdout
    expect printed.starts_with("<svg ") and printed.ends_with("</svg>\n")
    expect run_command("hill.csv --mhz 5800 --out hill.svg").stdout == ""
    expect read_file("hill.svg") == printed
  })
}

test "the chart never replaces the survey, and a lost chart is reported" with scenarios {
  with_tool(() => {
    expect run_command("hill.csv --mhz 5800 -o ./hill.csv")
      == refused("--out would overwrite the survey")
    expect read_file("hill.csv") == hill
    ran = run_command("hill.csv --mhz 5800 -o nowhere/hill.svg")
    expect ran.exit_code == 3 and ran.stderr.starts_with("radiopath: the chart wasn't written")
  })
}

test "a mistake in the survey is reported before an --out that names it" with scenarios {
  with_tool(() => {
    field = "{header}\n0,100,0,\n200,100,0,\n"
    write_file("hop.csv", field)
    expect run_command("hop.csv --mhz 5800 -o ./hop.csv")
      == refused("--out would overwrite the survey")
    write_file("hop.csv", "{field}200,101,0,\n")
    expect run_command("hop.csv --mhz 5800 -o hop.csv")
      == refused("line 4: distance_m must be greater than in the row above")
  })
}

test "the chart doesn't replace a survey that was piped in" with scenarios {
  with_tool(() => {
    write_file("hop.csv", wood)
    write_file("hop.svg", "")
    expect run_command("- --mhz 5800 -o hop.csv", input: wood) == refused(not_a_chart)
    expect read_file("hop.csv") == wood

    // It does replace an empty file, and then an earlier chart.
    for (options, exit_code, line) in [
      ("", 0, "CLEAR: Build 15 m (5 sections) at A and 18 m (6 sections) at B."),
      ("--stock 6", 1, "BLOCKED: The hop needs at least 11 sections, and there are only 6."),
    ] {
      ran = run_command("hop.csv --mhz 5800 {options} -o hop.svg")
      expect ran.exit_code == exit_code and ran.stdout == "" and ran.stderr.lines()[1] == line
      expect read_file("hop.svg") == run_command("hop.csv --mhz 5800 {options}").stdout
    }
  })
}

test "the chart doesn't replace another hop's survey, whatever that's called" with scenarios {
  with_tool(() => {
    name = each("west.csv", "west.svg")
    west = "{header}\n0,0,0,School\n150,0,0,Post\n"
    write_file("east.csv", wood)
    write_file(name, west)
    expect run_command("east.csv --mhz 5800 -o {name}") == refused(not_a_chart)
    expect read_file(name) == west
  })
}

test "a file is replaced only if it's empty or begins with <svg" with scenarios {
  with_tool(() => {
    printed = run_command("hill.csv --mhz 5800")
    for contents in ["", "<svg", "<svg>another program's</svg>"] {
      write_file("out.csv", contents)
      expect run_command("hill.csv --mhz 5800 -o out.csv")
        == CommandResult { ..printed, stdout: "" }
      expect read_file("out.csv") == printed.stdout
    }

    for contents in ["\n", "<", "<sv", "<svx", "<SVG", " <svg", "\u{feff}<svg", "<?xml?><svg"] {
      write_file("out.svg", contents)
      expect run_command("hill.csv --mhz 5800 -o out.svg") == refused(not_a_chart)
      expect read_file("out.svg") == contents
    }
  })
}

test "a file that can be written but not read is left alone" with scenarios {
  with_tool(() => {
    contents = each("", "<svg/>", hill)
    write_file("out.svg", contents)
    main_host().edit_disk(disk => {
      with Fs, Disk, FileInfo, FileControl = edit disk {
        file_details.chmod("out.svg", 0o200) catch e { panic("{e}") }
      }
    })

    expect run_command("hill.csv --mhz 5800 -o out.svg") == CommandResult {
      exit_code: 3,
      stderr: "radiopath: the chart wasn't written: \"out.svg\": access is denied\n",
    }

    expect read_file("out.svg") == contents
  })
}
