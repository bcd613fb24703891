// These tests run the real main on a simulated machine.
import server/scenarios { CommandResult, run_command, write_file }

const hill = """
  distance_m,ground_m,trees_m,name
  0,1000,0,Tallo
  200,990,0,
  400,1000,5,Deurali
  600,980,0,
  800,1000,0,Mathlo
  """

fn with_tool(scene: fn()) {
  scenarios.run(main, autostart: false, files: [("hill.csv", hill)], scene)
}

fn refused(message: Str) -> CommandResult {
  CommandResult { exit_code: 2, stderr: "radiopath: {message}\n" }
}

test "a survey comes from a file or from standard input" with scenarios {
  with_tool(() => {
    expect run_command("hill.csv") == CommandResult { stderr: "5 points over 800 m\n" }
    expect run_command("-", input: hill) == run_command("hill.csv")
  })
}

test "a survey that can't be used is refused" with scenarios {
  with_tool(() => {
    expect run_command("x") == refused("\"x\": no such file or folder")
    expect run_command("-", input: hill.replace("600", "300"))
      == refused("line 5: distance_m must be greater than in the row above")
    expect run_command("-", input: hill.replace("Deurali", "\"Deurali"))
      == refused("line 4: a quote isn't closed")
    write_file("latin.csv", [0xe9])
    expect run_command("latin.csv") == refused("the survey isn't UTF-8 text")
  })
}
