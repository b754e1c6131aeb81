// These tests run the real main on a simulated machine.
import server/scenarios { CommandResult, run_command }

const example: [u8] = embed "../examples/alerts.json"
const greeting = "Loaded 5 firing alerts. Type a matcher such as service=billing, or help.\n"

fn with_tool(scene: fn()) {
  files: List<(Str, [u8])> = [("alerts", example), ("flat", `[{"host": "db-1"}]`.bytes)]
  scenarios.run(main, autostart: false, files: files, scene)
}

fn piped(lines: [Text]) -> CommandResult { run_command("alerts", input: lines.join("\n")) }

test "a line of matchers is followed by a preview" with scenarios {
  expected = """
    Would leave (3):
      alertname=DiskFull, host=db-1, service=billing, zone=east
      alertname=HighLatency, host=web-1, service=billing, zone=west
      alertname=HighLatency, host=web-2, service="site search", zone=west
    Would mute (2):
      alertname=DiskFull, host=db-2, service=billing, zone=west
      alertname=ReplicaLag, host=db-3, service=billing
    Matchers (3):
      1. service=billing
      2. zone!=east
      3. host^=db-
    Mutes 2 of 5 firing alerts.
    silence: no silence was written

    """

  with_tool(() => {
    expect piped(["service=billing, zone!=east, host^=db-"])
      == CommandResult { exit_code: 1, stderr: greeting + expected }
  })
}

test "a script stops at its first mistake" with scenarios {
  with_tool(() => {
    expect piped(["", "host db-1", "show"]) == CommandResult {
      exit_code: 1,
      stderr: greeting + "silence: line 2: expected =, != or ^= after the label name\n",
    }

    expect run_command("alerts", input: [0xff]) == CommandResult {
      exit_code: 1,
      stderr: greeting + "silence: line 1: the line isn't UTF-8\n",
    }
  })
}

test "help lists the commands, and quit leaves" with scenarios {
  with_tool(() => {
    help = commands.help().join("\n")
    expect piped(["help", "quit", "show"]) == CommandResult {
      exit_code: 1,
      stderr: "{greeting}{help}\nsilence: no silence was written\n",
    }
  })
}

test "alerts that can't be loaded are reported" with scenarios {
  with_tool(() => {
    expect run_command("x")
      == CommandResult { exit_code: 2, stderr: "silence: \"x\": no such file or folder\n" }
    expect run_command("flat") == CommandResult {
      exit_code: 2,
      stderr: "silence: that isn't a list of alerts: \"[0].labels\": is needed\n",
    }
  })
}
