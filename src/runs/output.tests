// What a run shows and writes: the preview, and the silence.
import server/scenarios { CommandResult, start_command }
import ../main { piped, with_tool }
import ./samples { empty_zone_alerts, example_alerts, greeting }

test "a line of matchers is followed by a preview" with scenarios {
  expected = """
    Would leave (3):
      alertname=DiskFull, host=db-1, service=billing, zone=east
      alertname=HighLatency, host=web-1, service=billing, zone=west
      alertname=HighLatency, host=web-2, service="site search", zone=west
    Would mute (2):
      alertname=DiskFull, host=db-2, service=billing, zone=west
      alertname=ReplicaLag, host=db-3, service=billing
    Matchers (3):
      1. service=billing
      2. zone!=east
      3. host^=db-
    Mutes 2 of 5 firing alerts.
    silence: no silence was written

    """

  with_tool(() => {
    expect piped(example_alerts, ["service=billing, zone!=east, host^=db-"])
      == CommandResult { exit_code: 1, stderr: greeting + expected }
  })
}

test "only the silence goes to standard output, and its matchers can be entered again"
    with scenarios {
  with_tool(() => {
    written = `service="site search", zone!=east`
    expected = "matchers: {written}\nduration: 2h0m0s\ncomment: reindexing\n"
    first =
      piped(example_alerts, [`service = "site search"`, "zone!=east", "done", "2h", "reindexing"])
    expect (first.exit_code, first.stdout) == (0, expected)
    expect piped(example_alerts, [written, "done", "2h0m0s", "reindexing"]).stdout == expected
  })
}

test "an empty zone and a missing one are muted alike, and the answers are tidied" with scenarios {
  with_tool(() => {
    outcome =
      piped(empty_zone_alerts, ["service = billing ,zone=", "done", "1d 2h", "  no zone yet  "])
    expect (outcome.exit_code, outcome.stdout)
      == (0, "matchers: service=billing, zone=\"\"\nduration: 26h0m0s\ncomment: no zone yet\n")
    expect outcome.stderr.contains("Mutes 2 of 4")
  })
}

test "a silence can be written while nothing is firing" with scenarios {
  with_tool(() => {
    outcome = piped("[]", ["done=yes", "done", "2h", "Quit"])
    expect (outcome.exit_code, outcome.stdout)
      == (0, "matchers: done=yes\nduration: 2h0m0s\ncomment: Quit\n")
    expect outcome.stderr.contains("Mutes 0 of 0 firing alerts.")
  })
}

test "a silence that can't be written is shown" with scenarios {
  with_tool(() => {
    scenarios.write_file("alerts", example_alerts)
    process = start_command("alerts", piped_input: "a=1\ndone\n1h\nwhy\n".bytes)
    process.close_output()
    expect process.wait_for_exit(1m) == 3
    expect process.stderr().contains("comment: why\nsilence: the silence above wasn't written")
  })
}
