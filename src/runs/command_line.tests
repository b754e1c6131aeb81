// Command lines that are refused.
import server/scenarios { run_command }
import ../main { piped, with_tool }
import ./samples { example_alerts, instance_alerts }

test "a wrong command line exits with 2" with scenarios {
  with_tool(() => {
    scenarios.write_file("alerts", example_alerts)
    outcome = run_command(each("", "alerts alerts", "alerts --force"))
    expect (outcome.exit_code, outcome.stdout) == (2, "")
  })
}

test "options that are wrong or don't go together exit with 2 before any question" with scenarios {
  (options, message) = each(
    ("--json", "--json needs --author"),
    ("--json --start 2099-01-07T21:00:00Z", "--json needs --author"),
    ("--author oncall", "--author and --start need --json"),
    ("--start 2099-01-07T21:00:00Z", "--author and --start need --json"),
    ("--json --author ''", "--author has to be a name"),
    ("--json --author ' \u{200b}'", "--author has to be a name"),
    ("--json --author 'a\nb'", "--author has to be a name"),
    ("--json --author 'a\u{202e}b'", "--author has to be a name"),
    ("--json --author a --start ''", "--start has to be a real time"),
    ("--json --author a --start 2099-01-07T21:00:00", "--start has to be a real time"),
  )

  with_tool(() => {
    outcome = piped(instance_alerts, ["a=1", "done", "1h", "why"], options)
    expect (outcome.exit_code, outcome.stdout) == (2, "")
    expect outcome.stderr.starts_with("silence: {message}")
  })
}
