// With --json: the line for Alertmanager, and its times.
import json
import server/scenarios { HostProcess }
import ../helpers { moment }
import ../main { control_c, piped, press, start_on_terminal, with_tool }
import ./samples {
  awkward_json, awkward_matchers, broad_silence, empty_zone_alerts, example_alerts, instance_alerts,
  last_week,
}

test "with --json, the silence is one line for Alertmanager" with scenarios {
  expected = `{"matchers":[{"name":"service","value":"billing","isRegex":false,"isEqual":true},`
    + `{"name":"instance","value":"(?s)db-1\\..*","isRegex":true,"isEqual":true},`
    + `{"name":"zone","value":"east","isRegex":false,"isEqual":false}],`
    + `"startsAt":"2099-01-07T23:15:00Z","endsAt":"2099-01-08T00:45:00Z",`
    + `"createdBy":"oncall","comment":"db upgrade"}`
  lines: List<Text> = [
    "service=billing, instance^=db-1.",
    "zone!=east",
    "done",
    "1h30m",
    "db upgrade",
  ]
  with_tool(() => {
    outcome =
      piped(instance_alerts, lines, "--json --author oncall --start 2099-01-08T00:15:00+01:00")
    expect (outcome.exit_code, outcome.stdout) == (0, expected + "\n")
    expect outcome.stderr.contains("Mutes 1 of 3")
    expect outcome.stderr == piped(instance_alerts, lines).stderr
  })
}

test "the JSON escapes what it has to, and the author is trimmed" with scenarios {
  options = `--json --author ' night "shift" ' --start 2096-02-28T12:00:00Z`
  with_tool(() => {
    outcome = piped(instance_alerts, [awkward_matchers, "done", "2d", "a\u{200f} b\\c"], options)
    expect (outcome.exit_code, outcome.stdout) == (0, awkward_json)
  })
}

test "last week's silence is changed and written as a new one" with scenarios {
  options = "--json --author oncall --start 2099-12-31T20:00:00-03:30 --from old.json"
  expected =
    `{"matchers":[{"name":"instance","value":"(?s)db-1\\..*","isRegex":true,"isEqual":true},`
      + `{"name":"zone","value":"east","isRegex":false,"isEqual":false}],`
      + `"startsAt":"2099-12-31T23:30:00Z","endsAt":"2100-01-01T00:15:00Z",`
      + `"createdBy":"oncall","comment":"this week"}`
  lines: List<Text> = ["edit 3", "zone!=east", "remove 1", "done", "45m", "this week"]
  with_tool(() => {
    outcome = piped(instance_alerts, lines, options, last_week)
    expect (outcome.exit_code, outcome.stdout) == (0, expected + "\n")
    expect outcome.stderr.contains("3. zone!=west")
  })
}

test "with --json, a script stops at what Alertmanager would reject" with scenarios {
  unnamed = `{"matchers": [{"name": "", "value": "x", "isRegex": false}]}`
  (options, old_silence, typed, message) = each<(Text, Text, Text, Text)>(
    ("", "", "service=billing, \"\"=x\ndone\n1h", "line 2: matcher 2 has an empty name"),
    ("--from old.json", unnamed, "done\n1h", "line 1: matcher 1 has an empty name"),
    ("--from old.json --start 2099-01-07T21:00:00Z", broad_silence, "done\n1h", "line 1: even an"),
    ("--start 2001-01-07T21:00:00Z", "", "service=billing\ndone\n2h", "line 3: the silence would"),
    ("", "", "service=billing\ndone\n1500ms", "line 3: the duration has to be whole seconds"),
  )

  with_tool(() => {
    outcome =
      piped(instance_alerts, [typed, "why"], "--json --author oncall {options}", old_silence)
    expect (outcome.exit_code, outcome.stdout) == (1, "")
    expect outcome.stderr.contains("\nsilence: {message}")
  })
}

test "with --json, a duration that's a nanosecond over is refused" with scenarios {
  options = "--json --author oncall --start 2099-01-07T21:00:00Z"
  with_tool(() => {
    outcome = piped(empty_zone_alerts, ["service=billing", "done", "1s1ns", "why"], options)
    expect (outcome.exit_code, outcome.stdout) == (1, "")
    expect outcome.stderr.contains("line 3: the duration has to be whole seconds")
  })
}

fn set_clock(now: Str) { scenarios.move_clock(moment(now) - Clock.now()) }

// Sets the program's clock, and answers on a terminal up to the duration.
fn ask_for_duration(options: Str, now: Str) -> HostProcess {
  set_clock(now)
  app = start_on_terminal(example_alerts, "--json --author a {options}")
  press(app, "host=db-1\r", "alerts.\nmatcher>")
  press(app, "done\r", "duration>")
  app
}

fn times_of(app: HostProcess) -> (Text, Text) {
  expect app.wait_for_exit(1s) == 0
  doc = json.parse(app.stdout())
  (doc.at("startsAt").text(), doc.at("endsAt").text())
}

test "without --start, the clock is read when the comment is accepted" with scenarios {
  with_tool(() => {
    app = ask_for_duration("", now: "2099-01-07T21:00:00Z")
    press(app, "1h\r", "comment>")
    set_clock("2099-01-07T23:00:00.6Z")
    app.type_text("why\r")
    expect times_of(app) == ("2099-01-07T23:00:00Z", "2099-01-08T00:00:00Z")
  })
}

test "on a terminal, a silence that's already over is given another duration" with scenarios {
  with_tool(() => {
    app = ask_for_duration("--start 2099-01-07T20:00:00Z", now: "2099-01-07T21:00:00Z")
    press(app, "1h\r", "the silence would already have ended")
    press(app, "5m\r", "comment>")
    set_clock("2099-01-07T21:05:00Z")
    press(app, "why\r", "ended, so back out and give another\n         duration")
    press(app, control_c, "\nmatcher>")
    press(app, "done\r", "duration>")
    press(app, "2h\r", "comment>")
    app.type_text("why\r")
    expect times_of(app) == ("2099-01-07T20:00:00Z", "2099-01-07T22:00:00Z")
  })
}
