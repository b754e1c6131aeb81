// Loading the alerts, and the matchers of an old silence.
import server/scenarios { CommandResult, run_command }
import ../main { piped, press, start_on_terminal, with_tool }
import ../silences
import ./samples {
  awkward_json, awkward_matchers, broad_silence, example_alerts, instance_alerts, last_week,
}

test "alerts that can't be loaded are reported" with scenarios {
  with_tool(() => {
    scenarios.write_file("flat", `[{"host": "db-1"}]`)
    expect run_command("x")
      == CommandResult { exit_code: 2, stderr: "silence: \"x\": no such file or folder\n" }
    expect run_command("flat") == CommandResult {
      exit_code: 2,
      stderr: "silence: that isn't a list of alerts: \"[0].labels\": is needed\n",
    }
  })
}

test "an alert whose labels are null is reported, with no advice for a programmer" with scenarios {
  with_tool(() => {
    scenarios.write_file("alerts", `[{"labels":null}]`)
    expect run_command("alerts") == CommandResult {
      exit_code: 2,
      stderr: "silence: that isn't a list of alerts: \"[0].labels\": is null\n",
    }
  })
}

test "one alert that can't be read refuses the whole file" with scenarios {
  firing = `[{"labels": {"service": "billing"}}, {"labels": null}]`
  with_tool(() => {
    outcome = piped(firing, ["service=billing", "done", "1h", "why"])
    expect (outcome.exit_code, outcome.stdout) == (2, "")
    expect outcome.stderr.contains(`that isn't a list of alerts: "[1].labels": is null`)
  })
}

test "a silence that can't be loaded exits with 2 before any question" with scenarios {
  repeated_dots = `{"matchers": [{"name": "service", "value": "billing", "isRegex": false}, `
    + `{"name": "instance", "value": "db\\.*", "isRegex": true}]}`
  (options, old_silence, message) = each<(Text, Text, Text)>(
    ("--from old.json", repeated_dots, "matcher 2 of that silence is a regular expression"),
    ("--from old.json", `{"matchers": []}`, "that silence has no matchers"),
    ("--from alerts", "", "that isn't a silence: must be an object"),
    ("--from x", "", `"x": no such file or folder`),
    ("--from old.json --from old.json", last_week, "--from was given twice"),
  )

  with_tool(() => {
    outcome = piped(instance_alerts, ["done", "1h", "why"], options, old_silence)
    expect (outcome.exit_code, outcome.stdout) == (2, "")
    expect outcome.stderr.starts_with("silence: {message}")
  })
}

test "a loaded silence gets its own duration and comment" with scenarios {
  with_tool(() => {
    outcome = piped(instance_alerts, ["done", "1h", "again"], "--from old.json", awkward_json)
    expect (outcome.exit_code, outcome.stdout)
      == (0, "matchers: {awkward_matchers}\nduration: 1h0m0s\ncomment: again\n")
    expect outcome.stderr.contains("Mutes 0 of 3")
  })
}

test "loaded matchers are previewed, and then behave as if typed" with scenarios {
  lines = each<List<Text>>([], ["edit 3", "zone!=east", "remove 1", "a=", "done", "1h", "c"])
  with_tool(() => {
    expect piped(instance_alerts, lines, "--from old.json", last_week)
      == piped(instance_alerts, ["service=billing, instance^=db-1., zone!=west"] + lines)
  })
}

test "on a terminal, the preview of loaded matchers comes before the first question"
    with scenarios {
  with_tool(() => {
    scenarios.write_file("old.json", last_week)
    app = start_on_terminal(example_alerts, "--from old.json")
    press(app, "", "3. zone!=west\nMutes 0 of 5 firing alerts.\nmatcher>")
    press(app, "edit 2\r", "edit 2> instance^=db-1.")
  })
}

test "done refuses loaded matchers that are too broad" with scenarios {
  with_tool(() => {
    outcome = piped(instance_alerts, ["done", "1h", "why"], "--from old.json", broad_silence)
    expect (outcome.exit_code, outcome.stdout) == (1, "")
    expect outcome.stderr.ends_with("silence: line 1: {silences.too_broad_message}\n")
  })
}
