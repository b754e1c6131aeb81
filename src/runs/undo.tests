// Taking back changes, at the matcher prompt and at the duration question.
import server/scenarios { becomes_true }
import ../main {
  piped, press, press_control_c, screen, silence_text, type_line, with_terminal, with_tool,
}
import ../silences
import ./samples { billing_and_search_alerts, db_silence, empty_zone_alerts, example_alerts }

test "undo takes back a pasted line, an edit or a removal, and previews the result" with scenarios {
  (typed, matchers, total) = each(
    (
      "service=billing\nhost=db-1, service=billing, zone=east\nundo\nzone!=east",
      "service=billing, zone!=east",
      "Mutes 2 of 4",
    ),
    (
      "service=billing, host^=db-, zone!=east\nremove 2\nedit 1\nservice=search, host=web-1\n"
        + "undo\n undo ",
      "service=billing, host^=db-, zone!=east",
      "Mutes 2 of 4",
    ),
    (
      "service=billing\nzone=west\nshow\n\nedit 1\n\nedit 2\nzone = \"west\"\nundo",
      "service=billing",
      "Mutes 3 of 4",
    ),
  )

  with_tool(() => {
    outcome = piped(billing_and_search_alerts, [typed, "done", "1h", "c"])
    expect (outcome.exit_code, outcome.stdout) == (0, silence_text(matchers))
    expect outcome.stderr.ends_with("{total} firing alerts.\n")
  })
}

test "undo takes back a removal across help, and keeps the edit before it" with scenarios {
  typed = "service=billing, host=db-1, zone!=east\nedit 2\nhost^=db-, host!=db-2\nremove 1"
  matchers = "service=billing, host^=db-, host!=db-2, zone!=east"
  with_tool(() => {
    outcome = piped(empty_zone_alerts, [typed, "help", "undo", "done", "45m", "why"])
    expect (outcome.exit_code, outcome.stdout)
      == (0, "matchers: {matchers}\nduration: 45m0s\ncomment: why\n")
    expect outcome.stderr.contains("Mutes 1 of 4")
  })
}

test "undo can be a label, and a comment" with scenarios {
  lines: List<Text> = ["undo=yes", "undo != no", "host=db-1", "undo", "done", "1h", "undo"]
  with_tool(() => {
    outcome = piped(billing_and_search_alerts, lines)
    expect (outcome.exit_code, outcome.stdout)
      == (0, "matchers: undo=yes, undo!=no\nduration: 1h0m0s\ncomment: undo\n")
  })
}

test "undo brings back a loaded matcher" with scenarios {
  options = "--json --author oncall --start 2099-01-07T21:00:00Z --from old.json"
  expected = `{"matchers":[{"name":"host","value":"(?s)db-.*","isRegex":true,"isEqual":true},`
    + `{"name":"zone","value":"east","isRegex":false,"isEqual":false}],`
    + `"startsAt":"2099-01-07T21:00:00Z","endsAt":"2099-01-07T23:00:00Z",`
    + `"createdBy":"oncall","comment":"db upgrade"}`
  lines: List<Text> = ["remove 2", "undo", "done", "2h", "db upgrade"]
  with_tool(() => {
    outcome = piped(billing_and_search_alerts, lines, options, db_silence)
    expect (outcome.exit_code, outcome.stdout) == (0, expected + "\n")
  })
}

test "a script stops at an undo that's refused" with scenarios {
  (options, typed, message) = each(
    ("--from old.json", "service=billing\nundo\nundo", "line 3: there's nothing to undo"),
    ("", "service=billing\nzone=west\nhost=db-2\nundo\nundo 2", "line 5: nothing goes after undo"),
  )

  with_tool(() => {
    outcome = piped(billing_and_search_alerts, [typed, "done", "1h", "why"], options, db_silence)
    expect (outcome.exit_code, outcome.stdout) == (1, "")
    expect outcome.stderr.ends_with("silence: {message}\n")
  })
}

test "after undo at the duration question, done needn't be repeated" with scenarios {
  typed = "host^=db-, zone!=east\nremove 2\nservice=search\ndone\nundo\nundo\n2h\ndb upgrade"
  with_tool(() => {
    outcome = piped(billing_and_search_alerts, [typed])
    expect (outcome.exit_code, outcome.stdout)
      == (0, "matchers: host^=db-, zone!=east\nduration: 2h0m0s\ncomment: db upgrade\n")
    expect outcome.stderr.ends_with("2. zone!=east\nMutes 2 of 4 firing alerts.\n")
  })
}

test "undo at the duration question never lets a script mute everything" with scenarios {
  (first, offer) = each(("", ""), ("zone!=east", "undo again, or "))
  lines: List<Text> = [first, "service=billing", "done", "undo", "1h", "why"]
  with_tool(() => {
    outcome = piped(billing_and_search_alerts, lines, each("", "--json --author oncall"))
    expect (outcome.exit_code, outcome.stdout) == (1, "")
    expect outcome.stderr.ends_with(
      "5: {offer}go back to the matchers with Ctrl-C: {silences.too_broad_message}\n"
    )
  })
}

test "with nothing left to undo, a refused duration names Ctrl-C, and not undo" with scenarios {
  with_tool(() => {
    outcome = piped(billing_and_search_alerts, ["host=db-1", "done", "undo", "2h", "why"])
    expect (outcome.exit_code, outcome.stdout) == (1, "")
    expect outcome.stderr.contains("Ctrl-C") and not outcome.stderr.contains("undo")
  })
}

// The editor tries each line before it's entered, which mustn't take back a second change.
test "on any terminal, each undo takes back one change, whatever was refused or given up"
    with scenarios {
  can_edit = each(true, false)
  with_terminal(example_alerts, can_edit, app => {
    for line in ["host^=db-", "zone!=east", "zone=west"] {
      press(app, "{line}\r", "alerts.\nmatcher>")
    }

    for line in ["edit 1", "!"] { type_line(app, line) }
    press_control_c(app, can_edit)
    press(app, "undo\r", "2. zone!=east\nMutes 2 of 5 firing alerts.\nmatcher>")
    type_line(app, "undo 2")
    press_control_c(app, can_edit)
    press(app, "done\r", "duration>")
    press(app, "undo\r", "1. host^=db-\nMutes 3 of 5 firing alerts.\nduration>")
    press(app, "undo\r", "name=value.\nduration>")
    type_line(app, "1h")
    expect becomes_true(1s, () => screen(app).contains("go back to the matchers with Ctrl-C"))
    press_control_c(app, can_edit)
    for line in ["host=db-1", "done", "1h", "c"] { type_line(app, line) }
    expect (app.wait_for_exit(1s), app.stdout()) == (0, silence_text("host=db-1"))
  })
}
