// Quotes, tabs and invisible characters, in matchers, commands and comments.
import server/scenarios { becomes_true }
import ../main { piped, press, screen, silence_text, start_on_terminal, with_tool }
import ../matchers { Matcher }
import ../syntax
import ./samples {
  billing_alerts, billing_and_search_alerts, empty_zone_alerts, example_alerts, json_list,
}

test "a matcher that only looks right is refused" with scenarios {
  (typed, message) = each(
    ("service=billing, zone!=east|west", "line 1: there are no patterns"),
    ("service=billing\nzone!=“east”", `line 2: a value with "“" in it needs double quotes`),
    ("service=billing\nzone!=east\u{200b}", `line 2: "\u200b" is invisible`),
  )

  with_tool(() => {
    outcome = piped(billing_alerts, [typed, "done", "1h", "why"])
    expect (outcome.exit_code, outcome.stdout) == (1, "")
    expect outcome.stderr.contains("silence: {message}")
  })
}

test "a letter straight after a closing quote is pointed out" with scenarios {
  with_tool(() => {
    outcome = piped(billing_alerts, [`service="site search"x`, "done", "1h", "why"])
    expect (outcome.exit_code, outcome.stdout) == (1, "")
    expect outcome.stderr.contains("silence: line 1: x comes straight after a closing quote")
  })
}

test "in quotes, a bar, a backtick and a curly quote mean themselves" with scenarios {
  quoted = "route=\"a|b\", note!=\"it’s\", cmd^=\"`ls`\""
  with_tool(() => {
    outcome = piped(billing_alerts, ["{quoted}, zone=\"östra\"", "done", "1h", "c"])
    expect (outcome.exit_code, outcome.stdout) == (0, silence_text("{quoted}, zone=östra"))
  })
}

test "an invisible character is previewed and written as a code" with scenarios {
  typed = "service=billing, zone!=\"east\u{200b}\", \"tag\u{e0041}\"!=\"❤\u{fe0f}\""
  written = `service=billing, zone!="east\u200b", "tag\U000e0041"!="❤\ufe0f"`
  firing = json_list([
    `{"labels": {"service": "billing", "zone": "east", "host": "db-1"}}`,
    `{"labels": {"service": "billing", "zone": "west", "host": "db-2"}}`,
    `{"labels": {"service": "billing", "host": "db-3"}}`,
    `{"labels": {"service": "billing", "zone": "we\u00adst"}}`,
  ])

  with_tool(() => {
    outcome = piped(firing, [typed, "done", "1h", "c"])
    expect (outcome.exit_code, outcome.stdout) == (0, silence_text(written))
    expect outcome.stderr.contains(`zone="we\u00adst"`)
  })
}

// Characters that something between the writer and the reader might drop or change.
const fragile: List<Text> = [
  "\u{feff}",    // A byte order mark is dropped from the start of piped input.
  "\u{10fe80}",  // Standard error takes this for a byte of a file's name, and escapes it.
  "\u{200b}",
  "\u{301}",
  "\u{fffd}",
  "\u{a0}",
  "\u{2028}",
  "\t",
  "\r",
  "\u{0}",
  "\u{1f525}",
]

fn fragile_matcher(word: Str) -> Text {
  syntax.write([Matcher { name: word + "a", operator: :equals, value: word }])
}

test "a written matcher survives being piped in, and being previewed" with scenarios {
  written = fragile_matcher(each(fragile))
  with_tool(() => {
    outcome = piped(example_alerts, [written, "done", "1h", "c"])
    expect outcome.stdout == silence_text(written)
    expect outcome.stderr.contains("\n  1. {written}\n")
  })
}

fn paste(text: Str) -> Text { "\u{1b}[200~{text}\u{1b}[201~" }

test "a written matcher survives being pasted, and an edit that changes nothing" with scenarios {
  written = fragile_matcher(each(fragile))
  with_tool(() => {
    app = start_on_terminal(example_alerts)
    press(app, "{paste(written)}\r", "alerts.\nmatcher>")
    app.type_text("edit 1\r")
    expect becomes_true(1s, () => screen(app).contains("edit 1>"))
    press(app, "\r", "alerts.\nmatcher>")
    press(app, "done\r", "duration>")
    press(app, "1h\r", "comment>")
    app.type_text("c\r")
    expect (app.wait_for_exit(1s), app.stdout()) == (0, silence_text(written))
  })
}

test "a tab can follow remove or edit" with scenarios {
  typed = "service=billing, host=db-1, zone=east\nremove\t2\nedit\t2\nzone!=east\nremove\t="
  with_tool(() => {
    outcome = piped(billing_and_search_alerts, [typed, "done", "1h", "c"])
    expect (outcome.exit_code, outcome.stdout)
      == (0, silence_text(`service=billing, zone!=east, remove=""`))
    expect outcome.stderr.contains("Mutes 2 of 4")
  })
}

test "a comment that hides what it says is refused" with scenarios {
  (comment, message) = each(
    ("\u{200f} \u{200b}", "say why, in one line of plain text"),
    ("ticket \u{202e}4321", `remove \u202d and \u202e from the comment: they reorder its text`),
  )

  with_tool(() => {
    outcome = piped(billing_alerts, ["host=db-1", "done", "1h", comment])
    expect (outcome.exit_code, outcome.stdout) == (1, "")
    expect outcome.stderr.ends_with("silence: line 4: {message}\n")
  })
}

test "a direction mark beside visible text is written unchanged" with scenarios {
  comment = "שדרוג\u{200f} db-1"
  with_tool(() => {
    outcome = piped(billing_alerts, ["host=db-1", "done", "1h", comment])
    expect (outcome.exit_code, outcome.stdout)
      == (0, "matchers: host=db-1\nduration: 1h0m0s\ncomment: {comment}\n")
  })
}

test "a script may have a byte order mark, CR LF, and lines after its comment" with scenarios {
  lines: List<Text> = ["\u{feff}host!=\"\"", "done", "90s", "whole site", "not a matcher"]
  with_tool(() => {
    outcome = piped(empty_zone_alerts, lines.map(line => line + "\r"))
    expect (outcome.exit_code, outcome.stdout)
      == (0, "matchers: host!=\"\"\nduration: 1m30s\ncomment: whole site\n")
    expect outcome.stderr.contains("Careful: that's every firing alert.")
  })
}
