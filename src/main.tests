// These tests run the real main on a simulated machine. Some subjects have a file in runs/.
import extra/tui
import server/scenarios { CommandResult, HostProcess, becomes_true, run_command, start_command }
import ./matchers { Matcher }
import ./runs/samples {
  billing_alerts, billing_and_search_alerts, example_alerts, greeting, json_list,
}
import ./syntax

// Runs the scene on a machine that has the program, and no files yet.
pub fn with_tool(scene: fn()) { scenarios.run(main, autostart: false, scene) }

// Pipes the lines in while these alerts are firing, with `old_silence` in old.json. The test runs
// both with and without a line break after the last line.
pub fn piped(
  firing: [u8],
  lines: [Text],
  options: Str = "",
  old_silence: Str = "",
) -> CommandResult {
  scenarios.write_file("alerts", firing)
  scenarios.write_file("old.json", old_silence)
  run_command("{options} alerts", input: lines.join("\n") + each("\n", ""))
}

test "a line of matchers is followed by a preview" with scenarios {
  expected = """
    Would leave (3):
      alertname=DiskFull, host=db-1, service=billing, zone=east
      alertname=HighLatency, host=web-1, service=billing, zone=west
      alertname=HighLatency, host=web-2, service="site search", zone=west
    Would mute (2):
      alertname=DiskFull, host=db-2, service=billing, zone=west
      alertname=ReplicaLag, host=db-3, service=billing
    Matchers (3):
      1. service=billing
      2. zone!=east
      3. host^=db-
    Mutes 2 of 5 firing alerts.
    silence: no silence was written

    """

  with_tool(() => {
    expect piped(example_alerts, ["service=billing, zone!=east, host^=db-"])
      == CommandResult { exit_code: 1, stderr: greeting + expected }
  })
}

test "only the silence goes to standard output, and its matchers can be entered again"
    with scenarios {
  with_tool(() => {
    written = `service="site search", zone!=east`
    expected = "matchers: {written}\nduration: 2h0m0s\ncomment: reindexing\n"
    first =
      piped(example_alerts, [`service = "site search"`, "zone!=east", "done", "2h", "reindexing"])
    expect (first.exit_code, first.stdout) == (0, expected)
    expect piped(example_alerts, [written, "done", "2h0m0s", "reindexing"]).stdout == expected
  })
}

test "a silence that can't be written is shown" with scenarios {
  with_tool(() => {
    scenarios.write_file("alerts", example_alerts)
    process = start_command("alerts", piped_input: "a=1\ndone\n1h\nwhy\n".bytes)
    process.close_output()
    expect process.wait_for_exit(1m) == 3
    expect process.stderr().contains("comment: why\nsilence: the silence above wasn't written")
  })
}

pub const up = "\u{1b}[A"
pub const backspace = "\u{7f}"
pub const control_c = "\u{3}"
pub const control_d = "\u{4}"
pub const control_u = "\u{15}"

pub fn screen(app: HostProcess) -> Text {
  var pane = tui.Pane.new(100, 30, 0)
  _ = pane.push(app.terminal_output().bytes)
  pane.frame(0).text().trim_end()
}

// Types the keys, and waits for the screen to end with the text.
pub fn press(app: HostProcess, keys: Str, ending: Str) {
  app.type_text(keys)
  _ = becomes_true(1s, () => screen(app).ends_with(ending))
  expect screen(app).last_bytes(ending.size) == ending
}

// Returns once the first prompt is on the screen.
pub fn start_on_terminal(firing: [u8], options: Str = "") -> HostProcess {
  scenarios.write_file("alerts", firing)
  app = start_command("{options} alerts", has_piped_output: true, has_terminal: true)
  press(app, "", "matcher>")
  app
}

pub fn with_terminal(firing: [u8], can_edit: Bool, scene: fn(HostProcess)) {
  term = if can_edit { "TERM=xterm" } else { "TERM=dumb" }
  scenarios.run(main, autostart: false, settings: [term], () => scene(start_on_terminal(firing)))
}

// The editor reads Ctrl-C as a key. Without one, the terminal sends a signal.
pub fn press_control_c(app: HostProcess, can_edit: Bool) {
  if can_edit { app.type_text(control_c) } else { app.signal(:int) }
  press(app, "", "\nmatcher>")
}

// The lines that lead to each prompt.
pub table Question | lines: List<Text> {
  matcher          | []
  revision         | ["edit 1"]
  duration         | ["done"]
  comment          | ["done", "1h"]
}

// Types the line, and waits for an answer of any kind.
pub fn type_line(app: HostProcess, line: Str) {
  size = app.terminal_output().size
  app.type_text(line + "\r")
  expect becomes_true(1s, () => app.terminal_output().size > size or app.exit_code() is not none)
}

fn paste(text: Str) -> Text { "\u{1b}[200~{text}\u{1b}[201~" }

// Characters that something between the writer and the reader might drop or change.
const fragile: List<Text> = [
  "\u{feff}",    // A byte order mark is dropped from the start of piped input.
  "\u{10fe80}",  // Standard error takes this for a byte of a file's name, and escapes it.
  "\u{200b}",
  "\u{301}",
  "\u{fffd}",
  "\u{a0}",
  "\u{2028}",
  "\t",
  "\r",
  "\u{0}",
  "\u{1f525}",
]

fn fragile_matcher(word: Str) -> Text {
  syntax.write([Matcher { name: word + "a", operator: :equals, value: word }])
}

pub fn silence_text(matchers: Str) -> Text {
  "matchers: {matchers}\nduration: 1h0m0s\ncomment: c\n"
}

test "a written matcher survives being piped in, and being previewed" with scenarios {
  written = fragile_matcher(each(fragile))
  with_tool(() => {
    outcome = piped(example_alerts, [written, "done", "1h", "c"])
    expect outcome.stdout == silence_text(written)
    expect outcome.stderr.contains("\n  1. {written}\n")
  })
}

test "a written matcher survives being pasted, and an edit that changes nothing" with scenarios {
  written = fragile_matcher(each(fragile))
  with_tool(() => {
    app = start_on_terminal(example_alerts)
    press(app, "{paste(written)}\r", "alerts.\nmatcher>")
    app.type_text("edit 1\r")
    expect becomes_true(1s, () => screen(app).contains("edit 1>"))
    press(app, "\r", "alerts.\nmatcher>")
    press(app, "done\r", "duration>")
    press(app, "1h\r", "comment>")
    app.type_text("c\r")
    expect (app.wait_for_exit(1s), app.stdout()) == (0, silence_text(written))
  })
}

test "a matcher that only looks right is refused" with scenarios {
  (typed, message) = each(
    ("service=billing, zone!=east|west", "line 1: there are no patterns"),
    ("service=billing\nzone!=“east”", `line 2: a value with "“" in it needs double quotes`),
    ("service=billing\nzone!=east\u{200b}", `line 2: "\u200b" is invisible`),
  )

  with_tool(() => {
    outcome = piped(billing_alerts, [typed, "done", "1h", "why"])
    expect (outcome.exit_code, outcome.stdout) == (1, "")
    expect outcome.stderr.contains("silence: {message}")
  })
}

test "a letter straight after a closing quote is pointed out" with scenarios {
  with_tool(() => {
    outcome = piped(billing_alerts, [`service="site search"x`, "done", "1h", "why"])
    expect (outcome.exit_code, outcome.stdout) == (1, "")
    expect outcome.stderr.contains("silence: line 1: x comes straight after a closing quote")
  })
}

test "in quotes, a bar, a backtick and a curly quote mean themselves" with scenarios {
  quoted = "route=\"a|b\", note!=\"it’s\", cmd^=\"`ls`\""
  with_tool(() => {
    outcome = piped(billing_alerts, ["{quoted}, zone=\"östra\"", "done", "1h", "c"])
    expect (outcome.exit_code, outcome.stdout) == (0, silence_text("{quoted}, zone=östra"))
  })
}

test "an invisible character is previewed and written as a code" with scenarios {
  typed = "service=billing, zone!=\"east\u{200b}\", \"tag\u{e0041}\"!=\"❤\u{fe0f}\""
  written = `service=billing, zone!="east\u200b", "tag\U000e0041"!="❤\ufe0f"`
  firing = json_list([
    `{"labels": {"service": "billing", "zone": "east", "host": "db-1"}}`,
    `{"labels": {"service": "billing", "zone": "west", "host": "db-2"}}`,
    `{"labels": {"service": "billing", "host": "db-3"}}`,
    `{"labels": {"service": "billing", "zone": "we\u00adst"}}`,
  ])

  with_tool(() => {
    outcome = piped(firing, [typed, "done", "1h", "c"])
    expect (outcome.exit_code, outcome.stdout) == (0, silence_text(written))
    expect outcome.stderr.contains(`zone="we\u00adst"`)
  })
}

// What may be waiting behind a mistake. Each would be accepted at some question.
pub table Waiting | keys: Str {
  matcher         | "a=1\n"
  removal         | "remove 1\n"
  revision        | "edit 1\n"
  undo            | "undo\n"
  done            | "done\n"
  duration        | "9m\n"
  comment         | "stale\n"
  blank           | "\n"
  quit            | "quit\n"
  unfinished      | "x"
  erasure         | control_u
}

test "a comment that hides what it says is refused" with scenarios {
  (comment, message) = each(
    ("\u{200f} \u{200b}", "say why, in one line of plain text"),
    ("ticket \u{202e}4321", `remove \u202d and \u202e from the comment: they reorder its text`),
  )

  with_tool(() => {
    outcome = piped(billing_alerts, ["host=db-1", "done", "1h", comment])
    expect (outcome.exit_code, outcome.stdout) == (1, "")
    expect outcome.stderr.ends_with("silence: line 4: {message}\n")
  })
}

test "a direction mark beside visible text is written unchanged" with scenarios {
  comment = "שדרוג\u{200f} db-1"
  with_tool(() => {
    outcome = piped(billing_alerts, ["host=db-1", "done", "1h", comment])
    expect (outcome.exit_code, outcome.stdout)
      == (0, "matchers: host=db-1\nduration: 1h0m0s\ncomment: {comment}\n")
  })
}

test "a tab can follow remove or edit" with scenarios {
  typed = "service=billing, host=db-1, zone=east\nremove\t2\nedit\t2\nzone!=east\nremove\t="
  with_tool(() => {
    outcome = piped(billing_and_search_alerts, [typed, "done", "1h", "c"])
    expect (outcome.exit_code, outcome.stdout)
      == (0, silence_text(`service=billing, zone!=east, remove=""`))
    expect outcome.stderr.contains("Mutes 2 of 4")
  })
}
