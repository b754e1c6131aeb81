// These tests run the real main on a simulated machine. Some subjects have a file in runs/.
import tasks
import extra/tui
import server/scenarios { CommandResult, HostProcess, becomes_true, run_command, start_command }
import ./matchers { Matcher }
import ./runs/model { Rule }
import ./runs/samples {
  billing_alerts, billing_and_search_alerts, db_silence, example_alerts, greeting, json_list,
}
import ./silences
import ./syntax

// Runs the scene on a machine that has the program, and no files yet.
pub fn with_tool(scene: fn()) { scenarios.run(main, autostart: false, scene) }

// Pipes the lines in while these alerts are firing, with `old_silence` in old.json. The test runs
// both with and without a line break after the last line.
pub fn piped(
  firing: [u8],
  lines: [Text],
  options: Str = "",
  old_silence: Str = "",
) -> CommandResult {
  scenarios.write_file("alerts", firing)
  scenarios.write_file("old.json", old_silence)
  run_command("{options} alerts", input: lines.join("\n") + each("\n", ""))
}

test "a line of matchers is followed by a preview" with scenarios {
  expected = """
    Would leave (3):
      alertname=DiskFull, host=db-1, service=billing, zone=east
      alertname=HighLatency, host=web-1, service=billing, zone=west
      alertname=HighLatency, host=web-2, service="site search", zone=west
    Would mute (2):
      alertname=DiskFull, host=db-2, service=billing, zone=west
      alertname=ReplicaLag, host=db-3, service=billing
    Matchers (3):
      1. service=billing
      2. zone!=east
      3. host^=db-
    Mutes 2 of 5 firing alerts.
    silence: no silence was written

    """

  with_tool(() => {
    expect piped(example_alerts, ["service=billing, zone!=east, host^=db-"])
      == CommandResult { exit_code: 1, stderr: greeting + expected }
  })
}

test "help lists the commands, and quit leaves" with scenarios {
  with_tool(() => {
    help = commands.help().join("\n")
    expect help.contains("\n  undo ")
    expect piped(example_alerts, ["help", "quit", "show"]) == CommandResult {
      exit_code: 1,
      stderr: "{greeting}{help}\nsilence: no silence was written\n",
    }
  })
}

test "only the silence goes to standard output, and its matchers can be entered again"
    with scenarios {
  with_tool(() => {
    written = `service="site search", zone!=east`
    expected = "matchers: {written}\nduration: 2h0m0s\ncomment: reindexing\n"
    first =
      piped(example_alerts, [`service = "site search"`, "zone!=east", "done", "2h", "reindexing"])
    expect (first.exit_code, first.stdout) == (0, expected)
    expect piped(example_alerts, [written, "done", "2h0m0s", "reindexing"]).stdout == expected
  })
}

test "input that ends early writes nothing" with scenarios {
  with_tool(() => {
    lines: List<Text> = ["host=db-1", "done", "2h"]
    outcome = piped(example_alerts, lines[..each(0..=3)])
    expect (outcome.exit_code, outcome.stdout) == (1, "")
  })
}

test "Ctrl-C stops a script, and writes nothing" with scenarios {
  with_tool(() => {
    scenarios.write_file("alerts", example_alerts)
    app = start_command("alerts")
    app.type_text("host=db-1\ndone\n1h\n")
    expect becomes_true(1s, () => app.stderr().contains("Mutes"))
    app.signal(:int)
    expect (app.wait_for_exit(1s), app.stdout()) == (130, "")
  })
}

test "a silence that can't be written is shown" with scenarios {
  with_tool(() => {
    scenarios.write_file("alerts", example_alerts)
    process = start_command("alerts", piped_input: "a=1\ndone\n1h\nwhy\n".bytes)
    process.close_output()
    expect process.wait_for_exit(1m) == 3
    expect process.stderr().contains("comment: why\nsilence: the silence above wasn't written")
  })
}

pub const up = "\u{1b}[A"
pub const backspace = "\u{7f}"
pub const control_c = "\u{3}"
const control_d = "\u{4}"
pub const control_u = "\u{15}"

pub fn screen(app: HostProcess) -> Text {
  var pane = tui.Pane.new(100, 30, 0)
  _ = pane.push(app.terminal_output().bytes)
  pane.frame(0).text().trim_end()
}

// Types the keys, and waits for the screen to end with the text.
pub fn press(app: HostProcess, keys: Str, ending: Str) {
  app.type_text(keys)
  _ = becomes_true(1s, () => screen(app).ends_with(ending))
  expect screen(app).last_bytes(ending.size) == ending
}

// Returns once the first prompt is on the screen.
pub fn start_on_terminal(firing: [u8], options: Str = "") -> HostProcess {
  scenarios.write_file("alerts", firing)
  app = start_command("{options} alerts", has_piped_output: true, has_terminal: true)
  press(app, "", "matcher>")
  app
}

test "Ctrl-C backs out of a question, and Ctrl-D leaves" with scenarios {
  with_tool(() => {
    app = start_on_terminal(example_alerts)
    press(app, "host=db-1\r", "alerts.\nmatcher>")
    press(app, "edit 1\r", "edit 1> host=db-1")
    press(app, "0{control_c}", "\nmatcher>")
    press(app, "done\r", "duration>")
    press(app, control_c, "\nmatcher>")
    press(app, "show\r", "1. host=db-1\nMutes 1 of 5 firing alerts.\nmatcher>")
    app.type_text(control_d)
    expect (app.wait_for_exit(1s), app.stdout()) == (1, "")
  })
}

pub fn with_terminal(firing: [u8], can_edit: Bool, scene: fn(HostProcess)) {
  term = if can_edit { "TERM=xterm" } else { "TERM=dumb" }
  scenarios.run(main, autostart: false, settings: [term], () => scene(start_on_terminal(firing)))
}

// The editor reads Ctrl-C as a key. Without one, the terminal sends a signal.
fn press_control_c(app: HostProcess, can_edit: Bool) {
  if can_edit { app.type_text(control_c) } else { app.signal(:int) }
  press(app, "", "\nmatcher>")
}

test "Ctrl-C backs out on a terminal that can't edit, too" with scenarios {
  with_terminal(example_alerts, can_edit: false, app => {
    press(app, "host=db-1\n", "alerts.\nmatcher>")
    press(app, "done\n", "duration>")
    press_control_c(app, can_edit: false)
    expect not screen(app).contains("may be missing")  // The preview was a short one.
    press(app, "show\n", "1. host=db-1\nMutes 1 of 5 firing alerts.\nmatcher>")
  })
}

// The lines that lead to each prompt.
pub table Question | lines: List<Text> {
  matcher          | []
  revision         | ["edit 1"]
  duration         | ["done"]
  comment          | ["done", "1h"]
}

// A matcher is added, and then a question is given up, perhaps after an answer that's refused.
data Detour { added: Rule, question: Question, has_mistake: Bool }
type Detours = List<Detour> where it.size <= 8  // `screen` replays all the output at each key.

test "on any terminal, no mistake or Ctrl-C loses a matcher" (can_edit: Bool, detours: Detours)
    with scenarios {
  with_terminal(example_alerts, can_edit, app => {
    var typed: List<Text> = ["host=db-1"]
    press(app, "host=db-1\r", "alerts.\nmatcher>")
    for detour in detours {
      typed.push(detour.added.typed())
      for line in [detour.added.typed()] + detour.question.lines { type_line(app, line) }
      if detour.has_mistake {
        type_line(app, if detour.question is :comment { " " } else { "!" })
      }

      press_control_c(app, can_edit)
    }

    for line in ["done", "1h", "c"] { type_line(app, line) }
    expect (app.wait_for_exit(1s), app.stdout()) == (0, silence_text(typed.join(", ")))
  })
}

// Types the line, and waits for an answer of any kind.
fn type_line(app: HostProcess, line: Str) {
  size = app.terminal_output().size
  app.type_text(line + "\r")
  expect becomes_true(1s, () => app.terminal_output().size > size or app.exit_code() is not none)
}

fn paste(text: Str) -> Text { "\u{1b}[200~{text}\u{1b}[201~" }

// Characters that something between the writer and the reader might drop or change.
const fragile: List<Text> = [
  "\u{feff}",    // A byte order mark is dropped from the start of piped input.
  "\u{10fe80}",  // Standard error takes this for a byte of a file's name, and escapes it.
  "\u{200b}",
  "\u{301}",
  "\u{fffd}",
  "\u{a0}",
  "\u{2028}",
  "\t",
  "\r",
  "\u{0}",
  "\u{1f525}",
]

fn fragile_matcher(word: Str) -> Text {
  syntax.write([Matcher { name: word + "a", operator: :equals, value: word }])
}

pub fn silence_text(matchers: Str) -> Text {
  "matchers: {matchers}\nduration: 1h0m0s\ncomment: c\n"
}

test "a written matcher survives being piped in, and being previewed" with scenarios {
  written = fragile_matcher(each(fragile))
  with_tool(() => {
    outcome = piped(example_alerts, [written, "done", "1h", "c"])
    expect outcome.stdout == silence_text(written)
    expect outcome.stderr.contains("\n  1. {written}\n")
  })
}

test "a written matcher survives being pasted, and an edit that changes nothing" with scenarios {
  written = fragile_matcher(each(fragile))
  with_tool(() => {
    app = start_on_terminal(example_alerts)
    press(app, "{paste(written)}\r", "alerts.\nmatcher>")
    app.type_text("edit 1\r")
    expect becomes_true(1s, () => screen(app).contains("edit 1>"))
    press(app, "\r", "alerts.\nmatcher>")
    press(app, "done\r", "duration>")
    press(app, "1h\r", "comment>")
    app.type_text("c\r")
    expect (app.wait_for_exit(1s), app.stdout()) == (0, silence_text(written))
  })
}

test "a matcher that only looks right is refused" with scenarios {
  (typed, message) = each(
    ("service=billing, zone!=east|west", "line 1: there are no patterns"),
    ("service=billing\nzone!=“east”", `line 2: a value with "“" in it needs double quotes`),
    ("service=billing\nzone!=east\u{200b}", `line 2: "\u200b" is invisible`),
  )

  with_tool(() => {
    outcome = piped(billing_alerts, [typed, "done", "1h", "why"])
    expect (outcome.exit_code, outcome.stdout) == (1, "")
    expect outcome.stderr.contains("silence: {message}")
  })
}

test "a letter straight after a closing quote is pointed out" with scenarios {
  with_tool(() => {
    outcome = piped(billing_alerts, [`service="site search"x`, "done", "1h", "why"])
    expect (outcome.exit_code, outcome.stdout) == (1, "")
    expect outcome.stderr.contains("silence: line 1: x comes straight after a closing quote")
  })
}

test "in quotes, a bar, a backtick and a curly quote mean themselves" with scenarios {
  quoted = "route=\"a|b\", note!=\"it’s\", cmd^=\"`ls`\""
  with_tool(() => {
    outcome = piped(billing_alerts, ["{quoted}, zone=\"östra\"", "done", "1h", "c"])
    expect (outcome.exit_code, outcome.stdout) == (0, silence_text("{quoted}, zone=östra"))
  })
}

test "an invisible character is previewed and written as a code" with scenarios {
  typed = "service=billing, zone!=\"east\u{200b}\", \"tag\u{e0041}\"!=\"❤\u{fe0f}\""
  written = `service=billing, zone!="east\u200b", "tag\U000e0041"!="❤\ufe0f"`
  firing = json_list([
    `{"labels": {"service": "billing", "zone": "east", "host": "db-1"}}`,
    `{"labels": {"service": "billing", "zone": "west", "host": "db-2"}}`,
    `{"labels": {"service": "billing", "host": "db-3"}}`,
    `{"labels": {"service": "billing", "zone": "we\u00adst"}}`,
  ])

  with_tool(() => {
    outcome = piped(firing, [typed, "done", "1h", "c"])
    expect (outcome.exit_code, outcome.stdout) == (0, silence_text(written))
    expect outcome.stderr.contains(`zone="we\u00adst"`)
  })
}

// What may be waiting behind a mistake. Each would be accepted at some question.
pub table Waiting | keys: Str {
  matcher         | "a=1\n"
  removal         | "remove 1\n"
  revision        | "edit 1\n"
  undo            | "undo\n"
  done            | "done\n"
  duration        | "9m\n"
  comment         | "stale\n"
  blank           | "\n"
  quit            | "quit\n"
  unfinished      | "x"
  erasure         | control_u
}

test "on any terminal, input that ends in mid-line doesn't enter that line" (
  can_edit: Bool,
  question: Question,
  answer: Waiting,
) with scenarios {
  lead = "host=db-1\n" + question.lines.map(line => "{line}\n").join("")
  with_terminal(example_alerts, can_edit, app => {
    app.type_text(lead + answer.keys.trim_end())
    _ = tasks.sleep(1s)
    size = app.terminal_output().size
    app.close_input()
    expect (app.wait_for_exit(1s), app.stdout()) == (1, "")

    // There's no preview, refusal or further question.
    ending = app.terminal_output()[size..]
    expect ending.count("> ") <= if can_edit { 1 } else { 0 }  // The editor reprints its line.
    expect not ending.contains("Mutes") and ending.contains("no silence was written")
  })
}

test "a comment that hides what it says is refused" with scenarios {
  (comment, message) = each(
    ("\u{200f} \u{200b}", "say why, in one line of plain text"),
    ("ticket \u{202e}4321", `remove \u202d and \u202e from the comment: they reorder its text`),
  )

  with_tool(() => {
    outcome = piped(billing_alerts, ["host=db-1", "done", "1h", comment])
    expect (outcome.exit_code, outcome.stdout) == (1, "")
    expect outcome.stderr.ends_with("silence: line 4: {message}\n")
  })
}

test "a direction mark beside visible text is written unchanged" with scenarios {
  comment = "שדרוג\u{200f} db-1"
  with_tool(() => {
    outcome = piped(billing_alerts, ["host=db-1", "done", "1h", comment])
    expect (outcome.exit_code, outcome.stdout)
      == (0, "matchers: host=db-1\nduration: 1h0m0s\ncomment: {comment}\n")
  })
}

test "undo takes back a pasted line, an edit or a removal, and previews the result" with scenarios {
  (typed, matchers, total) = each(
    (
      "service=billing\nhost=db-1, service=billing, zone=east\nundo\nzone!=east",
      "service=billing, zone!=east",
      "Mutes 2 of 4",
    ),
    (
      "service=billing, host^=db-, zone!=east\nremove 2\nedit 1\nservice=search, host=web-1\n"
        + "undo\n undo ",
      "service=billing, host^=db-, zone!=east",
      "Mutes 2 of 4",
    ),
    (
      "service=billing\nzone=west\nshow\n\nedit 1\n\nedit 2\nzone = \"west\"\nundo",
      "service=billing",
      "Mutes 3 of 4",
    ),
  )

  with_tool(() => {
    outcome = piped(billing_and_search_alerts, [typed, "done", "1h", "c"])
    expect (outcome.exit_code, outcome.stdout) == (0, silence_text(matchers))
    expect outcome.stderr.ends_with("{total} firing alerts.\n")
  })
}

test "undo can be a label, and a comment" with scenarios {
  lines: List<Text> = ["undo=yes", "undo != no", "host=db-1", "undo", "done", "1h", "undo"]
  with_tool(() => {
    outcome = piped(billing_and_search_alerts, lines)
    expect (outcome.exit_code, outcome.stdout)
      == (0, "matchers: undo=yes, undo!=no\nduration: 1h0m0s\ncomment: undo\n")
  })
}

test "quit leaves at the duration and comment questions" with scenarios {
  (options, typed) = each(
    ("", "1h\nquit"),
    ("--json --author oncall --start 2099-01-07T22:00:00Z", "1h\n  quit "),
    ("", "quit\n1h\nwhy"),
  )

  with_tool(() => {
    outcome = piped(billing_and_search_alerts, ["service=billing", "done", typed], options)
    expect (outcome.exit_code, outcome.stdout) == (1, "")
    expect outcome.stderr.ends_with("alerts.\nsilence: no silence was written\n")
  })
}

test "a comment can begin with quit, and a script's last line needs no line break" with scenarios {
  with_tool(() => {
    outcome = piped(example_alerts, ["service=billing", "done", "1h", "quit paging"])
    expect (outcome.exit_code, outcome.stdout)
      == (0, "matchers: service=billing\nduration: 1h0m0s\ncomment: quit paging\n")
  })
}

test "a tab can follow remove or edit" with scenarios {
  typed = "service=billing, host=db-1, zone=east\nremove\t2\nedit\t2\nzone!=east\nremove\t="
  with_tool(() => {
    outcome = piped(billing_and_search_alerts, [typed, "done", "1h", "c"])
    expect (outcome.exit_code, outcome.stdout)
      == (0, silence_text(`service=billing, zone!=east, remove=""`))
    expect outcome.stderr.contains("Mutes 2 of 4")
  })
}

test "undo brings back a loaded matcher" with scenarios {
  options = "--json --author oncall --start 2099-01-07T21:00:00Z --from old.json"
  expected = `{"matchers":[{"name":"host","value":"(?s)db-.*","isRegex":true,"isEqual":true},`
    + `{"name":"zone","value":"east","isRegex":false,"isEqual":false}],`
    + `"startsAt":"2099-01-07T21:00:00Z","endsAt":"2099-01-07T23:00:00Z",`
    + `"createdBy":"oncall","comment":"db upgrade"}`
  lines: List<Text> = ["remove 2", "undo", "done", "2h", "db upgrade"]
  with_tool(() => {
    outcome = piped(billing_and_search_alerts, lines, options, db_silence)
    expect (outcome.exit_code, outcome.stdout) == (0, expected + "\n")
  })
}

test "a script stops at an undo that's refused" with scenarios {
  (options, typed, message) = each(
    ("--from old.json", "service=billing\nundo\nundo", "line 3: there's nothing to undo"),
    ("", "service=billing\nzone=west\nhost=db-2\nundo\nundo 2", "line 5: nothing goes after undo"),
  )

  with_tool(() => {
    outcome = piped(billing_and_search_alerts, [typed, "done", "1h", "why"], options, db_silence)
    expect (outcome.exit_code, outcome.stdout) == (1, "")
    expect outcome.stderr.ends_with("silence: {message}\n")
  })
}

test "after undo at the duration question, done needn't be repeated" with scenarios {
  typed = "host^=db-, zone!=east\nremove 2\nservice=search\ndone\nundo\nundo\n2h\ndb upgrade"
  with_tool(() => {
    outcome = piped(billing_and_search_alerts, [typed])
    expect (outcome.exit_code, outcome.stdout)
      == (0, "matchers: host^=db-, zone!=east\nduration: 2h0m0s\ncomment: db upgrade\n")
    expect outcome.stderr.ends_with("2. zone!=east\nMutes 2 of 4 firing alerts.\n")
  })
}

test "undo at the duration question never lets a script mute everything" with scenarios {
  (first, offer) = each(("", ""), ("zone!=east", "undo again, or "))
  lines: List<Text> = [first, "service=billing", "done", "undo", "1h", "why"]
  with_tool(() => {
    outcome = piped(billing_and_search_alerts, lines, each("", "--json --author oncall"))
    expect (outcome.exit_code, outcome.stdout) == (1, "")
    expect outcome.stderr.ends_with(
      "5: {offer}go back to the matchers with Ctrl-C: {silences.too_broad_message}\n"
    )
  })
}

test "with nothing left to undo, a refused duration names Ctrl-C, and not undo" with scenarios {
  with_tool(() => {
    outcome = piped(billing_and_search_alerts, ["host=db-1", "done", "undo", "2h", "why"])
    expect (outcome.exit_code, outcome.stdout) == (1, "")
    expect outcome.stderr.contains("Ctrl-C") and not outcome.stderr.contains("undo")
  })
}

// The editor tries each line before it's entered, which mustn't take back a second change.
test "on any terminal, each undo takes back one change, whatever was refused or given up"
    with scenarios {
  can_edit = each(true, false)
  with_terminal(example_alerts, can_edit, app => {
    for line in ["host^=db-", "zone!=east", "zone=west"] {
      press(app, "{line}\r", "alerts.\nmatcher>")
    }

    for line in ["edit 1", "!"] { type_line(app, line) }
    press_control_c(app, can_edit)
    press(app, "undo\r", "2. zone!=east\nMutes 2 of 5 firing alerts.\nmatcher>")
    type_line(app, "undo 2")
    press_control_c(app, can_edit)
    press(app, "done\r", "duration>")
    press(app, "undo\r", "1. host^=db-\nMutes 3 of 5 firing alerts.\nduration>")
    press(app, "undo\r", "name=value.\nduration>")
    type_line(app, "1h")
    expect becomes_true(1s, () => screen(app).contains("go back to the matchers with Ctrl-C"))
    press_control_c(app, can_edit)
    for line in ["host=db-1", "done", "1h", "c"] { type_line(app, line) }
    expect (app.wait_for_exit(1s), app.stdout()) == (0, silence_text("host=db-1"))
  })
}
