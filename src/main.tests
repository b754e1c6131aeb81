// Ways to run the real main on a simulated machine, through a pipe or on a terminal. The tests that
// use them are in runs/, which has a file for each subject.
import extra/tui
import server/scenarios { CommandResult, HostProcess, becomes_true, run_command, start_command }

// Runs the scene on a machine that has the program, and no files yet.
pub fn with_tool(scene: fn()) { scenarios.run(main, autostart: false, scene) }

// Pipes the lines in while these alerts are firing, with `old_silence` in old.json. The test runs
// both with and without a line break after the last line.
pub fn piped(
  firing: [u8],
  lines: [Text],
  options: Str = "",
  old_silence: Str = "",
) -> CommandResult {
  scenarios.write_file("alerts", firing)
  scenarios.write_file("old.json", old_silence)
  run_command("{options} alerts", input: lines.join("\n") + each("\n", ""))
}

pub fn silence_text(matchers: Str) -> Text {
  "matchers: {matchers}\nduration: 1h0m0s\ncomment: c\n"
}

pub const up = "\u{1b}[A"
pub const backspace = "\u{7f}"
pub const control_c = "\u{3}"
pub const control_d = "\u{4}"
pub const control_u = "\u{15}"

pub fn screen(app: HostProcess) -> Text {
  var pane = tui.Pane.new(100, 30, 0)
  _ = pane.push(app.terminal_output().bytes)
  pane.frame(0).text().trim_end()
}

// Types the keys, and waits for the screen to end with the text.
pub fn press(app: HostProcess, keys: Str, ending: Str) {
  app.type_text(keys)
  _ = becomes_true(1s, () => screen(app).ends_with(ending))
  expect screen(app).last_bytes(ending.size) == ending
}

// Types the line, and waits for an answer of any kind.
pub fn type_line(app: HostProcess, line: Str) {
  size = app.terminal_output().size
  app.type_text(line + "\r")
  expect becomes_true(1s, () => app.terminal_output().size > size or app.exit_code() is not none)
}

// The editor reads Ctrl-C as a key. Without one, the terminal sends a signal.
pub fn press_control_c(app: HostProcess, can_edit: Bool) {
  if can_edit { app.type_text(control_c) } else { app.signal(:int) }
  press(app, "", "\nmatcher>")
}

// Returns once the first prompt is on the screen.
pub fn start_on_terminal(firing: [u8], options: Str = "") -> HostProcess {
  scenarios.write_file("alerts", firing)
  app = start_command("{options} alerts", has_piped_output: true, has_terminal: true)
  press(app, "", "matcher>")
  app
}

pub fn with_terminal(firing: [u8], can_edit: Bool, scene: fn(HostProcess)) {
  term = if can_edit { "TERM=xterm" } else { "TERM=dumb" }
  scenarios.run(main, autostart: false, settings: [term], () => scene(start_on_terminal(firing)))
}

// The lines that lead to each prompt.
pub table Question | lines: List<Text> {
  matcher          | []
  revision         | ["edit 1"]
  duration         | ["done"]
  comment          | ["done", "1h"]
}

// What may be waiting behind a mistake. Each would be accepted at some question.
pub table Waiting | keys: Str {
  matcher         | "a=1\n"
  removal         | "remove 1\n"
  revision        | "edit 1\n"
  undo            | "undo\n"
  done            | "done\n"
  duration        | "9m\n"
  comment         | "stale\n"
  blank           | "\n"
  quit            | "quit\n"
  unfinished      | "x"
  erasure         | control_u
}
