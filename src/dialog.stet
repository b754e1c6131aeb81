// Asks for lines and shows the answers. All of it goes to standard error.
import io
import screen_io
import terminal
import extra/prompt
import extra/term_ui as ui
import extra/tui
import ./alerts { Alert }
import ./completion
import ./workbench { Workbench }

pub type Answer = line(Text) | not_text | canceled | ended

pub unique type Dialog {
  pub readonly is_interactive: Bool,
  reader: io.Reader,
  matcher_input: prompt.Input,
}

pub fn Dialog.new() -> Dialog {
  Dialog {
    is_interactive: Terminal.is_terminal(:input),
    reader: io.stdin(),
    matcher_input: prompt.Input.new("", []),
  }
}

pub fn Dialog.ask(edit self, bench: Workbench, firing: [Alert]) -> Answer {
  if not @is_interactive { return @read_plain_line() }
  @ask_with_editor(bench, firing) catch terminal.NoTerminal(_) {
    _ = Stderr.write(bench.label().bytes)
    @read_plain_line()
  }
}

fn Dialog.read_plain_line(edit self) -> Answer {
  bytes = @reader.read_line() else return :ended
  :line(bytes.utf8() else return :not_text)
}

fn Dialog.ask_with_editor(edit self, bench: Workbench, firing: [Alert]) -> Answer {
  // Durations and comments are kept out of the matchers' history.
  var other_input = prompt.Input.new("", [])
  edit input = if bench.takes_matchers() { @matcher_input } else { other_input }
  input.label = [tui.Run { text: bench.label(), style: tui.Style { bold: true } }]
  input.set_text(bench.draft())
  typed = terminal.prompt(screen => with screen_io.ScreenIo = screen {
    input.read(
      complete: before => complete(bench, firing, before),
      validate: (before, after) => validate(bench, before + after),
    )
  })

  match typed {
    :text(line) => :line(line)
    :interrupted => :canceled
    :eof => :ended
  }
}

fn complete(bench: Workbench, firing: [Alert], before: Str) -> ui.Completions {
  if bench.takes_matchers() {
    completion.complete(firing, before)
  } else {
    ui.no_completions(before)
  }
}

// Tries the line on a copy, so that one with a mistake stays in the editor to be corrected.
fn validate(take trial: Workbench, line: Str) -> ui.Validation {
  _ = trial.enter(line) catch refusal { return :invalid(refusal.message) }
  :valid
}

pub fn show(lines: [Text]) { io.print_error(lines.join("\n")) }
