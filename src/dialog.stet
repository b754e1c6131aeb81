// Asks for lines and shows the answers. All of it goes to standard error.
import io
import screen_io
import sockets
import terminal
import unix
import extra/prompt
import extra/term_ui as ui
import extra/tui
import ./alerts { Alert }
import ./commands
import ./completion
import ./dialog/interrupts { Interrupts }
import ./dialog/plain_prompt
import ./dialog/waiting
import ./workbench { Refusal, Workbench }

pub type Answer =
  | line(Text)
  | refused(Refusal)  // A line came, but not as whole text.
  | canceled          // Ctrl-C backed out.
  | ended             // There are no more lines.

pub fn Answer.of(line: [u8]) -> Answer {
  :line(line.utf8() else return :refused(Refusal { message: "the line isn't UTF-8" }))
}

pub unique type Dialog {
  pub readonly is_interactive: Bool,
  reader: io.Reader,  // Standard input, for a pipe or a plain prompt.
  matcher_input: prompt.Input,
  control_c: Interrupts,
}

pub fn Dialog.new(signals: sockets.SignalQueue) -> Dialog {
  Dialog {
    is_interactive: Terminal.is_terminal(:input),
    reader: io.stdin(),
    matcher_input: prompt.Input.new("", []),
    control_c: Interrupts(signals),
  }
}

pub fn Dialog.ask(edit self, bench: Workbench, firing: [Alert]) -> Answer {
  if @is_interactive { @ask_on_terminal(bench, firing) } else { @read_from_pipe() }
}

// A script gets no prompt. Its lines can be of any length, and the last needs no line break.
fn Dialog.read_from_pipe(edit self) -> Answer { Answer.of(@reader.read_line() else return :ended) }

fn Dialog.ask_on_terminal(edit self, bench: Workbench, firing: [Alert]) -> Answer {
  if @control_c.take_pending() {
    waiting.forget()  // As the terminal has done with what was typed before the Ctrl-C.
    show([interrupts.warning])
  }

  @ask_with_editor(bench, firing) catch terminal.NoTerminal(_) {
    plain_prompt.ask(edit @reader, @control_c, bench.label())
  }
}

pub fn Dialog.show_preview(edit self, lines: [Text]) {
  claim show(lines) called

  @control_c.note_preview(lines)
  show(lines)
}

// Drops all that has been typed on the terminal and not yet taken as an answer. Returns whether
// there was any.
pub fn Dialog.drop_waiting(edit self) -> Bool {
  var has_dropped = plain_prompt.clear(edit @reader)

  // In its normal mode, a terminal holds back a line with no Enter, which would begin the next one.
  mode = set_input_mode(:raw)
  if waiting.drop() { has_dropped = true }
  _ = set_input_mode(mode)
  has_dropped
}

pub fn refusal_lines(refusal: Refusal, has_dropped: Bool) -> List<Text> {
  if not has_dropped { return [refusal.message] }
  [refusal.message, "What was typed or pasted after that line was dropped."]
}

// Returns the mode that it replaced.
fn set_input_mode(mode: unix.InputMode) -> unix.InputMode {
  match Terminal.set_input_mode(mode) {
    :done(previous) => previous
    :failed(e) => fail e
  }
}

fn Dialog.ask_with_editor(edit self, bench: Workbench, firing: [Alert]) -> Answer {
  // Durations and comments are kept out of the matchers' history.
  var other_input = prompt.Input.new("", [])
  edit input = if bench.takes_matchers() { @matcher_input } else { other_input }
  input.label = [tui.Run { text: bench.label(), style: tui.Style { bold: true } }]
  input.set_text(bench.draft())
  terminal.prompt(screen => {
    with screen_io.ScreenIo = screen { screen_io.ScreenIo.hold() }  // This sets a raw mode.
    if not waiting.check() { return Answer.refused(waiting.too_long) }
    typed = with Stdin = waiting.Replay {}, screen_io.ScreenIo = screen {
      input.read(
        complete: before => complete(bench, firing, before),
        validate: (before, after) => validate(bench, before + after),
      )
    }

    match typed {
      :text(line) => :line(line)
      :interrupted => :canceled
      :eof => :ended
    }
  })
}

fn complete(bench: Workbench, firing: [Alert], before: Str) -> ui.Completions {
  if not bench.takes_matchers() { return ui.no_completions(before) }
  labels = completion.complete(firing, before)
  needs_number = bench.stage is :adding and commands.split(before) is some((:revise | :remove, ""))
  if needs_number and labels.candidates.is_empty() {
    return ui.Completions { start: before.size, candidates: [" "] }
  }

  labels
}

// Tries the line on a copy, so that one with a mistake stays in the editor to be corrected.
// What's waiting behind a mistake is dropped, or the editor would add it to the line. If the
// terminal fails meanwhile, its next read says so.
fn validate(take trial: Workbench, line: Str) -> ui.Validation {
  reply = trial.enter(line, Clock.now()) catch refusal {
    has_dropped = waiting.drop() catch _ { false }
    return :invalid(refusal_lines(refusal, has_dropped).join("\n"))
  }

  // This is the last moment in raw mode. What follows the final line is left for the shell.
  if not reply.is_last() {
    waiting.read_ahead(next => {
      (not trial.enter(trial.draft() + next, Clock.now()).is_last()) catch _ { false }
    }) catch _ {}
  }

  :valid
}

pub fn show(lines: [Text]) { io.print_error(lines.join("\n")) }
