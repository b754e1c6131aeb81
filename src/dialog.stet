// Asks for lines and shows the answers. All that it shows goes to standard error.
//
// A line comes from a pipe, the line editor or a plain prompt, and the last two have modules of
// their own in dialog/. Input that's been read ahead waits in `reader` for a pipe or a plain
// prompt, and in `waiting.Backlog` for the editor.
import io
import sockets
import terminal
import unix
import ./alerts { Alert }
import ./dialog/interrupts { Interrupts }
import ./dialog/line_editor { LineEditor }
import ./dialog/plain_prompt
import ./dialog/waiting { Backlog }
import ./workbench { Refusal, Workbench }

pub type Answer =
  | line(Text)
  | refused(Refusal)  // A line came, but not as whole text.
  | canceled          // Ctrl-C backed out.
  | ended             // There are no more lines.

pub fn Answer.of(line: [u8]) -> Answer {
  :line(line.utf8() else return :refused(Refusal { message: "the line isn't UTF-8" }))
}

pub unique type Dialog {
  pub readonly is_interactive: Bool,
  reader: io.Reader,
  editor: LineEditor,
  control_c: Interrupts,
}

pub fn Dialog.new(signals: sockets.SignalQueue) -> Dialog {
  Dialog {
    is_interactive: Terminal.is_terminal(:input),
    reader: io.stdin(),
    editor: LineEditor(),
    control_c: Interrupts(signals),
  }
}

pub fn Dialog.ask(edit self, bench: Workbench, firing: [Alert]) -> Answer {
  if @is_interactive { @ask_on_terminal(bench, firing) } else { @read_from_pipe() }
}

// A script gets no prompt. Its lines can be of any length, and the last needs no line break.
fn Dialog.read_from_pipe(edit self) -> Answer { Answer.of(@reader.read_line() else return :ended) }

fn Dialog.ask_on_terminal(edit self, bench: Workbench, firing: [Alert]) -> Answer {
  // The editor's `terminal.prompt` ends the program at any signal that it catches. It starts and
  // finishes in the normal mode, where Ctrl-C is one.
  with Signals = interrupts.ExceptControlC {} {
    @editor.ask(@control_c, bench, firing) catch terminal.NoTerminal(_) {
      plain_prompt.ask(edit @reader, @control_c, bench.label())
    }
  }
}

pub fn Dialog.show_preview(edit self, lines: [Text]) {
  claim show(lines) called

  @control_c.note_preview(lines)
  show(lines)
}

// Reports a refusal on a terminal, where the user can try again. The line editor reports most of
// its own before they get this far.
pub fn Dialog.show_refusal(edit self, refusal: Refusal) {
  has_dropped = plain_prompt.clear(edit @reader)

  // In its normal mode, a terminal holds back a line with no Enter, which would begin the next one.
  mode = set_input_mode(:raw)
  report = waiting.drop_behind(refusal, has_dropped)
  _ = set_input_mode(mode)
  show(report)
}

// Returns the mode that it replaced.
fn set_input_mode(mode: unix.InputMode) -> unix.InputMode {
  match Terminal.set_input_mode(mode) {
    :done(previous) => previous
    :failed(e) => fail e
  }
}

pub fn show(lines: [Text]) { io.print_error(lines.join("\n")) }
