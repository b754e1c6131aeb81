// Asks for lines and shows the answers. All of it goes to standard error.
import io
import screen_io
import sockets
import tasks
import terminal
import unix
import extra/prompt
import extra/term_ui as ui
import extra/tui
import ./alerts { Alert }
import ./commands
import ./completion
import ./waiting
import ./workbench { Refusal, Workbench }

pub type Answer = line(Text) | not_text | too_long | canceled | ended

pub unique type Dialog {
  pub readonly is_interactive: Bool,
  interrupts: read sockets.SignalQueue,  // Each Ctrl-C that's pressed outside the line editor.
  reader: io.Reader,
  matcher_input: prompt.Input,
  typed_ahead: Answer? = none,  // What came so soon after a Ctrl-C that it was read along with it.
  has_shown_long_preview: Bool = false,
}

pub fn Dialog.new(interrupts: sockets.SignalQueue) -> Dialog {
  Dialog {
    is_interactive: Terminal.is_terminal(:input),
    interrupts,
    reader: io.stdin(),
    matcher_input: prompt.Input.new("", []),
  }
}

// Whether Ctrl-C only backs out. It also ends the other programs in a pipeline, so if one of those
// shows the prompts, there would be nobody left to ask.
fn survives_control_c() -> Bool {
  Terminal.is_terminal(:input) and Terminal.is_terminal(:error)
}

// Runs a conversation, so that a Ctrl-C between its questions, as in a long preview, can't end it.
pub fn uninterrupted<R: Owned, E>(converse: fn(sockets.SignalQueue) -> R fails E) -> R {
  sockets.receive_signals(if survives_control_c() { [:int] } else { [] }, converse)
}

pub fn Dialog.ask(edit self, bench: Workbench, firing: [Alert]) -> Answer {
  if not @is_interactive { return @read_plain_line() }

  if @take_interrupts() {
    waiting.forget()  // As the terminal has done with what was typed before the Ctrl-C.
    show([missing_warning])
  }

  @ask_with_editor(bench, firing) catch terminal.NoTerminal(_) { @ask_plainly(bench.label()) }
}

// Returns whether Ctrl-C was pressed since this was last asked.
fn Dialog.take_interrupts(self) -> Bool {
  var is_interrupted = false
  while @interrupts.next(wait: 0s) is not none { is_interrupted = true }
  is_interrupted
}

// When Ctrl-C is a signal, the terminal discards what it has yet to show.
const missing_warning: Text = "After that Ctrl-C, some lines above may be missing. "
  + "At the matcher prompt, show repeats the preview."

// About a screenful, which any terminal shows at once.
const max_short_preview_bytes = 2000

pub fn Dialog.show_preview(edit self, lines: [Text]) {
  claim show(lines) called

  if lines.sum(line => line.size) > max_short_preview_bytes { @has_shown_long_preview = true }
  show(lines)
}

// Without the editor, Ctrl-C arrives as a signal.
fn Dialog.ask_plainly(edit self, label: Str) -> Answer {
  _ = Stderr.write(label.bytes)
  @typed_ahead.take() else @read_until_control_c()
}

type Reading = answered(Answer) | failed(io.Error)

fn Dialog.read_until_control_c(edit self) -> Answer {
  interrupts = @interrupts
  (reading, signal) = tasks.race(
    () => Reading.answered(@read_plain_line()) catch e { Reading.failed(e) },
    () => interrupts.next(),
  )

  is_interrupted = signal is not none or @take_interrupts()
  match reading {
    :answered(answer) if not is_interrupted => return answer
    // A terminal discards what was typed before Ctrl-C, so this is for the next question.
    :answered(answer) => @typed_ahead = answer
    // A new reader forgets any part of a line that Ctrl-D had sent.
    :failed(e) if e.reason is :canceled => @reader = io.stdin()
    :failed(e) => fail e
  }

  _ = Stderr.write("\n".bytes)

  // Nothing says when the terminal has caught up, so it may still have been showing that preview.
  if @has_shown_long_preview { show([missing_warning]) }
  :canceled
}

fn Dialog.read_plain_line(edit self) -> Answer {
  if @is_interactive and not @wait_for_enter() { return :ended }
  bytes = @reader.read_line() else return :ended
  if @is_interactive and bytes.size > waiting.max_line_bytes { return :too_long }
  :line(bytes.utf8() else return :not_text)
}

// Returns false if the input ends first. Ctrl-D sends part of a line, and a second ends the input.
fn Dialog.wait_for_enter(edit self) -> Bool {
  while not @reader.buffered().has('\n') {
    size = @reader.buffered().size
    if @reader.fill(size + 1) == size { return false }
  }

  true
}

// Drops all that has been typed on the terminal and not yet taken as an answer. Returns whether
// there was any.
pub fn Dialog.drop_waiting(edit self) -> Bool {
  var has_dropped = not @reader.buffered().is_empty()
  @reader.skip(@reader.buffered().size)

  // In its normal mode, a terminal holds back a line with no Enter, which would begin the next one.
  mode = set_input_mode(:raw)
  if waiting.drop() { has_dropped = true }
  _ = set_input_mode(mode)
  has_dropped
}

pub fn refusal_lines(refusal: Refusal, has_dropped: Bool) -> List<Text> {
  if not has_dropped { return [refusal.message] }
  [refusal.message, "What was typed or pasted after that line was dropped."]
}

// Returns the mode that it replaced.
fn set_input_mode(mode: unix.InputMode) -> unix.InputMode {
  match Terminal.set_input_mode(mode) {
    :done(previous) => previous
    :failed(e) => fail e
  }
}

fn Dialog.ask_with_editor(edit self, bench: Workbench, firing: [Alert]) -> Answer {
  // Durations and comments are kept out of the matchers' history.
  var other_input = prompt.Input.new("", [])
  edit input = if bench.takes_matchers() { @matcher_input } else { other_input }
  input.label = [tui.Run { text: bench.label(), style: tui.Style { bold: true } }]
  input.set_text(bench.draft())
  terminal.prompt(screen => {
    with screen_io.ScreenIo = screen { screen_io.ScreenIo.hold() }  // This sets a raw mode.
    if not waiting.check() { return Answer.too_long }
    typed = with Stdin = waiting.Replay {}, screen_io.ScreenIo = screen {
      input.read(
        complete: before => complete(bench, firing, before),
        validate: (before, after) => validate(bench, before + after),
      )
    }

    match typed {
      :text(line) => :line(line)
      :interrupted => :canceled
      :eof => :ended
    }
  })
}

fn complete(bench: Workbench, firing: [Alert], before: Str) -> ui.Completions {
  if not bench.takes_matchers() { return ui.no_completions(before) }
  labels = completion.complete(firing, before)
  needs_number = bench.stage is :adding and commands.split(before) is some((:revise | :remove, ""))
  if needs_number and labels.candidates.is_empty() {
    return ui.Completions { start: before.size, candidates: [" "] }
  }

  labels
}

// Tries the line on a copy, so that one with a mistake stays in the editor to be corrected.
// What's waiting behind a mistake is dropped, or the editor would add it to the line. If the
// terminal fails meanwhile, its next read says so.
fn validate(take trial: Workbench, line: Str) -> ui.Validation {
  reply = trial.enter(line, Clock.now()) catch refusal {
    has_dropped = waiting.drop() catch _ { false }
    return :invalid(refusal_lines(refusal, has_dropped).join("\n"))
  }

  // This is the last moment in raw mode. What follows the final line is left for the shell.
  if not reply.is_last() {
    waiting.read_ahead(next => {
      (not trial.enter(trial.draft() + next, Clock.now()).is_last()) catch _ { false }
    }) catch _ {}
  }

  :valid
}

pub fn show(lines: [Text]) { io.print_error(lines.join("\n")) }
