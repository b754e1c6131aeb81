// Asks for lines and shows the answers. All of it goes to standard error.
import io
import screen_io
import sockets
import tasks
import terminal
import unix
import extra/prompt
import extra/term_ui as ui
import extra/tui
import ./alerts { Alert }
import ./completion
import ./workbench { Refusal, Workbench }

pub type Answer = line(Text) | not_text | canceled | ended

pub unique type Dialog {
  pub readonly is_interactive: Bool,
  reader: io.Reader,
  matcher_input: prompt.Input,
  typed_ahead: Answer? = none,  // What came so soon after a Ctrl-C that it was read along with it.
}

pub fn Dialog.new() -> Dialog {
  Dialog {
    is_interactive: Terminal.is_terminal(:input),
    reader: io.stdin(),
    matcher_input: prompt.Input.new("", []),
  }
}

// Whether Ctrl-C only backs out. It also ends the other programs in a pipeline, so if one of those
// shows the prompts, there would be nobody left to ask.
fn survives_control_c() -> Bool {
  Terminal.is_terminal(:input) and Terminal.is_terminal(:error)
}

// Runs a conversation, so that a Ctrl-C between its questions, as in a long preview, can't end it.
pub fn uninterrupted<R, E>(converse: fn() -> R fails E) -> R {
  if survives_control_c() { sockets.ignore_signals([:int], converse) } else { converse() }
}

pub fn Dialog.ask(edit self, bench: Workbench, firing: [Alert]) -> Answer {
  if not @is_interactive { return @read_plain_line() }
  @ask_with_editor(bench, firing) catch terminal.NoTerminal(_) { @ask_plainly(bench.label()) }
}

// Without the editor, Ctrl-C arrives as a signal.
fn Dialog.ask_plainly(edit self, label: Str) -> Answer {
  sockets.receive_signals(if survives_control_c() { [:int] } else { [] }, interrupts => {
    _ = Stderr.write(label.bytes)
    @typed_ahead.take() else @read_until_control_c(interrupts)
  })
}

type Reading = answered(Answer) | failed(io.Error)

fn Dialog.read_until_control_c(edit self, interrupts: sockets.SignalQueue) -> Answer {
  (reading, signal) = tasks.race(
    () => Reading.answered(@read_plain_line()) catch e { Reading.failed(e) },
    () => interrupts.next(),
  )

  is_interrupted = signal is not none or interrupts.next(wait: 0s) is not none
  match reading {
    :answered(answer) if not is_interrupted => return answer
    // A terminal discards what was typed before Ctrl-C, so this is for the next question.
    :answered(answer) => @typed_ahead = answer
    // A new reader forgets any part of a line that Ctrl-D had sent.
    :failed(e) if e.reason is :canceled => @reader = io.stdin()
    :failed(e) => fail e
  }

  _ = Stderr.write("\n".bytes)
  :canceled
}

fn Dialog.read_plain_line(edit self) -> Answer {
  bytes = @reader.read_line() else return :ended
  :line(bytes.utf8() else return :not_text)
}

// A long paste reaches the program in pieces. A pause this long is taken as its end.
const paste_pause = 50ms

// Drops all that has been typed on the terminal and not yet taken as an answer. Returns whether
// there was any.
pub fn Dialog.drop_waiting(edit self) -> Bool {
  var has_dropped = not @reader.buffered().is_empty()
  @reader.skip(@reader.buffered().size)

  // In its normal mode, a terminal holds back a line with no Enter, which would begin the next one.
  mode = set_input_mode(:raw)
  if drop_until_pause() { has_dropped = true }
  _ = set_input_mode(mode)
  has_dropped
}

// Returns whether there was anything to drop.
fn drop_until_pause() -> Bool {
  var has_dropped = false
  while drop_piece() { has_dropped = true }
  has_dropped
}

pub fn refusal_lines(refusal: Refusal, has_dropped: Bool) -> List<Text> {
  if not has_dropped { return [refusal.message] }
  [refusal.message, "What was typed or pasted after that line was dropped."]
}

// Returns the mode that it replaced.
fn set_input_mode(mode: unix.InputMode) -> unix.InputMode {
  match Terminal.set_input_mode(mode) {
    :done(previous) => previous
    :failed(e) => fail e
  }
}

// Returns false if nothing came in time.
fn drop_piece() -> Bool {
  // The last side starts first, so even a busy machine can't end the pause before the read is
  // tried.
  (_, reading) = tasks.race(() => tasks.sleep(paste_pause), () => Stdin.read(4096))
  if reading is :failed(e) { fail e }
  reading is :ok(_)
}

fn Dialog.ask_with_editor(edit self, bench: Workbench, firing: [Alert]) -> Answer {
  // Durations and comments are kept out of the matchers' history.
  var other_input = prompt.Input.new("", [])
  edit input = if bench.takes_matchers() { @matcher_input } else { other_input }
  input.label = [tui.Run { text: bench.label(), style: tui.Style { bold: true } }]
  input.set_text(bench.draft())
  typed = terminal.prompt(screen => with screen_io.ScreenIo = screen {
    input.read(
      complete: before => complete(bench, firing, before),
      validate: (before, after) => validate(bench, before + after),
    )
  })

  match typed {
    :text(line) => :line(line)
    :interrupted => :canceled
    :eof => :ended
  }
}

fn complete(bench: Workbench, firing: [Alert], before: Str) -> ui.Completions {
  if bench.takes_matchers() {
    completion.complete(firing, before)
  } else {
    ui.no_completions(before)
  }
}

// Tries the line on a copy, so that one with a mistake stays in the editor to be corrected.
// What's waiting behind a mistake is dropped, or the editor would add it to the line.
fn validate(take trial: Workbench, line: Str) -> ui.Validation {
  _ = trial.enter(line, Clock.now()) catch refusal {
    // If the terminal has failed, the editor's next read ends the question.
    has_dropped = drop_until_pause() catch _ { false }
    return :invalid(refusal_lines(refusal, has_dropped).join("\n"))
  }

  :valid
}

pub fn show(lines: [Text]) { io.print_error(lines.join("\n")) }
