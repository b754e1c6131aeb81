// Asks with the line editor, which has completion and history. The terminal is in a raw mode while
// a question is open, and in its normal mode between questions, where it may cut a long line.
// What's been read ahead is in `waiting.Backlog`.
import screen_io
import terminal
import extra/prompt
import extra/term_ui as ui
import extra/tui
import ../alerts { Alert }
import ../commands
import ../completion
import ../dialog { Answer }
import ../workbench { Workbench }
import ./interrupts { Interrupts }
import ./waiting { Backlog }

pub type LineEditor { matcher_input: prompt.Input }

pub fn LineEditor.new() -> LineEditor { LineEditor { matcher_input: prompt.Input.new("", []) } }

// Fails with `terminal.NoTerminal` if this terminal can't run the editor.
pub fn LineEditor.ask(
  edit self,
  control_c: Interrupts,
  bench: Workbench,
  firing: [Alert],
) -> Answer {
  // Durations and comments are kept out of the matchers' history.
  var other_input = prompt.Input.new("", [])
  edit input = if bench.takes_matchers() { @matcher_input } else { other_input }
  input.label = [tui.Run { text: bench.label(), style: tui.Style { bold: true } }]
  input.set_text(bench.draft())
  terminal.prompt(screen => {
    with screen_io.ScreenIo = screen { screen_io.ScreenIo.hold() }  // This sets a raw mode.

    // Ctrl-C is a key from here on. Any sooner, another could discard the warning and get none.
    if control_c.take_pending() {
      _ = Backlog.clear()  // As the terminal has done with what was typed before the Ctrl-C.
      _ = Stderr.write("{interrupts.warning}\r\n".bytes)
    }

    // Only the first line that the terminal holds can have been cut. It's checked once the editor
    // could come to it, which isn't yet if the backlog has a line for this question.
    var is_terminal_checked = false
    if not Backlog.has_plain_line() {
      keys = waiting.read_line()
      if waiting.may_be_cut(waiting.without_enter(keys) else keys) {
        return Answer.refused(waiting.too_long)
      }

      Backlog.add(keys)
      is_terminal_checked = true
    }

    typed = with Stdin = waiting.Replay {}, screen_io.ScreenIo = screen {
      input.read(
        complete: before => handle_tab(bench, firing, before),
        validate: (before, after) => handle_enter(bench, before + after, edit is_terminal_checked),
      )
    }

    match typed {
      :text(line) => :line(line)
      :interrupted => :canceled
      :eof => :ended
    }
  })
}

// Tries the line on a copy of the workbench, so that one with a mistake stays in the editor to be
// corrected. Either way, it deals with what's waiting behind the line. If the terminal fails
// meanwhile, the editor's next read says so.
fn handle_enter(take trial: Workbench, line: Str, edit is_terminal_checked: Bool) -> ui.Validation {
  reply = trial.enter(line, Clock.now()) catch refusal {
    report = waiting.drop_behind(refusal) catch _ { return :invalid(refusal.message) }
    is_terminal_checked = true  // It's empty now.
    return :invalid(report.join("\n"))
  }

  // Reading on would hide a cut line that no check has seen, or play lines ahead of the backlog's.
  if is_terminal_checked and Backlog.is_empty() and not reply.is_last() {
    Backlog.add(read_rest_of_paste(trial) catch _ { [] })
  }

  :valid
}

// A long line that's left in the terminal would be refused at a later question, as one that may
// have been cut. So the rest of a paste is read now, in the raw mode that it came in. Each line is
// played on `trial`, to stop at a mistake or at the conversation's end, and leave what follows that
// end for the shell.
fn read_rest_of_paste(take trial: Workbench) -> List<u8> {
  var paste = List<u8>()
  loop {
    keys = waiting.read_line()
    paste.extend(keys)
    line = waiting.without_enter(keys)?.utf8() else return paste
    reply = trial.enter(trial.draft() + line, Clock.now()) catch _ { return paste }
    if reply.is_last() { return paste }
  }
}

fn handle_tab(bench: Workbench, firing: [Alert], before: Str) -> ui.Completions {
  if not bench.takes_matchers() { return ui.no_completions(before) }
  labels = completion.complete(firing, before)

  // A tab may come between a command and its number, but the editor never types one. Without this
  // space in its place, `remove`, Tab and `1` would be `remove1`. A label such as `editor` wins.
  if labels.candidates.is_empty() and awaits_number(bench, before) {
    return ui.Completions { start: before.size, candidates: [" "] }
  }

  labels
}

fn awaits_number(bench: Workbench, before: Str) -> Bool {
  bench.stage is :adding
    and commands.split(before) is some((command, ""))
    and command.takes_number()
}
