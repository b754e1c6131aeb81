// silence [--json --author NAME [--start TIME]] [--from FILE] ALERTS
//
// Loads the firing alerts, passes each typed line to the workbench, and writes the finished silence
// to standard output.
import cli
import io
import screen_io
import sockets
import system
import terminal
import ./alertmanager
import ./alerts { Alert }
import ./commands
import ./dialog { Dialog }
import ./json_files { Unreadable }
import ./matchers { Matcher }
import ./preview
import ./schedule
import ./silences { Comment, Silence }
import ./waiting
import ./workbench { Posting, Refusal, Reply, Workbench }

// Standard output gets one silence at most, and it's the one that the conversation ended with.
// The other exceptions are for --help and the line editor.
claim never uses Stdout except [
  io.write_stdout,
  cli.read,
  cli.report,
  terminal.prompt,
  screen_io.ScreenIo,
]

claim before io.write_stdout(bytes) {
  io.write_stdout.calls.size == 0
    and last converse returned silence
    and bytes == silence.written().bytes
}

// Builds a silence at a prompt, with a preview of which firing alerts it would mute.
data Options {
  alerts: cli.File,  // the firing alerts, in JSON: [{"labels": {"host": "db-1"}}]
  from: cli.File?,   // start with the matchers of this silence, in Alertmanager's JSON
  json: Bool,        // write one line of JSON, to post to Alertmanager's /api/v2/silences
  author: Text?,     // who the silence is by, which --json needs
  start: Text?,      // with --json, start at a time such as 2099-01-07T22:00:00+01:00, and not now
}

Options is cli.Cli {
  alerts as "ALERTS"
  from as "--from FILE"
  author as "--author NAME"
  start as "--start TIME"
}

fn invalid(message: LogLine) -> cli.Error { cli.invalid("silence", message) }

// Returns none unless the silence is for Alertmanager.
fn Options.posting(self) -> Posting? {
  if not @json {
    if @author is none and @start is none { return none }
    fail invalid("--author and --start need --json")
  }

  name = @author else fail invalid("--json needs --author")
  author =
    read_author(name) else fail invalid("--author has to be a name, in one line of plain text")
  text = @start else return Posting { author, start: none }
  start = schedule.read_start(text) else fail invalid(bad_start_message)
  Posting { author, start }
}

const bad_start_message: LogLine =
  "--start has to be a real time from 1970 to 9999, written like 2099-01-07T22:00:00+01:00"

// An argument has escapes for bytes that aren't UTF-8, which a comment can't have.
fn read_author(argument: Str) -> Comment? {
  name = try system.raw_name_bytes(argument).into_text()
  Comment.of(name.trim())
}

// The user left before the silence was finished.
data Abandoned {}

// A script can't correct a line that's refused.
data ScriptMistake { line_number: Int, refusal: Refusal }

// The silence was finished, but standard output didn't take it.
data Unwritten { cause: io.Error }

const too_long_message: Text = "that line is over {waiting.max_line_bytes.with_commas()} bytes, "
  + "so the terminal may have cut it: use shorter ones"

// Returns none when there are no more lines.
fn take_line(edit asker: Dialog, edit bench: Workbench, firing: [Alert]) -> Reply? {
  claim if fails { identical(bench, old bench) }
  claim bench.posting == old bench.posting
  claim if succeeds {
    last Dialog.ask returned answer
      and if answer is :line(line) {
        last Clock.now returned now
          and workbench.step(old bench, line, now) is some(next)
          and bench == next.bench
          and result == next.reply
      } else {
        bench.matchers == old bench.matchers
          and bench.past() == (old bench).past()
          and result is none | some(:ask)
      }
  }

  match asker.ask(bench, firing) {
    :line(line) => bench.enter(line, Clock.now())
    :not_text => fail Refusal { message: "the line isn't UTF-8" }
    :too_long => fail Refusal { message: too_long_message }
    :canceled => {
      bench.cancel()
      :ask
    }
    :ended => none
  }
}

// Whether the last preview had these matchers. Before the first, there are none.
spec fn is_previewed(matchers: [Matcher]) -> Bool {
  (preview.lines never called and matchers.is_empty())
    or (last preview.lines(previewed, _) returned _ and previewed == matchers)
}

fn converse(
  firing: [Alert],
  loaded: [Matcher],
  posting: Posting?,
  interrupts: sockets.SignalQueue,
) -> Silence {
  // The silence has the matchers that were last previewed, and each preview is shown.
  claim if succeeds {
    last preview.lines(previewed, _) returned _ and previewed == result.matchers
  }

  // The matchers start as those that were loaded. Only a line changes them, and the silence is the
  // one that the last line finished.
  claim before take_line(_, bench, _) {
    is_previewed(bench.matchers)
      and bench.posting == posting
      and if take_line never called { bench.matchers == loaded and bench.past().size == 0 }
  }

  claim before preview.lines(matchers, alerts) {
    identical(alerts, firing)
      and if take_line never called {
        matchers == loaded
      } else {
        last take_line(_, bench, _) returned _ and matchers == bench.matchers
      }
  }

  claim if succeeds {
    last take_line returned some(:finish(silence)) and result == silence
  }

  claim after preview.lines returned lines { Dialog.show_preview(_, lines) called }

  var asker = Dialog(interrupts), bench = Workbench(loaded, posting), line_number = 0
  count = firing.size.with_noun("firing alert", "firing alerts")
  dialog.show(["Loaded {count}. Type a matcher such as service=billing, or help."])
  if not loaded.is_empty() { asker.show_preview(preview.lines(bench.matchers, firing)) }
  loop {
    invariant is_previewed(bench.matchers) and bench.posting == posting

    line_number += 1
    reply = take_line(edit asker, edit bench, firing) catch Refusal(refusal) {
      report_refusal(edit asker, line_number, refusal)
      continue
    }

    match reply else :quit {
      :ask => {}
      :preview => asker.show_preview(preview.lines(bench.matchers, firing))
      :help => dialog.show(commands.help())
      :quit => fail Abandoned {}
      :finish(silence) => return silence
    }
  }
}

// A script can't correct its mistake, and to go on without one of its matchers would mute too much.
// Nor may the rest of a paste go on. The line editor reports most mistakes itself, and keeps them.
fn report_refusal(edit asker: Dialog, line_number: Int, refusal: Refusal) {
  if not asker.is_interactive { fail ScriptMistake { line_number, refusal } }

  // This comes before the message, so that an answer to the message is never dropped.
  has_dropped = asker.drop_waiting()
  dialog.show(dialog.refusal_lines(refusal, has_dropped))
}

fn run(options: Options, posting: Posting?) {
  firing = alerts.read(json_files.contents(options.alerts))
  loaded: List<Matcher> = if options.from is some(file) {
    alertmanager.read(json_files.contents(file))
  } else {
    []
  }

  silence = dialog.uninterrupted(interrupts => converse(firing, loaded, posting, interrupts))
  io.write_stdout(silence.written()) catch e {
    dialog.show([silence.written().trim_end()])  // So that the work isn't lost.
    fail Unwritten { cause: e }
  }
}

fn report_error(exit_code: u8, message: Str) -> u8 {
  io.report(exit_code, "silence: {system.unquoted_line(message)}")
}

fn main() -> u8 {
  options = cli.read<Options>("silence", reject_repeats: true) catch e { return cli.report(e) }
  posting = options.posting() catch e { return cli.report(e) }
  run(options, posting) catch failure {
    return match failure {
      Abandoned(_) | screen_io.Interrupted(_) => report_error(1, "no silence was written")
      ScriptMistake(e) => report_error(1, "line {e.line_number}: {e.refusal.message}")
      Unreadable(e) => report_error(2, e.message)
      io.Error(e) => report_error(2, "{e}")
      system.FsError(e) => report_error(2, "the terminal failed: {e}")
      Unwritten(e) => report_error(3, "the silence above wasn't written: {e.cause.text()}")
    }
  }

  0
}
