// silence [--json --author NAME [--start TIME]] [--from FILE] ALERTS
//
// Loads the files that the command line names, holds the conversation, and writes the finished
// silence to standard output.
import cli
import io
import screen_io
import system
import terminal
import ./command_line { Options }
import ./conversation { Abandoned, ScriptMistake, converse }
import ./dialog
import ./dialog/interrupts
import ./json_files { Unreadable }
import ./workbench { Posting }

// Standard output gets one silence at most, and it's the one that the conversation ended with.
// The other exceptions are for --help and the line editor.
claim never uses Stdout except [
  io.write_stdout,
  cli.read,
  cli.report,
  terminal.prompt,
  screen_io.ScreenIo,
]

claim before io.write_stdout(bytes) {
  io.write_stdout.calls.size == 0
    and last converse returned silence
    and bytes == silence.written().bytes
}

// The silence was finished, but standard output didn't take it.
data Unwritten { cause: io.Error }

fn run(options: Options, posting: Posting?) {
  firing = options.load_alerts()
  loaded = options.load_matchers()
  silence = interrupts.uninterrupted(signals => converse(firing, loaded, posting, signals))
  io.write_stdout(silence.written()) catch e {
    dialog.show([silence.written().trim_end()])  // So that the work isn't lost.
    fail Unwritten { cause: e }
  }
}

fn report_error(exit_code: u8, message: Str) -> u8 {
  io.report(exit_code, "silence: {system.unquoted_line(message)}")
}

fn main() -> u8 {
  options = cli.read<Options>("silence", reject_repeats: true) catch e { return cli.report(e) }
  posting = options.posting() catch e { return cli.report(e) }
  run(options, posting) catch failure {
    return match failure {
      Abandoned(_) | screen_io.Interrupted(_) => report_error(1, "no silence was written")
      ScriptMistake(e) => report_error(1, "line {e.line_number}: {e.refusal.message}")
      Unreadable(e) => report_error(2, e.message)
      io.Error(e) => report_error(2, "{e}")
      system.FsError(e) => report_error(2, "the terminal failed: {e}")
      Unwritten(e) => report_error(3, "the silence above wasn't written: {e.cause.text()}")
    }
  }

  0
}
