// The options, and what's in the files that they name.
import cli
import system
import ./alertmanager
import ./alerts { Alert }
import ./json_files
import ./matchers { Matcher }
import ./schedule
import ./silences { Comment }
import ./workbench { Posting }

// Builds a silence at a prompt, with a preview of which firing alerts it would mute.
pub data Options {
  alerts: cli.File,  // the firing alerts, in JSON: [{"labels": {"host": "db-1"}}]
  from: cli.File?,   // start with the matchers of this silence, in Alertmanager's JSON
  json: Bool,        // write one line of JSON, to post to Alertmanager's /api/v2/silences
  author: Text?,     // who the silence is by, which --json needs
  start: Text?,      // with --json, start at a time such as 2099-01-07T22:00:00+01:00, and not now
}

Options is cli.Cli {
  alerts as "ALERTS"
  from as "--from FILE"
  author as "--author NAME"
  start as "--start TIME"
}

fn invalid(message: LogLine) -> cli.Error { cli.invalid("silence", message) }

// Returns none unless the silence is for Alertmanager.
pub fn Options.posting(self) -> Posting? {
  if not @json {
    if @author is none and @start is none { return none }
    fail invalid("--author and --start need --json")
  }

  name = @author else fail invalid("--json needs --author")
  author =
    read_author(name) else fail invalid("--author has to be a name, in one line of plain text")
  text = @start else return Posting { author, start: none }
  start = schedule.read_start(text) else fail invalid(bad_start_message)
  Posting { author, start }
}

const bad_start_message: LogLine =
  "--start has to be a real time from 1970 to 9999, written like 2099-01-07T22:00:00+01:00"

// An argument has escapes for bytes that aren't UTF-8, which a comment can't have.
fn read_author(argument: Str) -> Comment? {
  name = try system.raw_name_bytes(argument).into_text()
  Comment.of(name.trim())
}

pub fn Options.load_alerts(self) -> List<Alert> { alerts.read(json_files.contents(@alerts)) }

// Returns the matchers that the conversation starts with.
pub fn Options.load_matchers(self) -> List<Matcher> {
  file = @from else return []
  alertmanager.read(json_files.contents(file))
}
