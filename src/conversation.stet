// Passes each line from the dialog to the workbench, and shows what comes of it, until a silence is
// finished.
import sockets
import ./alerts { Alert }
import ./commands
import ./dialog { Dialog }
import ./matchers { Matcher }
import ./preview
import ./silences { Silence }
import ./workbench { Posting, Refusal, Reply, Workbench }

// The user left before the silence was finished.
pub data Abandoned {}

// A script can't correct its mistake, and to go on without one of its matchers would mute too much.
pub data ScriptMistake { line_number: Int, refusal: Refusal }

// Returns none when there are no more lines.
fn take_line(edit asker: Dialog, edit bench: Workbench, firing: [Alert]) -> Reply? {
  claim if fails { identical(bench, old bench) }
  claim bench.posting == old bench.posting
  claim if succeeds {
    last Dialog.ask returned answer
      and if answer is :line(line) {
        last Clock.now returned now
          and workbench.step(old bench, line, now) is some(next)
          and bench == next.bench
          and result == next.reply
      } else {
        bench.matchers == old bench.matchers
          and bench.past() == (old bench).past()
          and result is none | some(:ask)
      }
  }

  match asker.ask(bench, firing) {
    :line(line) => bench.enter(line, Clock.now())
    :refused(refusal) => fail refusal
    :canceled => {
      bench.cancel()
      :ask
    }
    :ended => none
  }
}

// Whether the last preview had these matchers. Before the first, there are none.
spec fn is_previewed(matchers: [Matcher]) -> Bool {
  (preview.lines never called and matchers.is_empty())
    or (last preview.lines(previewed, _) returned _ and previewed == matchers)
}

pub fn converse(
  firing: [Alert],
  loaded: [Matcher],
  posting: Posting?,
  signals: sockets.SignalQueue,
) -> Silence {
  // The silence has the matchers that were last previewed, and each preview is shown.
  claim if succeeds {
    last preview.lines(previewed, _) returned _ and previewed == result.matchers
  }

  // The matchers start as those that were loaded. Only a line changes them, and the silence is the
  // one that the last line finished.
  claim before take_line(_, bench, _) {
    is_previewed(bench.matchers)
      and bench.posting == posting
      and if take_line never called { bench.matchers == loaded and bench.past().size == 0 }
  }

  claim before preview.lines(matchers, alerts) {
    identical(alerts, firing)
      and if take_line never called {
        matchers == loaded
      } else {
        last take_line(_, bench, _) returned _ and matchers == bench.matchers
      }
  }

  claim if succeeds {
    last take_line returned some(:finish(silence)) and result == silence
  }

  claim after preview.lines returned lines { Dialog.show_preview(_, lines) called }

  var asker = Dialog(signals), bench = Workbench(loaded, posting), line_number = 0
  count = firing.size.with_noun("firing alert", "firing alerts")
  dialog.show(["Loaded {count}. Type a matcher such as service=billing, or help."])
  if not loaded.is_empty() { asker.show_preview(preview.lines(bench.matchers, firing)) }
  loop {
    invariant is_previewed(bench.matchers) and bench.posting == posting

    line_number += 1
    reply = take_line(edit asker, edit bench, firing) catch Refusal(refusal) {
      if not asker.is_interactive { fail ScriptMistake { line_number, refusal } }
      asker.show_refusal(refusal)
      continue
    }

    match reply else :quit {
      :ask => {}
      :preview => asker.show_preview(preview.lines(bench.matchers, firing))
      :help => dialog.show(commands.help())
      :quit => fail Abandoned {}
      :finish(silence) => return silence
    }
  }
}
