// Leaving by `quit` or at the end of the input, and backing out with Ctrl-C.
import tasks
import unix
import server/scenarios { CommandResult, becomes_true, start_command }
import ../commands
import ../main {
  Question, Waiting, control_c, control_d, piped, press, press_control_c, screen, silence_text,
  start_on_terminal, type_line, with_terminal, with_tool,
}
import ./model { Rule }
import ./samples { billing_and_search_alerts, empty_zone_alerts, example_alerts, greeting }

test "help lists the commands, and quit leaves" with scenarios {
  with_tool(() => {
    help = commands.help().join("\n")
    expect help.contains("\n  undo ")
    expect piped(example_alerts, ["help", "quit", "show"]) == CommandResult {
      exit_code: 1,
      stderr: "{greeting}{help}\nsilence: no silence was written\n",
    }
  })
}

test "quit leaves at the duration and comment questions" with scenarios {
  (options, typed) = each(
    ("", "1h\nquit"),
    ("--json --author oncall --start 2099-01-07T22:00:00Z", "1h\n  quit "),
    ("", "quit\n1h\nwhy"),
  )

  with_tool(() => {
    outcome = piped(billing_and_search_alerts, ["service=billing", "done", typed], options)
    expect (outcome.exit_code, outcome.stdout) == (1, "")
    expect outcome.stderr.ends_with("alerts.\nsilence: no silence was written\n")
  })
}

test "quit isn't taken as the comment, whatever spaces are around it" with scenarios {
  with_tool(() => {
    outcome = piped(empty_zone_alerts, ["service=billing", "done", "1h", "\u{a0}quit\u{3000}"])
    expect (outcome.exit_code, outcome.stdout) == (1, "")
    expect outcome.stderr.contains("no silence was written")
  })
}

test "a comment can begin with quit, and a script's last line needs no line break" with scenarios {
  with_tool(() => {
    outcome = piped(example_alerts, ["service=billing", "done", "1h", "quit paging"])
    expect (outcome.exit_code, outcome.stdout)
      == (0, "matchers: service=billing\nduration: 1h0m0s\ncomment: quit paging\n")
  })
}

test "input that ends early writes nothing" with scenarios {
  with_tool(() => {
    lines: List<Text> = ["host=db-1", "done", "2h"]
    outcome = piped(example_alerts, lines[..each(0..=3)])
    expect (outcome.exit_code, outcome.stdout) == (1, "")
  })
}

test "on any terminal, input that ends in mid-line doesn't enter that line" (
  can_edit: Bool,
  question: Question,
  answer: Waiting,
) with scenarios {
  lead = "host=db-1\n" + question.lines.map(line => "{line}\n").join("")
  with_terminal(example_alerts, can_edit, app => {
    app.type_text(lead + answer.keys.trim_end())
    _ = tasks.sleep(1s)
    size = app.terminal_output().size
    app.close_input()
    expect (app.wait_for_exit(1s), app.stdout()) == (1, "")

    // There's no preview, refusal or further question.
    ending = app.terminal_output()[size..]
    expect ending.count("> ") <= if can_edit { 1 } else { 0 }  // The editor reprints its line.
    expect not ending.contains("Mutes") and ending.contains("no silence was written")
  })
}

test "Ctrl-C stops a script, and writes nothing" with scenarios {
  with_tool(() => {
    scenarios.write_file("alerts", example_alerts)
    app = start_command("alerts")
    app.type_text("host=db-1\ndone\n1h\n")
    expect becomes_true(1s, () => app.stderr().contains("Mutes"))
    app.signal(:int)
    expect (app.wait_for_exit(1s), app.stdout()) == (130, "")
  })
}

test "Ctrl-C backs out of a question, and Ctrl-D leaves" with scenarios {
  with_tool(() => {
    app = start_on_terminal(example_alerts)
    press(app, "host=db-1\r", "alerts.\nmatcher>")
    press(app, "edit 1\r", "edit 1> host=db-1")
    press(app, "0{control_c}", "\nmatcher>")
    press(app, "done\r", "duration>")
    press(app, control_c, "\nmatcher>")
    press(app, "show\r", "1. host=db-1\nMutes 1 of 5 firing alerts.\nmatcher>")
    app.type_text(control_d)
    expect (app.wait_for_exit(1s), app.stdout()) == (1, "")
  })
}

test "Ctrl-C backs out on a terminal that can't edit, too" with scenarios {
  with_terminal(example_alerts, can_edit: false, app => {
    press(app, "host=db-1\n", "alerts.\nmatcher>")
    press(app, "done\n", "duration>")
    press_control_c(app, can_edit: false)
    expect not screen(app).contains("may be missing")  // The preview was a short one.
    press(app, "show\n", "1. host=db-1\nMutes 1 of 5 firing alerts.\nmatcher>")
  })
}

// One that's pressed just before a question begins can be delivered just after.
test "a Ctrl-C that reaches the line editor as a signal keeps the matchers" with scenarios {
  with_terminal(example_alerts, can_edit: true, app => {
    press(app, "host=db-1\rdo", "matcher> do")
    app.signal(:int)
    press(app, "ne\r", "show repeats the preview.\nduration>")
    press(app, "1h\r", "comment>")
    app.type_text("c\r")
    expect (app.wait_for_exit(1s), app.stdout()) == (0, silence_text("host=db-1"))
  })
}

test "other signals end the line editor, and nothing is written" with scenarios {
  with_terminal(example_alerts, can_edit: true, app => {
    press(app, "host=db-1\rdone\r1h\rc", "comment> c")
    (signal, code) = each((unix.SignalKind.term, 143), (:hup, 129), (:quit, 131))
    app.signal(signal)
    expect (app.wait_for_exit(1s), app.stdout()) == (code, "")
    expect screen(app).ends_with("no silence was written")
  })
}

test "at a plain prompt, what comes straight after Ctrl-C is for the next question" with scenarios {
  is_leaving = each(false, true)
  with_terminal(example_alerts, can_edit: false, app => {
    press(app, "host=db-1\ndone\n1h\n", "comment>")
    app.signal(:int)
    if is_leaving { app.close_input() } else { app.type_text("zone!=east\ndone\n1h\nc\n") }
    expect (app.wait_for_exit(1s), app.stdout())
      == if is_leaving { (1, "") } else { (0, silence_text("host=db-1, zone!=east")) }
    expect screen(app).cut_text("comment>").1 is some(rest) and rest.contains("matcher>")
  })
}

// A matcher is added, and then a question is given up, perhaps after an answer that's refused.
data Detour { added: Rule, question: Question, has_mistake: Bool }
type Detours = List<Detour> where it.size <= 8  // `screen` replays all the output at each key.

test "on any terminal, no mistake or Ctrl-C loses a matcher" (can_edit: Bool, detours: Detours)
    with scenarios {
  with_terminal(example_alerts, can_edit, app => {
    var typed: List<Text> = ["host=db-1"]
    press(app, "host=db-1\r", "alerts.\nmatcher>")
    for detour in detours {
      typed.push(detour.added.typed())
      for line in [detour.added.typed()] + detour.question.lines { type_line(app, line) }
      if detour.has_mistake {
        type_line(app, if detour.question is :comment { " " } else { "!" })
      }

      press_control_c(app, can_edit)
    }

    for line in ["done", "1h", "c"] { type_line(app, line) }
    expect (app.wait_for_exit(1s), app.stdout()) == (0, silence_text(typed.join(", ")))
  })
}
