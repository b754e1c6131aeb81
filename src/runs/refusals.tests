// What follows a refused line, in a script and at each kind of prompt, and lines that are too long.
import tasks
import server/scenarios { CommandResult, run_command }
import ../main {
  Question, Waiting, backspace, control_u, piped, press, screen, silence_text, with_terminal,
  with_tool,
}
import ./samples { billing_and_search_alerts, empty_zone_alerts, example_alerts, greeting }

test "a script stops at its first mistake" with scenarios {
  with_tool(() => {
    expect piped(example_alerts, ["", "host db-1", "show"]) == CommandResult {
      exit_code: 1,
      stderr: greeting + "silence: line 2: expected =, != or ^= after the label name\n",
    }

    scenarios.write_file("alerts", example_alerts)
    expect run_command("alerts", input: [0xff]) == CommandResult {
      exit_code: 1,
      stderr: greeting + "silence: line 1: the line isn't UTF-8\n",
    }
  })
}

test "a script stops at a done whose matchers are too broad" with scenarios {
  with_tool(() => {
    outcome = piped(empty_zone_alerts, ["zone!=east, host^=", "done", "1h", "why"])
    expect (outcome.exit_code, outcome.stdout) == (1, "")
    expect outcome.stderr.contains("line 2: even an alert with no labels would be muted")
  })
}

const dropped = "What was typed or pasted after that line was dropped."

test "a terminal that can't edit gets plain prompts, and survives a mistake" with scenarios {
  with_terminal(example_alerts, can_edit: false, app => {
    press(app, "host\n", "after the label name\nmatcher>")
    press(app, "host=db-1\n", "Mutes 1 of 5 firing alerts.\nmatcher>")
    app.type_text("quit\n")
    expect app.wait_for_exit(1s) == 1
  })
}

test "at a plain prompt, a paste stops at its mistake" with scenarios {
  with_terminal(example_alerts, can_edit: false, app => {
    press(app, "service=billing\nzone!east\ndone\n1h\nwhy\n", "label name\n{dropped}\nmatcher>")
    app.type_text("zone!=east\ndone\n1h\nc\n")  // A paste with no mistake runs to its end.
    expect (app.wait_for_exit(1s), app.stdout()) == (0, silence_text("service=billing, zone!=east"))
  })
}

test "in the line editor, a paste stops at its mistake, which stays to be corrected"
    with scenarios {
  margin = " ".repeat(9)
  with_terminal(example_alerts, can_edit: true, app => {
    press(
      app,
      "service=billing\rhostdb-1\rzone!=east\rdone\r1h\rwhy\r",
      "matcher> hostdb-1\n{margin}expected =, != or ^= after the label name\n{margin}{dropped}",
    )

    press(app, "{backspace.repeat(4)}=db-1\rdone\r1\r2h\r", "1h30m or 2d\n {margin}{dropped}")
    app.type_text("h\rc\r")
    expect (app.wait_for_exit(1s), app.stdout()) == (0, silence_text("service=billing, host=db-1"))
  })
}

test "whatever waits behind a refused line, at any question, makes no difference" (
  can_edit: Bool,
  question: Question,
  is_text: Bool,
  waiting: List<Waiting>,
) with scenarios {
  (mistake, prompt, answers, matchers) = match question {
    :matcher => ("!", "matcher>", "b=2\ndone\n1h\nc\n", "host=db-1, b=2")
    :revision => ("!", "edit 1>", "b=2\ndone\n1h\nc\n", "b=2")
    :duration => ("!", "duration>", "1h\nc\n", "host=db-1")
    :comment => (" ", "comment>", "c\n", "host=db-1")
  }

  lead = "host=db-1\n" + question.lines.map(line => "{line}\n").join("")
  refused: List<u8> = if is_text or can_edit { copy mistake.bytes } else { [0xff] }
  with_terminal(example_alerts, can_edit, app => {
    app.type_bytes(concat([lead, refused, "\n", waiting.map(item => item.keys).join("")]))
    _ = tasks.sleep(1s)  // The same prompt is on the screen before the mistake is read.
    if can_edit {
      // The editor keeps the refused line, just as it was, above its messages.
      draft = if question is :revision { "host=db-1" } else { "" }
      expect screen(app).contains("\n{prompt} {draft}{mistake}".trim_end() + "\n")
      expect screen(app).ends_with(dropped) == not waiting.is_empty()
      app.type_text(control_u)
    } else {
      expect screen(app).ends_with("\n{prompt}")
      expect screen(app).ends_with("{dropped}\n{prompt}") == not waiting.is_empty()
    }

    app.type_text(answers)
    expect (app.wait_for_exit(1s), app.stdout()) == (0, silence_text(matchers))
  })
}

test "at a plain prompt, a line of over 4,000 bytes is refused" with scenarios {
  longest = "a=" + "é".repeat(1999)
  with_terminal(example_alerts, can_edit: false, app => {
    press(app, "{longest}x\ndone\n", "may have cut it: use shorter ones\n{dropped}\nmatcher>")
    app.type_text("{longest}\ndone\n1h\nc\n")
    expect (app.wait_for_exit(1s), app.stdout()) == (0, silence_text(longest))
  })
}

test "a long line that's piped in is taken whole" with scenarios {
  spared = List.filled_by(300, n => "host!=db-{n.zero_pad(4)}").join(", ")
  line = "service=billing, {spared}, zone!=east"
  with_tool(() => {
    outcome = piped(billing_and_search_alerts, [line, "done", "1h", "c"])
    expect (outcome.exit_code, outcome.stdout) == (0, silence_text(line))
    expect outcome.stderr.contains("Mutes 2 of 4")
  })
}
