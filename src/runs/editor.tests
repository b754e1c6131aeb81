// The line editor: correcting, recalling and completing a line.
import server/scenarios
import ../main { backspace, control_c, press, start_on_terminal, up, with_tool }
import ./samples { example_alerts }

test "on a terminal, a matcher is corrected, edited and recalled in place" with scenarios {
  with_tool(() => {
    app = start_on_terminal(example_alerts)
    press(app, "host\r", "matcher> host\n         expected =, != or ^= after the label name")
    press(app, "=db-1\r", "Mutes 1 of 5 firing alerts.\nmatcher>")
    press(app, "edit 1\r", "edit 1> host=db-1")
    press(app, "{backspace}2\r", "1. host=db-2\nMutes 1 of 5 firing alerts.\nmatcher>")
    press(app, up, "matcher> host=db-2")
    press(app, control_c, "\nmatcher>")
    press(app, "done\r", "duration>")
    press(app, "1h\r", "comment>")
    app.type_text("new disk\r")
    expect app.wait_for_exit(1s) == 0
    expect app.stdout() == "matchers: host=db-2\nduration: 1h0m0s\ncomment: new disk\n"
  })
}

test "what's typed ahead of an edit is added to the matcher's text" with scenarios {
  with_tool(() => {
    app = start_on_terminal(example_alerts)
    press(
      app,
      "host=db-1\redit 1\rdone\r",
      "1. host=db-1done\nMutes 0 of 5 firing alerts.\nmatcher>",
    )
  })
}

test "Tab completes a name and then a value" with scenarios {
  with_tool(() => {
    app = start_on_terminal(example_alerts)
    press(app, "svc\t", "matcher> service")
    press(app, "=sea\t", `matcher> service="site search"`)
    press(app, "\r", "Mutes 1 of 5 firing alerts.\nmatcher>")
  })
}

test "in the editor, Tab after remove or edit is a space, unless a label fits" with scenarios {
  with_tool(() => {
    app = start_on_terminal(example_alerts)
    press(app, "a=1, b=2\rremove\t1\r", "1. b=2\nMutes 0 of 5 firing alerts.\nmatcher>")
    press(app, "edit\t1\r", "edit 1> b=2")
    press(start_on_terminal(`[{"labels": {"editor": "vi"}}]`), "edit\t", "matcher> editor")
  })
}

test "Tab puts no label in a comment" with scenarios {
  with_tool(() => {
    app = start_on_terminal(example_alerts)
    press(app, "host=db-1\r", "alerts.\nmatcher>")
    press(app, "done\r", "duration>")
    press(app, "1h\r", "comment>")
    app.type_text("svc\t\r")
    expect app.wait_for_exit(1s) == 0
    expect app.stdout() == "matchers: host=db-1\nduration: 1h0m0s\ncomment: svc\n"
  })
}
