import ./helpers { alert, matcher }

test "every alert is listed once, as muted or as left" {
  firing = [
    alert([("zone", "east"), ("host", "db-1")]),
    alert([("zone", "west"), ("host", "db-2")]),
    alert([("host", "db-3")]),
    alert([]),
  ]

  expect lines(syntax.read("host^=db-, zone!=east"), firing) == [
    "Would leave (2):",
    "  host=db-1, zone=east",
    "  (no labels)",
    "Would mute (2):",
    "  host=db-2, zone=west",
    "  host=db-3",
    "Matchers (2):",
    "  1. host^=db-",
    "  2. zone!=east",
    "Mutes 2 of 4 firing alerts.",
  ]
}

test "an alert's labels are sorted, and the empty ones are left out" {
  expect alert_line(alert([("c", "3"), ("a", "1"), ("d", ""), ("b", "2")])) == "a=1, b=2, c=3"
  expect alert_line(alert([("a", "")])) == "(no labels)"
}

test "muting every firing alert gets a warning, unless there are none" {
  matchers = syntax.read("host=db-1")
  expect lines(matchers, [alert([("host", "db-1")])]).last()
    == "Careful: that's every firing alert."
  expect lines(matchers, []).last() == "Mutes 0 of 0 firing alerts."
}

test "a label can't add a line to the preview, or move the cursor" {
  expect alert_line(alert([("a\u{1b}[A", "x\nWould mute")])) == `"a\u001b[A"="x\u000aWould mute"`
}

test "a missing label is previewed like an empty one" (operator: matchers.Operator) {
  chosen = [matcher("zone", operator, each("", "east"))]
  expect lines(chosen, [alert([("host", "a")])])
    == lines(chosen, [alert([("zone", ""), ("host", "a")])])
}

test "matchers that would be refused get a warning, whatever is firing" {
  expect lines(syntax.read("zone!=east"), [alert([("zone", "east")])]).last()
    == "Not ready: even an alert with no labels would be muted, so add a matcher like name=value."
}
