import ./helpers { moment }

const now = moment("2099-01-07T21:00:00.5Z")

fn after(lines: [Text], posting: Posting? = none) -> Workbench {
  var bench = Workbench([], posting)
  for line in lines { _ = bench.enter(line, now) }
  bench
}

fn matchers_after(lines: [Text]) -> Text { syntax.write(after(lines).matchers) }

test "matchers are added in order, even for a label that's named like a command" {
  expect matchers_after(["a=1", "", "b!=2, c^=3", "show", "quit = 4"]) == "a=1, b!=2, c^=3, quit=4"
}

test "written matchers can be entered, whatever their labels are called" (
  operator: matchers.Operator,
  value: Text,
) {
  name = each(Command.all).word() + each("", " ", " 1", "\t1", "1")
  meant = [Matcher { name, operator, value }, Matcher { name: value, operator, value: name }]
  expect after([syntax.write(meant)]).matchers == meant
}

test "a line with a mistake adds none of its matchers" {
  var bench = after(["a=1"])
  expect bench.enter(each("b=2, c", "quit now"), now) fails Refusal { .. }
  expect bench == after(["a=1"])
}

test "each mistake in a matcher is explained" {
  (line, message) = each(
    ("=b", "expected a label name, as in service=billing"),
    ("a=b c", "put a comma between matchers, or quotes around a value with spaces"),
    ("a=~b", "there are no patterns: use ^= for a prefix, or quote the value"),
    ("a=b\u{1b}", `a value with "\u001b" in it needs double quotes`),
    ("a=“b”", `a value with "“" in it needs double quotes, and curly ones don't count`),
    ("a\u{ad}=b", `"\u00ad" is invisible: remove it, or use quotes if it's meant`),
    (`a="b`, "the closing quote is missing"),
    (`a="\x"`, `a backslash begins \", \\ or a code such as \u000a`),
  )

  var bench = Workbench()
  expect bench.enter(line, now) fails refusal and refusal.message == message
}

test "remove takes out one matcher, and the later ones move up" {
  expect matchers_after(["a=1, b=2, c=3", "remove 2"]) == "a=1, c=3"
  expect matchers_after(["a=1, b=2, c=3", "remove 1", "remove 2"]) == "b=2"
}

test "edit replaces a matcher in its place, and a blank line keeps it" {
  expect after(["a=1, b=2", "edit 2"]).label() == "edit 2> "
  expect matchers_after(["a=1, b=2, c=3", "edit 2", "b!=4, d=5", "e=6"])
    == "a=1, b!=4, d=5, c=3, e=6"
  expect after(["a=1", "edit 1", " "]) == after(["a=1"])
}

test "a mistake in an edit leaves it open" {
  var bench = after(["a=1", "edit 1"])
  expect bench.enter("a", now) fails Refusal { .. }
  expect bench == after(["a=1", "edit 1"])
}

test "edit and remove need the number of a matcher" {
  command = each("edit", "remove")
  var bench = after(["a=1, b=2"]), empty = Workbench()
  expect bench.enter(
    command + each("", " 0", " 3", " -1", " 1 2", " a", " 99999999999999999999"),
    now,
  ) fails Refusal { message: "expected a matcher's number, from 1 to 2" }
  expect empty.enter("{command} 1", now) fails Refusal { message: "there are no matchers yet" }
}

test "around a command and its argument, a tab does as a space does" {
  margin = each("", "\t")
  gap = each("\t", " \t", "\t ", "\t\t")
  argument = each("", "1", "9", "x", "=1", "!=")
  line = "{margin}{each(Command.all).word()}{gap}{argument}{margin}"
  bench = after(["a=1", "b=2"])
  expect outcome_of(bench, line) == outcome_of(bench, line.replace("\t", " "))
}

type Outcome = accepted(Workbench, Reply) | refused(Text)

fn outcome_of(take bench: Workbench, line: Str) -> Outcome {
  reply = bench.enter(line, now) catch refusal { return :refused(refusal.message) }
  :accepted(bench, reply)
}

test "undo takes back each change in turn, as far as the start of the run" {
  lines: List<Text> = ["a=1, b=2, c=3", "remove 2", "edit 1", "d=4, e=5", "c=3", "remove 1"]
  var bench = after(lines)
  for expected in ["d=4, e=5, c=3, c=3", "d=4, e=5, c=3", "a=1, c=3", "a=1, b=2, c=3", ""] {
    expect bench.enter(" undo ", now) == :preview
    expect syntax.write(bench.matchers) == expected
  }

  expect bench.enter("undo", now) fails Refusal { message: "there's nothing to undo" }
  expect bench == Workbench()
}

test "what leaves the matchers as they were isn't a change" {
  lines = each<List<Text>>(
    ["show"],
    ["help"],
    [" "],
    ["done"],
    ["done", "1h"],
    ["edit 2"],
    ["edit 2", ""],
    ["edit 2", `"b" = "2"`],
  )

  var bench = after(["a=1", "b=2"] + lines)
  bench.cancel()
  expect bench == after(["a=1", "b=2"])
}

test "an edit that repeats its matcher, or changes only the operator, is a change" {
  expect after(["a=1", "edit 1", each("a=1, a=1", "a^=1"), "undo"]) == after(["a=1"])
}

test "nothing goes after undo, unless it's a label" {
  var bench = after(["a=1"])
  expect bench.enter(each("undo 2", "undo undo"), now) fails Refusal {
    message: "nothing goes after undo",
  }

  expect bench == after(["a=1"])
  expect matchers_after(["undo=yes", "undo != no", "undo ^=x"]) == "undo=yes, undo!=no, undo^=x"
}

test "undo is no command in an edit, or as the comment" {
  var editing = after(["a=1", "edit 1"]), commenting = after(["a=1", "done", "1h"])
  expect editing.enter("undo", now) fails Refusal {
    message: "expected =, != or ^= after the label name",
  }

  expect editing == after(["a=1", "edit 1"])
  expect commenting.enter("undo", now) is :finish(silence) and silence.comment == "undo"
}

test "quit is no command in an edit, but leaves even while no duration would be accepted" {
  var editing = after(["a=1", "edit 1"]), timing = after(["a=1", "done", "undo"])
  expect editing.enter("quit", now) fails Refusal {
    message: "expected =, != or ^= after the label name",
  }

  expect timing.enter("quit", now) == :quit
}

test "done asks for a duration and a comment" {
  var bench = after(["a=1", "done", " 1d 2h "])
  expect bench.enter(" edit 1 ", now)
    == :finish(Silence.of(syntax.read("a=1"), 26h, "edit 1") else panic("a=1 is narrow"))
}

test "done is refused while the matchers are too broad" {
  var bench = each(after([]), after(["a!=1"]), after(["a!=1, b=2", "remove 2"]))
  expect bench.enter("done", now) fails Refusal { .. }
  expect bench.stage == :adding
}

test "a duration needs a unit, and has to be above zero" {
  var bench = after(["a=1", "done"])
  expect bench.enter(
    each("", "2", "0s", "-1h", "soon", "99999999999999999999d"),
    now,
  ) fails Refusal { .. }
}

test "at the duration question, undo previews and asks again" {
  var bench = after(["a=1", "b=2", "done"])
  expect bench.enter(" undo ", now) == :preview
  expect bench == after(["a=1", "done"])
}

test "at the duration question, only a plain undo with a change to take back is a command" {
  var bench = after(["a=1", "b=2", "done"]), loaded = Workbench(syntax.read("a=1"))
  expect bench.enter("undo 2", now) fails Refusal { message: "nothing goes after undo" }
  expect bench.enter(each("undo=yes", "remove 2", "show"), now) fails refusal
    and refusal.message.starts_with("expected a duration")
  expect bench == after(["a=1", "b=2", "done"])

  _ = loaded.enter("done", now)
  expect loaded.enter("undo", now) fails Refusal { message: "there's nothing to undo" }
  expect loaded.stage == :timing
}

test "no duration is accepted while undo has left matchers that done would refuse" {
  (slip, posting, reason) = each<(Text, Posting?, Text)>(
    ("a!=1", none, silences.too_broad_message),
    (`""=x`, starting_now, "matcher 1 has an empty name, which Alertmanager rejects"),
  )

  var bench = after(["a=1", "edit 1", slip, "edit 1", "b=2", "done", "undo"], posting)
  expect bench.enter("1h", now) fails refusal
    and refusal.message == "undo again, or go back to the matchers with Ctrl-C: {reason}"
  expect bench.enter("undo", now) == :preview
  expect bench.enter("1h", now) == :ask
  expect bench == after(["a=1", "done", "1h"], posting)
}

test "a comment can't be blank, or add a line to the silence" {
  var bench = after(["a=1", "done", "1h"])
  expect bench.enter(each("", " ", "\u{3000}"), now) fails Refusal { .. }
  line_break = each("\n", "\r", "\u{b}", "\u{c}", "\u{85}", "\u{2028}", "\u{2029}")
  expect bench.enter("why{line_break}matchers: b=2", now) fails Refusal { .. }
}

test "a comment can be in any script, with the marks that set its direction" {
  var bench = after(["a=1", "done", "1h"])
  comment = each("mise à jour – 数据库", "\u{200f}שדרוג db-1")
  expect bench.enter(comment, now) is :finish(silence) and silence.comment == comment
}

fn starting(text: Str) -> Posting {
  Posting { author: "oncall", start: schedule.read_start(text) }
}

const starting_now = Posting { author: "oncall", start: none }

test "for Alertmanager, done is refused until no name is empty" {
  var bench = after([each(`a=1, ""=x, ""=y`, `a!=1, ""!=x`)], starting_now)
  expect bench.enter("done", now) fails Refusal {
    message: "matcher 2 has an empty name, which Alertmanager rejects",
  }

  expect after([`a=1, ""=x`, "remove 2", "done"], starting_now).stage == :timing
}

test "for Alertmanager, a duration that doesn't fit is refused with the reason" {
  (posting, line, message) = each(
    (starting_now, "1.5s", "the duration has to be whole seconds"),
    (starting_now, "1h1ns", "the duration has to be whole seconds"),
    (starting_now, "8000y", "the silence would end after the year 9999"),
    (starting("2099-01-07T20:00:00Z"), "1h", "the silence would already have ended"),
  )

  var bench = after(["a=1", "done"], posting)
  expect bench.enter(line, now) fails refusal and refusal.message == message
  expect bench == after(["a=1", "done"], posting)
}

test "the three lines take what Alertmanager wouldn't" {
  expect after([`""=x`, "done", each("1.5s", "8000y")]).stage is :commenting(_)
}

test "with no start, a silence starts when its comment is accepted" {
  var bench = after(["a=1", "done", " 1h "], starting_now)
  expect bench.enter("why", now + 2h) is :finish(silence)
    and silence.written().contains(`"2099-01-07T23:00:00Z","endsAt":"2099-01-08T00:00:00Z"`)
}

test "a comment is refused if by then the duration no longer fits" {
  (posting, later, reason) = each(
    (starting("2099-01-07T20:30:00Z"), "2099-01-07T21:30:00Z", "already have ended"),
    (starting_now, "9999-12-31T23:00:00Z", "end after the year 9999"),
  )

  var bench = after(["a=1", "done", "1h"], posting)
  expect bench.enter("why", moment(later)) fails refusal
    and refusal.message == "the silence would {reason}, so back out and give another duration"
  expect bench.enter("why", moment(later) - 1us) is :finish(_)
}

// Lines that mean something at one question or another, and are mistakes at the rest.
table Typed | line: Str {
  narrow    | "a=1"
  broad     | "b!=2"
  unnamed   | `""=3`
  pair      | "a=1, b!=2"
  first     | "edit 1"
  second    | "edit 2"
  removal   | "remove 1"
  later     | "remove 3"
  undo      | "undo"
  undo_more | "undo 2"
  mistake   | "c=3, !"
  blank     | ""
  show      | "show"
  done      | "done"
  duration  | "1h"
}

// A line of none stands for Ctrl-C. The model keeps each list of matchers whole.
test "undo goes back through the matchers of any conversation" (
  is_loaded: Bool,
  is_posted: Bool,
  conversation: List<Typed?>,
) {
  loaded: List<Matcher> = if is_loaded { syntax.read("d=4, b!=2") } else { [] }
  var bench = Workbench(loaded, if is_posted { starting_now } else { none })
  var earlier = List<List<Matcher>>()
  for typed in conversation {
    before = copy bench
    is_undo = typed == :undo and bench.stage is :adding | :timing
    if typed is some(entered) {
      _ = bench.enter(entered.line, now) catch _ {
        expect bench == before and (earlier.is_empty() or not is_undo)
        continue
      }
    } else {
      bench.cancel()
    }

    if is_undo {
      expect earlier.pop() == bench.matchers and bench.stage == before.stage
    } else if bench.matchers != before.matchers {
      earlier.push(before.matchers)
    }
  }

  bench.cancel()
  for expected in reverse earlier {
    expect bench.enter("undo", now) == :preview and bench.matchers == expected
  }

  expect bench.enter("undo", now) fails Refusal { .. }
  expect bench.matchers == loaded
}

test "a duration that's refused for its matchers offers undo just when undo works" (
  is_posted: Bool,
  earlier: List<Typed>,
) {
  var bench = Workbench([], if is_posted { starting_now } else { none })
  for typed in earlier {
    _ = bench.enter(typed.line, now) catch _ {}
  }

  bench.cancel()
  for line in ["a=1", "done"] {
    _ = bench.enter(line, now) catch _ { return }
  }

  // Each step back may leave matchers that `done` would refuse, and the last one always does.
  while outcome_of(bench, "undo") is :accepted(undone, _) {
    bench = undone
    :refused(message) = outcome_of(bench, "1h") else continue
    expect message.contains("undo") == (outcome_of(bench, "undo") is :accepted(_, _))
    expect message.contains("Ctrl-C")
  }
}
