import ./helpers { alert }
import ./workbench { Workbench }

fn firing() -> List<Alert> {
  [
    alert([("host", "web-1"), ("zone", "west"), ("owner", ""), ("run book", `see "a=b, c"`)]),
    alert([("host", "db-1"), ("zone", "east"), ("short_name", "db")]),
    alert([("host", "db-1")]),
  ]
}

// Returns the line as each candidate would leave it.
fn completed(before: Str) -> List<Text> {
  found = complete(firing(), before)
  found.candidates.map(candidate => before[..found.start] + candidate)
}

test "names are ranked by the letters typed" {
  expect completed("") == ["host", `"run book"`, "short_name", "zone"]
  expect completed("ho") == ["host", "short_name"]
  expect completed("a=b, zn") == ["a=b, zone"]
  expect completed("xyz").is_empty()
}

test "values come from the named label, each once" {
  expect completed("host=") == ["host=db-1", "host=web-1"]
  expect completed("zone=east, host != w1") == ["zone=east, host != web-1"]
}

test "the empty value is offered if only some alerts have the label" {
  expect completed("zone=") == [`zone=""`, "zone=east", "zone=west"]
  expect completed("zone^=") == ["zone^=east", "zone^=west"]
  expect completed(each("owner=", "zome=")).is_empty()
}

test "quotes hide commas and operators" {
  expect completed(each(`"run b`, `"run book"`, "rb")) == [`"run book"`]
  expect completed(`"run book"=` + each("see", `"see \"a=b, `)) == [`"run book"="see \"a=b, c\""`]
  expect completed(`a="x\\", zn`) == [`a="x\\", zone`]
}

test "a candidate is quoted if it has to be, with a code for what's invisible" {
  odd = [alert([("a|b", "we\u{ad}st")]), alert([("a|b", "it’s")])]
  expect complete(odd, "a|").candidates == [`"a|b"`]
  expect complete(odd, `"a|b"=west`).candidates == [`"we\u00adst"`]
  expect complete(odd, `"a|b"=it’`).candidates == [`"it’s"`]
}

test "an unfinished escape or a no-break space doesn't hide the candidates" {
  expect completed(`"run book"="see ` + each(`\`, `\u00`)) == [`"run book"="see \"a=b, c\""`]
  expect completed("host=\u{a0}w") == ["host=\u{a0}web-1"]
}

test "nothing is offered after a mistake" { expect completed(each("=", "host==")).is_empty() }

test "a completion begins at a character of the text" (first: Text, second: Text) {
  before = first + each("", "=", ",", "=\"") + second
  expect before.is_boundary(complete(firing(), before).start)
}

// Few words, so that what's typed often matches a label. Each is awkward in its own way.
table Word  | text: Str {
  empty     | ""
  plain     | "a"
  command   | "done"
  spaced    | "a b"
  matchers  | "a=b, a"
  quoted    | `"a"`
  backslash | `a\`
  accented  | "é\n"
}

type Label = (Word, Word)

fn alerts_of(labels: [List<Label>]) -> List<Alert> {
  labels.map(pairs => alert(pairs.map(((name, value)) => (name.text, value.text))))
}

// Enters the line at the prompt, and returns its last matcher, or none if it adds no matcher.
fn last_entered(line: Str) -> matchers.Matcher? {
  var bench = Workbench()
  _ = bench.enter(line, Moment.epoch()) catch _ { return none }
  bench.matchers.last()
}

// Returns the matcher that each candidate would make, once `ending` is typed after it.
fn entered(firing: [Alert], before: Str, ending: Str) -> List<matchers.Matcher> {
  found = complete(firing, before)
  found.candidates.map(candidate => {
    line = before[..found.start] + candidate + ending
    last_entered(line) else panic("{line} was refused")
  })
}

// Reads the labels directly, so as to share nothing with the code.
fn has_label(firing: [Alert], name: Str, value: Str) -> Bool {
  firing.any(each => (each.labels.get(name) else "") == value)
}

fn is_named(firing: [Alert], name: Str) -> Bool {
  firing.any(each => (each.labels.get(name) else "") != "")
}

// The matchers before the one that's being typed.
fn lead_in(earlier: [(Word, Operator, Word)]) -> Text {
  earlier
    .map(
      ((name, operator, value)) => syntax.write([helpers.matcher(name.text, operator, value.text)])
        + ", "
    )
    .join("")
}

// Returns the start of a written word, which may stop inside its quotes.
fn partly_typed(word: Word, size: u8) -> Text {
  written = syntax.write_word(word.text)
  written.first_bytes(Int(size) % (written.size + 1))
}

test "a completed name is one that's firing, and can be reached from any part of it" (
  labels: List<List<Label>>,
  earlier: List<(Word, Operator, Word)>,
  wanted: Word,
  size: u8,
) {
  firing = alerts_of(labels)
  found = entered(firing, lead_in(earlier) + partly_typed(wanted, size), "=x")
  expect found.all(matcher => is_named(firing, matcher.name) and matcher.value == "x")
  expect found.any(matcher => matcher.name == wanted.text) == is_named(firing, wanted.text)
}

test "a completed value is one that its label has, and can be reached from any part of it" (
  labels: List<List<Label>>,
  earlier: List<(Word, Operator, Word)>,
  name: Word,
  operator: Operator,
  wanted: Word,
  size: u8,
) {
  firing = alerts_of(labels)
  gap = each("", " ", " \u{a0}")
  before = lead_in(earlier) + syntax.write_word(name.text) + gap + operator.symbol + gap
  found = entered(firing, before + partly_typed(wanted, size), "")
  expect found.all(matcher => matcher.name == name.text and matcher.operator == operator)
  expect found.all(matcher => has_label(firing, name.text, matcher.value))

  is_of_use = wanted is not :empty or (operator is not :starts_with and is_named(firing, name.text))
  expect found.any(matcher => matcher.value == wanted.text)
    == (is_of_use and has_label(firing, name.text, wanted.text))
}

table Key    | text: Str {
  letter     | "a"
  command    | "done"
  space      | " "
  wide_space | "\u{3000}"
  equals     | "="
  bang       | "!"
  caret      | "^"
  comma      | ","
  quote      | "\""
  backslash  | "\\"
  matcher    | "a=a,"
  name       | `"a b"`
}

// The completer finds the last matcher by a scan of its own, which could disagree with the reader.
test "whatever was typed, a completion that's accepted is a firing alert's" (
  labels: List<List<Label>>,
  keys: List<Key>,
) {
  firing = alerts_of(labels + [[(Word.plain, Word.quoted), (Word.spaced, Word.matchers)]])
  before = keys.map(key => key.text).join("") + each("", "a=", ",", `,"a b"!=`)
  found = complete(firing, before)
  for candidate in found.candidates {
    line = before[..found.start] + candidate
    if last_entered(line) is some(matcher) {
      expect has_label(firing, matcher.name, matcher.value)
    } else if last_entered(line + "=x") is some(matcher) {
      expect is_named(firing, matcher.name)
    } else {
      expect syntax.read(before[..found.start].cut_last(',').0) fails _
    }
  }
}
