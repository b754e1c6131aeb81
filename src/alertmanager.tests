import ./helpers { every_char, is_ignorable, matcher, moment }

const billing = `{"name": "service", "value": "billing", "isRegex": false}`

// Returns a silence that has this entry as its second matcher.
fn with_second(entry: Str) -> Text { "\{\"matchers\": [{billing}, {entry}]}" }

fn with_pattern(pattern: Str, is_equal: Bool = true) -> Text {
  with_second(json.encode(Entry { name: "host", value: pattern, is_regex: true, is_equal }))
}

test "a value that isn't a regular expression is kept as it is" {
  (rest, operator) = each(
    ("", matchers.Operator.equals),
    (`, "isEqual": true`, matchers.Operator.equals),
    (`, "isEqual": false`, matchers.Operator.differs),
  )

  expect read(with_second(`{"name": "a b", "value": "(?s)\\..*", "isRegex": false` + rest + "}"))
    == [matcher("service", :equals, "billing"), matcher("a b", operator, `(?s)\..*`)]
}

test "a prefix is loaded, with or without the flag" {
  (pattern, prefix) = each(
    ("db-.*", "db-"),
    (".*", ""),
    (`db-1\..*`, "db-1."),
    (`db\\.*`, `db\`),
    (`\(\?s\)é\.\*.*`, "(?s)é.*"),
    ("a\nb.*", "a\nb"),
  )

  expect read(with_pattern(each("", "(?s)") + pattern))[1] == matcher("host", :starts_with, prefix)
}

test "any other regular expression refuses the whole file" {
  unescaped: List<Text> = ["db-1|db-2", "a|b.*", "db.1.*", "^db.*", "(?i)db.*", "(?s)(?s).*"]
  badly_escaped: List<Text> = [`db\.*`, `db\\\.*`, `db\-.*`, `\d.*`, `db\`]
  badly_ended: List<Text> = ["", "db", "db*", "db.+", "db.*$", "db.*?", "db.*.*", "db.*\n"]
  pattern = each("", "(?s)") + each(unescaped + badly_escaped + badly_ended)
  expect read(with_pattern(pattern)) fails e
    and e.message
      == "matcher 2 of that silence is a regular expression, but not a plain prefix such as db-.*"
}

test "a negated prefix refuses the whole file" {
  expect read(with_pattern(each("db-.*", "(?s).*"), is_equal: false)) fails e
    and e.message.starts_with("matcher 2 of that silence is a negated regular expression")
}

test "a matcher that can't be read is named by its number" {
  (entry, reason) = each(
    (`{"value": "b", "isRegex": false}`, `"name": is needed`),
    (`{"name": "a", "isRegex": false}`, `"value": is needed`),
    (`{"name": "a", "value": "b"}`, `"isRegex": is needed`),
    (`{"name": "a", "value": 1, "isRegex": false}`, `"value": must be a string`),
    (`{"name": "a", "value": "b", "isRegex": false, "isEqual": null}`, `"isEqual": is null`),
    (`{"name": "a", "value": "b", "value": "c", "isRegex": false}`, `"value": appears twice`),
    (`{"name": "a", "value": "\ud83d", "isRegex": false}`, `"*": has half of a surrogate pair`),
    ("null", "is null"),
    (`"a=b"`, "must be an object"),
  )

  expect read(with_second(entry)) fails e
    and e.message == "matcher 2 of that silence can't be read: {reason}"
}

test "a file that isn't one silence with matchers is refused" {
  (contents, message) = each(
    (`{"matchers": []}`, "that silence has no matchers"),
    (`{}`, `that isn't a silence: "matchers": is needed`),
    (`{"matchers": null}`, `that isn't a silence: "matchers": is null`),
    (`{"matchers": [], "matchers": []}`, `that isn't a silence: "matchers": appears twice`),
    (`[{"matchers": []}]`, "that isn't a silence: must be an object"),
  )

  expect read(contents) fails e and e.message == message
  expect read(each("", "matchers: a=b", with_second(billing) + with_second(billing))) fails _
}

test "all other fields are ignored, whatever they hold" {
  entry = `{"name": "a", "value": "b", "isRegex": false, "id": [null]}`
  expect read(`{"endsAt": 1, "comment": "\ud83d", "matchers": [` + entry + "]}")
    == [matcher("a", :equals, "b")]
}

fn written(matchers: [Matcher], author: Str = "oncall", comment: Str = "db upgrade") -> Text {
  write(matchers, Period.of(none, 2h, moment("2099-01-07T21:00:00Z")), author, comment)
}

test "a silence is written in a fixed order, with no spaces" {
  expect written([matcher("host", :starts_with, "db-")])
    == `{"matchers":[{"name":"host","value":"(?s)db-.*","isRegex":true,"isEqual":true}],`
      + `"startsAt":"2099-01-07T21:00:00Z","endsAt":"2099-01-07T23:00:00Z",`
      + `"createdBy":"oncall","comment":"db upgrade"}`
}

test "only a prefix is written as a regular expression" {
  (operator, rest) = each(
    (matchers.Operator.equals, `"value":"db-1.","isRegex":false,"isEqual":true}`),
    (matchers.Operator.differs, `"value":"db-1.","isRegex":false,"isEqual":false}`),
    (matchers.Operator.starts_with, `"value":"(?s)db-1\\..*","isRegex":true,"isEqual":true}`),
  )

  expect written([matcher("a.", operator, "db-1.")]).contains(`{"name":"a.",` + rest)
}

test "each character of a prefix gets a backslash only if it's special" {
  specials = `\.+*?()|[]{}^$`.char_list()
  for c in every_char() {
    expect write_prefix("{c}") == if specials.has(c) { "(?s)\\{c}.*" } else { "(?s){c}.*" }
  }
}

test "each character is written as itself, after a backslash or as a code" {
  for c in every_char() {
    quoted = quote("{c}")
    expect json.unquote(quoted) == "{c}"
    if is_ignorable(c) or c.is_unsafe_to_print() {
      expect quoted.size == if Int(c) <= 0xffff { 8 } else { 14 }
      expect quoted.starts_with(`"\u`) and quoted == quoted.lower_ascii()
    } else {
      expect quoted == if c is '"' | '\\' { "\"\\{c}\"" } else { "\"{c}\"" }
    }
  }
}

test "any matchers load back from one line" (first: Matcher, others: List<Matcher>, text: Text) {
  line = written([first] + others, text, text)
  expect read(line) == [first] + others
  expect not line.char_list().any(c => c.is_unsafe_to_print() or is_ignorable(c))
  doc = json.parse(line)
  expect (doc.at("createdBy").text(), doc.at("comment").text()) == (text, text)
}

// What has a meaning in a pattern or in JSON.
table Piece | text: Str {
  letter    | "u"
  dot       | "."
  star      | "*"
  flag      | "(?s)"
  bar       | "|"
  backslash | "\\"
  quote     | "\""
  newline   | "\n"
  tag       | "\u{e0041}"
}

fn joined(pieces: [Piece]) -> Text { pieces.map(piece => piece.text).join("") }

test "awkward words load back" (
  name: List<Piece>,
  operator: matchers.Operator,
  value: List<Piece>,
) {
  awkward = matcher(joined(name), operator, joined(value))
  expect read(written([awkward, awkward])) == [awkward, awkward]
}

test "a pattern is refused, or is the one that would be written" (pieces: List<Piece>) {
  pattern = joined(pieces) + ".*"
  loaded = read(with_pattern(pattern)) catch _ { return }
  expect write_prefix(loaded[1].value) == "(?s)" + pattern.trim_prefix("(?s)")
}
