import ./helpers { matcher }

const billing = `{"name": "service", "value": "billing", "isRegex": false}`

// Returns a silence that has this entry as its second matcher.
fn with_second(entry: Str) -> Text { "\{\"matchers\": [{billing}, {entry}]}" }

fn with_pattern(pattern: Str, is_equal: Bool = true) -> Text {
  with_second(json.encode(Entry { name: "host", value: pattern, is_regex: true, is_equal }))
}

test "a value that isn't a regular expression is kept as it is" {
  (rest, operator) = each(
    ("", matchers.Operator.equals),
    (`, "isEqual": true`, matchers.Operator.equals),
    (`, "isEqual": false`, matchers.Operator.differs),
  )

  expect read(with_second(`{"name": "a b", "value": "(?s)\\..*", "isRegex": false` + rest + "}"))
    == [matcher("service", :equals, "billing"), matcher("a b", operator, `(?s)\..*`)]
}

test "a prefix is loaded, with or without the flag" {
  (pattern, prefix) = each(
    ("db-.*", "db-"),
    (".*", ""),
    (`db-1\..*`, "db-1."),
    (`db\\.*`, `db\`),
    (`\(\?s\)é\.\*.*`, "(?s)é.*"),
    ("a\nb.*", "a\nb"),
  )

  expect read(with_pattern(each("", "(?s)") + pattern))[1] == matcher("host", :starts_with, prefix)
}

test "any other regular expression refuses the whole file" {
  unescaped: List<Text> = ["db-1|db-2", "a|b.*", "db.1.*", "^db.*", "(?i)db.*", "(?s)(?s).*"]
  badly_escaped: List<Text> = [`db\.*`, `db\\\.*`, `db\-.*`, `\d.*`, `db\`]
  badly_ended: List<Text> = ["", "db", "db*", "db.+", "db.*$", "db.*?", "db.*.*", "db.*\n"]
  pattern = each("", "(?s)") + each(unescaped + badly_escaped + badly_ended)
  expect read(with_pattern(pattern)) fails e
    and e.message
      == "matcher 2 of that silence is a regular expression, but not a plain prefix such as db-.*"
}

test "a negated prefix refuses the whole file" {
  expect read(with_pattern(each("db-.*", "(?s).*"), is_equal: false)) fails e
    and e.message.starts_with("matcher 2 of that silence is a negated regular expression")
}

test "a matcher that can't be read is named by its number" {
  (entry, reason) = each(
    (`{"value": "b", "isRegex": false}`, `"name": is needed`),
    (`{"name": "a", "isRegex": false}`, `"value": is needed`),
    (`{"name": "a", "value": "b"}`, `"isRegex": is needed`),
    (`{"name": "a", "value": 1, "isRegex": false}`, `"value": must be a string`),
    (`{"name": "a", "value": "b", "isRegex": false, "isEqual": null}`, `"isEqual": is null`),
    (`{"name": "a", "value": "b", "value": "c", "isRegex": false}`, `"value": appears twice`),
    (`{"name": "a", "value": "\ud83d", "isRegex": false}`, `"*": has half of a surrogate pair`),
    ("null", "is null"),
    (`"a=b"`, "must be an object"),
  )

  expect read(with_second(entry)) fails e
    and e.message == "matcher 2 of that silence can't be read: {reason}"
}

test "a file that isn't one silence with matchers is refused" {
  (contents, message) = each(
    (`{"matchers": []}`, "that silence has no matchers"),
    (`{}`, `that isn't a silence: "matchers": is needed`),
    (`{"matchers": null}`, `that isn't a silence: "matchers": is null`),
    (`{"matchers": [], "matchers": []}`, `that isn't a silence: "matchers": appears twice`),
    (`[{"matchers": []}]`, "that isn't a silence: must be an object"),
  )

  expect read(contents) fails e and e.message == message
  expect read(each("", "matchers: a=b", with_second(billing) + with_second(billing))) fails _
}

test "all other fields are ignored, whatever they hold" {
  entry = `{"name": "a", "value": "b", "isRegex": false, "id": [null]}`
  expect read(`{"endsAt": 1, "comment": "\ud83d", "matchers": [` + entry + "]}")
    == [matcher("a", :equals, "b")]
}
