import ./helpers { alert }

test "only the labels are read" {
  listed = `[{"labels": {"host": "db-1"}, "status": {"state": "active"}}, {"labels": {}}]`
  expect read(listed) == [alert([("host", "db-1")]), alert([])]
  expect read("[]").is_empty()
}

test "a file of another shape is refused, and not read as alerts without labels" {
  expect read(each("", `{}`, `[{"host": "db-1"}]`, `[{"labels": {"port": 80}}]`)) fails _
}

test "a label with two values is refused" {
  expect read(`[{"labels": {"zone": "east", "zone": "west"}}]`) fails _
}

// Each kind of JSON value.
table Kind | json: Str {
  null     | "null"
  boolean  | "true"
  number   | "1"
  string   | `"x"`
  list     | "[]"
  object   | "\{}"
  nan      | "NaN"
}

test "whatever stands in the wrong place, the message says just where and why" {
  // Each place, with what goes before and after it, and the kind that belongs there.
  (before, after, place, right, wanted) = each(
    ("", "", "", Kind.list, "a list"),
    (`[{"labels": {}}, `, "]", `"[1]": `, Kind.object, "an object"),
    (`[{"labels": {}}, {"labels": `, "}]", `"[1].labels": `, Kind.object, "an object"),
    (`[{"labels": {}}, {"labels": {"a (b)": `, "}}]", `"[1].labels.*": `, Kind.string, "a string"),
  )

  kind = each(Kind.all.filter(other => other != right))
  message = match kind {
    :null => "{place}is null"
    :nan => "must be JSON, which doesn't allow NaN or Infinity, but has one at byte {before.size}"
    else => "{place}must be {wanted}"
  }

  expect read(before + kind.json + after) fails e
    and e.message == "that isn't a list of alerts: {message}"
}
