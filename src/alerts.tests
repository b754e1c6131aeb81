import ./helpers { alert }

test "only the labels are read" {
  listed = `[{"labels": {"host": "db-1"}, "status": {"state": "active"}}, {"labels": {}}]`
  expect read(listed) == [alert([("host", "db-1")]), alert([])]
  expect read("[]").is_empty()
}

test "a file of another shape is refused, and not read as alerts without labels" {
  expect read(each("", `{}`, `[{"host": "db-1"}]`, `[{"labels": {"port": 80}}]`)) fails _
}

test "a label with two values is refused" {
  expect read(`[{"labels": {"zone": "east", "zone": "west"}}]`) fails _
}
