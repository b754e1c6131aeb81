import ./helpers { alert }

fn firing() -> List<Alert> {
  [
    alert([("host", "web-1"), ("zone", "west"), ("owner", ""), ("run book", `see "a=b, c"`)]),
    alert([("host", "db-1"), ("zone", "east"), ("short_name", "db")]),
    alert([("host", "db-1")]),
  ]
}

// Returns the line as each candidate would leave it.
fn completed(before: Str) -> List<Text> {
  found = complete(firing(), before)
  found.candidates.map(candidate => before[..found.start] + candidate)
}

test "names are ranked by the letters typed" {
  expect completed("") == ["host", `"run book"`, "short_name", "zone"]
  expect completed("ho") == ["host", "short_name"]
  expect completed("a=b, zn") == ["a=b, zone"]
  expect completed("xyz").is_empty()
}

test "values come from the named label, each once" {
  expect completed("host=") == ["host=db-1", "host=web-1"]
  expect completed("zone=east, host != w1") == ["zone=east, host != web-1"]
}

test "the empty value is offered if only some alerts have the label" {
  expect completed("zone=") == [`zone=""`, "zone=east", "zone=west"]
  expect completed("zone^=") == ["zone^=east", "zone^=west"]
  expect completed(each("owner=", "zome=")).is_empty()
}

test "quotes hide commas and operators" {
  expect completed(each(`"run b`, `"run book"`, "rb")) == [`"run book"`]
  expect completed(`"run book"=` + each("see", `"see \"a=b, `)) == [`"run book"="see \"a=b, c\""`]
  expect completed(`a="x\\", zn`) == [`a="x\\", zone`]
}

test "nothing is offered after a mistake" { expect completed(each("=", "host==")).is_empty() }

test "a completion begins at a character of the text" (first: Text, second: Text) {
  before = first + each("", "=", ",", "=\"") + second
  expect before.is_boundary(complete(firing(), before).start)
}
