fn silence_of(text: Str) -> Silence? { Silence.of(syntax.read(text), 90m, "db upgrade") }

test "matchers that all match an alert without labels are refused" {
  expect silence_of(each("zone!=east", `zone=""`, `host^=""`, "zone!=east, host=, a^=")) is none
  expect Silence.of([], 1h, "why") is none
}

test "one matcher that needs a label is enough" {
  expect silence_of(each("a=1", `zone!=""`, "host^=db-", "zone!=east, a=1")) is not none
}

test "a silence is written as three lines" {
  expect silence_of(`service = "site search",zone!=east`)?.written()
    == "matchers: service=\"site search\", zone!=east\nduration: 1h30m0s\ncomment: db upgrade\n"
}
