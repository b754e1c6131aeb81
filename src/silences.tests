import ./helpers { every_char, is_ignorable }

fn silence_of(text: Str) -> Silence? { Silence.of(syntax.read(text), 90m, "db upgrade") }

test "matchers that all match an alert without labels are refused" {
  expect silence_of(each("zone!=east", `zone=""`, `host^=""`, "zone!=east, host=, a^=")) is none
  expect Silence.of([], 1h, "why") is none
}

test "one matcher that needs a label is enough" {
  expect silence_of(each("a=1", `zone!=""`, "host^=db-", "zone!=east, a=1")) is not none
}

test "a silence is written as three lines" {
  expect silence_of(`service = "site search",zone!=east`)?.written()
    == "matchers: service=\"site search\", zone!=east\nduration: 1h30m0s\ncomment: db upgrade\n"
}

test "each character is refused in a comment, or needs visible text beside it, or is enough" {
  for c in every_char() {
    is_refused = Int(c) is 0..=0x1f | 0x7f..=0x9f | 0x2028 | 0x2029 | 0x202d | 0x202e
    is_unseen = c.is_space() or is_ignorable(c)
    expect (Comment.of("{c}why{c}") is none) == is_refused
    expect (Comment.of("{c} \u{ad}{c}") is none) == (is_refused or is_unseen)
  }
}
