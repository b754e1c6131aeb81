import ./helpers { every_char, is_ignorable, matcher }

test "the spec's matchers are read and written" {
  text = "service=billing, zone!=east, host^=db-"
  matchers = [
    matcher("service", :equals, "billing"),
    matcher("zone", :differs, "east"),
    matcher("host", :starts_with, "db-"),
  ]

  expect read(text) == matchers
  expect write(matchers) == text
}

test "spaces and quotes that aren't needed make no difference" {
  expect read(each(" a != b ,c=d ", `"a"!="b",c="\u0064"`)) == read("a!=b, c=d")
}

test "a value that's left out is empty" {
  expect read("zone=, host!=") == [matcher("zone", :equals, ""), matcher("host", :differs, "")]
}

test "a word is quoted only if it has to be" {
  expect write_word("10.0.0.1:9100/été") == "10.0.0.1:9100/été"
  expect write_word("") == `""`
  expect write_word("a, b=c") == `"a, b=c"`
  expect write_word(`C:\ "x"`) == `"C:\\ \"x\""`
  expect write_word("a\n\u{1b}\u{9b}\u{202e}") == `"a\u000a\u001b\u009b\u202e"`
  expect write_word("\u{feff}a") == `"\ufeffa"`
  expect write_word("\u{10fe80}\u{1f525}") == `"\U0010fe80🔥"`
}

test "a mistake is refused, and not taken as part of a value" {
  expect read(each("", "=b", "a=b,", "a=b,,c=d", "\{a=b}")) fails :missing_name
  expect read(each("a", "a b", "a!b", "a^b", "a!~b", "a, b=c")) fails :missing_operator
  expect read(each("a=b c=d", "a=b c", "a=b\nc=d")) fails :missing_comma
  expect read("a=~b") fails :needs_quotes('~')
  expect read("a=b*") fails :needs_quotes('*')
  expect read("a==b") fails :needs_quotes('=')
  expect read("a='b'") fails :needs_quotes('\'')
  expect read(each(`a="b`, `a="b\"`, `"a=b`)) fails :unclosed_quote
  expect read(each(`a="\x"`, `a="\u12"`, `a="\u12zz"`, `a="\ud800"`, `a="\`)) fails :bad_escape
  expect read(each(`a="\U0010fe8"`, `a="\U00110000"`, `a="\Uffffffff"`)) fails :bad_escape
}

fn code_of(c: Char) -> Text {
  if Int(c) <= 0xffff { "\\u{Int(c).hex(4)}" } else { "\\U{Int(c).hex(8)}" }
}

test "each character is bare, or else is refused without quotes and written in them" {
  signs = "=!^,\"\\'~*\{}|`‘’‚‛“”„\u{201f}".char_list()
  for c in every_char() {
    word = "x{c}x"
    is_coded = is_ignorable(c) or c.is_unsafe_to_print()
    if not (is_coded or c.is_space() or signs.has(c)) {
      expect write_word(word) == word
      expect read("{word}={word}") == [matcher(word, :equals, word)]
      continue
    }

    expect read("{word}=b") fails _
    expect read("a={word}") fails _
    quoted = if c is '"' | '\\' { "\"x\\{c}x\"" } else { "\"{word}\"" }
    expect read("{quoted}={quoted}") == [matcher(word, :equals, word)]
    expect write_word(word) == if is_coded { "\"x{code_of(c)}x\"" } else { quoted }
  }
}

test "a character that needs no quotes is pointed out if it follows a closing quote" {
  for c in every_char().filter(c => write_word("{c}") == "{c}") {
    expect read("a=1, b=\"c\"{c}") fails problem
      and problem.message().starts_with("{c} comes straight after a closing quote")
  }
}

test "wherever an invisible character is outside quotes, the refusal gives its code" {
  (lead, bare, tail) = each(("", "zone != east , host^=db-", ""), (`"a"`, " = ", `"b"`))
  for c in every_char().filter(is_ignorable) {
    for at in 0..=bare.size {
      line = "{lead}{bare[..at]}{c}{bare[at..]}{tail}"
      expect read(line) fails problem and problem.message().contains(code_of(c))
    }
  }
}

// The characters that the syntax gives a meaning to, and some that it has to escape.
table Piece  | text: Str {
  letter     | "u"
  digits     | "0022"
  accent     | "é"
  space      | " "
  wide_space | "\u{3000}"
  newline    | "\n"
  direction  | "\u{202e}"
  raw_byte   | "\u{10fe80}"
  quote      | "\""
  backslash  | "\\"
  comma      | ","
  equals     | "="
  bang       | "!"
  caret      | "^"
}

fn joined(pieces: [Piece]) -> Text { pieces.map(piece => piece.text).join("") }

test "awkward words read back" (name: List<Piece>, operator: Operator, value: List<Piece>) {
  awkward = matcher(joined(name), operator, joined(value))
  expect read(write([awkward, awkward])) == [awkward, awkward]
  expect not write([awkward]).char_list().any(c => c.is_unsafe_to_print())
}

test "any matchers read back" (first: Matcher, others: List<Matcher>) {
  expect read(write([first] + others)) == [first] + others
}

test "any text is refused, or read as matchers that read back" (pieces: List<Piece>) {
  matchers = read(each("", "a=") + joined(pieces)) catch _ { return }
  expect read(write(matchers)) == matchers
}
