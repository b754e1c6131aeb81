// Matchers as text, such as `service=billing, summary!="disk full"`. A name or a value is a word,
// which is written bare if it can be, and otherwise in double quotes.
import unicode
import ./matchers { Matcher, Operator }

part proofs/syntax

pub type Problem =
  | missing_name
  | missing_operator
  | missing_comma
  | needs_quotes(Char)
  | after_quote(Char)
  | invisible(Char)
  | unclosed_quote
  | bad_escape

pub fn Problem.message(self) -> Text {
  match self {
    :missing_name => "expected a label name, as in service=billing"
    :missing_operator => "expected =, != or ^= after the label name"
    :missing_comma => "put a comma between matchers, or quotes around a value with spaces"
    :needs_quotes('~' | '*' | '|') => {
      "there are no patterns: use ^= for a prefix, or quote the value"
    }
    :needs_quotes(c) => "a value with {write_word("{c}")} in it needs double quotes"
      + if is_curly_quote(c) { ", and curly ones don't count" } else { "" }
    :after_quote(c) => "{c} comes straight after a closing quote: move it inside, or add a comma"
    :invisible(c) => "{write_word("{c}")} is invisible: remove it, or use quotes if it's meant"
    :unclosed_quote => "the closing quote is missing"
    :bad_escape => `a backslash begins \", \\ or a code such as \u000a`
  }
}

// Besides the syntax's own characters, this leaves out those of patterns and of other tools'
// quoting, so that host=~db.*, zone=east|west or host='db' is refused and not taken literally.
fn is_bare(c: Char) -> Bool { not (c.is_space() or needs_code(c) or is_reserved(c)) }

pub fn needs_code(c: Char) -> Bool { c.is_unsafe_to_print() or unicode.is_default_ignorable(c) }

fn is_reserved(c: Char) -> Bool {
  c is '=' | '!' | '^' | ',' | '"' | '\\' | '\'' | '~' | '*' | '{' | '}' | '|' | '`'
    or is_curly_quote(c)
}

fn is_curly_quote(c: Char) -> Bool { c is '\u{2018}'..='\u{201f}' }

// Whether the text is what `write` gives for these matchers, of which there's at least one.
pub spec fn is_written(text: Str, matchers: [Matcher]) -> Bool {
  matchers.size > 0 and chars_of(text) == spelled_list(matchers)
}

// Whether the text is what `write_word` gives for this name or value.
pub spec fn spells(text: Str, word: Str) -> Bool { chars_of(text) == spelled_word(chars_of(word)) }

// No line break, nothing else that a terminal would act on, and nothing invisible, such as the byte
// order mark that a pipe would drop.
pub spec fn is_printable(chars: [Char]) -> Bool {
  every c in chars {
    not c.is_unsafe_to_print() and not unicode.is_default_ignorable(c)
  }
}

pub fn write(matchers: [Matcher]) -> Text {
  claim chars_of(result) == spelled_list(matchers)
  claim is_printable(chars_of(result))

  var text = ""
  for at, matcher in matchers {
    invariant chars_of(text) == spelled_list(matchers[..at])

    proof one_more(matchers[..at], matcher)
    prove matchers[..at + 1] == matchers[..at] + [matcher]
    if at > 0 { text.add(", ") }
    text.add(write_matcher(matcher))
  }

  text
}

pub fn write_matcher(matcher: Matcher) -> Text {
  claim chars_of(result) == spelled_matcher(matcher)
  claim is_printable(chars_of(result))

  write_word(matcher.name) + matcher.operator.symbol + write_word(matcher.value)
}

pub fn write_word(word: Str) -> Text {
  claim spells(result, word)
  claim is_printable(chars_of(result))

  chars = word.char_list()
  if not chars.is_empty() and chars.all(is_bare) { return word }
  var written: List<Char> = ['"']
  for at, c in chars {
    invariant written + spelled_quoted(chars[at..]) == ['"'] + spelled_quoted(chars)

    written.append(escape(c))
  }

  written.push('"')
  text_of(written)
}

fn escape(c: Char) -> List<Char> {
  claim result == spelled_char(c)

  code = Int(c)
  if c is '"' | '\\' { return ['\\', c] }
  if not needs_code(c) { return [c] }
  if code <= 0xffff { return ['\\', 'u'] + four_digits(code) }
  ['\\', 'U'] + four_digits(code / 0x10000) + four_digits(code % 0x10000)
}

fn four_digits(code: Int) -> List<Char> {
  require 0 <= code <= 0xffff
  claim result == spelled_digits(code)

  [hex(code / 0x1000), hex(code / 0x100 % 16), hex(code / 16 % 16), hex(code % 16)]
}

fn hex(digit: Int) -> Char {
  require 0 <= digit < 16

  Char(u8(if digit < 10 { Int('0') + digit } else { Int('a') + digit - 10 }))
}

// Reads one or more matchers, with commas between them.
pub fn read(text: Str) -> List<Matcher> {
  claim every meant: List<Matcher> {
    if is_written(text, meant) { succeeds and result == meant }
  }

  chars = text.char_list()
  var matchers = List<Matcher>(), rest = skip_spaces(chars)
  loop {
    invariant every meant: List<Matcher> {
      if meant.size > 0 and chars == spelled_list(meant) {
        matchers.size < meant.size
          and matchers.is_prefix_of(meant)
          and rest == spelled_list(meant[matchers.size..])
      }
    }

    (matcher, after) = read_matcher(rest)

    // Without this step, the proof takes a long search.
    prove every meant: List<Matcher> {
      if matchers.size + 1 < meant.size and chars == spelled_list(meant) {
        after == [',', ' '] + spelled_list(meant[matchers.size + 1..]) and not after[2].is_space()
      }
    }

    matchers.push(matcher)
    rest = skip_spaces(after)
    next = rest.first() else return matchers
    if next != ',' {
      fail problem_at(rest, problem_after_value(next, rest.size < after.size))
    }

    rest = skip_spaces(rest[1..])
  }
}

// Only a closing quote can have ended a value just before a character that needs no quotes.
fn problem_after_value(next: Char, has_space: Bool) -> Problem {
  if has_space { return :missing_comma }
  if is_bare(next) { :after_quote(next) } else { :needs_quotes(next) }
}

// Says why reading stopped before `rest`, which begins outside quotes. An invisible character comes
// first, since the line may look right and no other message would make sense.
fn problem_at(rest: [Char], otherwise: Problem) -> Problem {
  unquoted = rest[..rest.find('"') else rest.size]
  :invisible(unquoted.first_where(unicode.is_default_ignorable) else return otherwise)
}

// Returns none unless the text is exactly one word.
pub fn word_of(text: Str) -> Text? {
  claim every meant: Text {
    if spells(text, meant) { result == meant }
  }

  chars = text.char_list()
  (word, rest) = read_word(chars) catch _ { return none }
  prove every meant: Text {
    if chars_of(meant) == chars_of(word) { meant == word }
  } by {
    same_chars(meant, word)
  }

  if rest.is_empty() { word } else { none }
}

// Each of these readers returns what it read from the start of its input, and the rest.
fn read_matcher(input: [Char]) -> (Matcher, [Char]) {
  claim every meant: Matcher {
    if leads(spelled_matcher(meant), input) {
      succeeds and result.0 == meant and result.1 == input[spelled_matcher(meant).size..]
    }
  }

  (name, after_name) = read_word(input)
  if after_name.size == input.size { fail problem_at(input, :missing_name) }
  (operator, after_operator) =
    read_operator(skip_spaces(after_name)) else fail problem_at(after_name, :missing_operator)
  (value, rest) = read_word(skip_spaces(after_operator))
  prove every meant: Matcher {
    if chars_of(meant.name) == chars_of(name) and chars_of(meant.value) == chars_of(value) {
      meant.name == name and meant.value == value
    }
  } by {
    same_chars(meant.name, name)
    same_chars(meant.value, value)
  }

  (Matcher { name, operator, value }, rest)
}

fn read_operator(input: [Char]) -> (Operator, [Char])? {
  match input {
    ['=', ..] => (:equals, input[1..])
    ['!', '=', ..] => (:differs, input[2..])
    ['^', '=', ..] => (:starts_with, input[2..])
    else => none
  }
}

fn read_word(input: [Char]) -> (Text, [Char]) {
  claim every meant: List<Char> {
    if leads(spelled_word(meant), input) {
      succeeds and chars_of(result.0) == meant and result.1 == input[spelled_word(meant).size..]
    }
  }

  if input.first() == '"' { return read_quoted(input[1..]) }
  end = input.find_where(c => not is_bare(c)) else input.size
  (text_of(input[..end]), input[end..])
}

// The input begins after the opening quote.
fn read_quoted(input: [Char]) -> (Text, [Char]) {
  claim every meant: List<Char> {
    if spelled_quoted(meant).is_prefix_of(input) {
      succeeds and chars_of(result.0) == meant and result.1 == input[spelled_quoted(meant).size..]
    }
  }

  var word = List<Char>(), rest = input
  while rest.first() != '"' {
    invariant every meant: List<Char> {
      if spelled_quoted(meant).is_prefix_of(input) {
        word.is_prefix_of(meant)
          and rest == spelled_quoted(meant[word.size..]) + input[spelled_quoted(meant).size..]
      }
    }

    (c, after) = read_char(rest)
    word.push(c)
    rest = after
  }

  (text_of(word), rest[1..])
}

fn read_char(input: [Char]) -> (Char, [Char]) {
  claim every c: Char {
    if spelled_char(c).is_prefix_of(input) {
      succeeds and result.0 == c and result.1 == input[spelled_char(c).size..]
    }
  }

  match input {
    [] => fail Problem.unclosed_quote
    ['\\', '"' | '\\', ..] => (input[1], input[2..])
    ['\\', 'u', a, b, c, d, ..] => (char_of(from_hex(a, b, c, d)), input[6..])
    ['\\', 'U', a, b, c, d, e, f, g, h, ..] => {
      (char_of(from_hex(a, b, c, d) * 0x10000 + from_hex(e, f, g, h)), input[10..])
    }
    ['\\', ..] => fail Problem.bad_escape
    [c, ..] => (c, input[1..])
  }
}

fn from_hex(a: Char, b: Char, c: Char, d: Char) -> Int {
  claim every code in 0..=0xffff {
    if spelled_digits(code) == [a, b, c, d] { succeeds and result == code }
  }

  digit_of(a) * 0x1000 + digit_of(b) * 0x100 + digit_of(c) * 16 + digit_of(d)
}

fn digit_of(c: Char) -> Int { c.to_digit(16) else fail Problem.bad_escape }

fn char_of(code: Int) -> Char { Char.of(u32(code)) else fail Problem.bad_escape }

fn skip_spaces(input: [Char]) -> [Char] {
  input[input.find_where(c => not c.is_space()) else input.size..]
}

fn text_of(chars: [Char]) -> Text {
  claim chars_of(result) == chars

  text = Text.from_chars(chars)
  proof has_chars(text, chars)
  text
}

pub proof fn reads_back(matchers: [Matcher]) {
  require matchers.size > 0

  claim read(write(matchers)) == matchers
}

// Whether the text's first word is just lowercase letters, as a command's is.
pub spec fn begins_with_word(text: [u8], word: [u8]) -> Bool {
  word.size > 0
    and (every byte in word { 'a' <= byte <= 'z' })
    and word.is_prefix_of(text.trim())
    and (text.trim().size == word.size or text.trim()[word.size] is ' ' | '\t')
}
