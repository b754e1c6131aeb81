// Matchers as text, such as `service=billing, summary!="disk full"`. A name or a value is a word,
// which is written bare if it can be, and otherwise in double quotes.
import ./matchers { Matcher, Operator }

pub type Problem =
  | missing_name
  | missing_operator
  | missing_comma
  | needs_quotes(Char)
  | unclosed_quote
  | bad_escape

pub table Problem.message(self) -> Text {
  :missing_name            => "expected a label name, as in service=billing"
  :missing_operator        => "expected =, != or ^= after the label name"
  :missing_comma           => "put a comma between matchers, or quotes around a value with spaces"
  :needs_quotes('~' | '*') => "there are no patterns: use ^= for a prefix, or quote the value"
  :needs_quotes(c)         => "a value with {write_word("{c}")} in it needs double quotes"
  :unclosed_quote          => "the closing quote is missing"
  :bad_escape              => `a backslash begins \", \\ or a code such as \u000a`
}

// Besides the syntax's own characters, this leaves out those of patterns and of other tools'
// quoting, so that host=~db.* or host='db' is refused and not taken literally.
fn is_bare(c: Char) -> Bool {
  not (c.is_space() or c.is_unsafe_to_print() or is_reserved(c))
}

fn is_reserved(c: Char) -> Bool {
  c is '=' | '!' | '^' | ',' | '"' | '\\' | '\'' | '~' | '*' | '{' | '}'
}

pub fn write(matchers: [Matcher]) -> Text {
  var text = ""
  for at, matcher in matchers {
    if at > 0 { text.add(", ") }
    text.add(write_matcher(matcher))
  }

  text
}

pub fn write_matcher(matcher: Matcher) -> Text {
  write_word(matcher.name) + matcher.operator.symbol + write_word(matcher.value)
}

// The result has no line break, and nothing else that a terminal would act on.
pub fn write_word(word: Str) -> Text {
  chars = word.char_list()
  if not chars.is_empty() and chars.all(is_bare) { return word }
  var written: List<Char> = ['"']
  for c in chars { written.append(escape(c)) }
  written.push('"')
  Text.from_chars(written)
}

// The only unsafe characters above U+FFFF are for private use, and a terminal doesn't act on them.
fn escape(c: Char) -> List<Char> {
  code = Int(c)
  if c is '"' | '\\' { return ['\\', c] }
  if not c.is_unsafe_to_print() or code > 0xffff { return [c] }
  ['\\', 'u', hex(code / 0x1000), hex(code / 0x100 % 16), hex(code / 16 % 16), hex(code % 16)]
}

fn hex(digit: Int) -> Char {
  require 0 <= digit < 16

  Char(u8(if digit < 10 { Int('0') + digit } else { Int('a') + digit - 10 }))
}

// Reads one or more matchers, with commas between them.
pub fn read(text: Str) -> List<Matcher> {
  chars = text.char_list()
  var matchers = List<Matcher>(), rest = chars[..]
  loop {
    (matcher, after) = read_matcher(rest)
    matchers.push(matcher)
    rest = skip_spaces(after)
    next = rest.first() else return matchers
    if next != ',' {
      fail if rest.size < after.size { Problem.missing_comma } else { Problem.needs_quotes(next) }
    }

    rest = rest[1..]
  }
}

// Returns none unless the text is exactly one word.
pub fn word_of(text: Str) -> Text? {
  chars = text.char_list()
  (word, rest) = read_word(chars) catch _ { return none }
  if rest.is_empty() { word } else { none }
}

// Each of these readers returns what it read from the start of its input, and the rest.
fn read_matcher(input: [Char]) -> (Matcher, [Char]) {
  start = skip_spaces(input)
  (name, after_name) = read_word(start)
  if after_name.size == start.size { fail Problem.missing_name }
  (operator, after_operator) =
    read_operator(skip_spaces(after_name)) else fail Problem.missing_operator
  (value, rest) = read_word(skip_spaces(after_operator))
  (Matcher { name, operator, value }, rest)
}

fn read_operator(input: [Char]) -> (Operator, [Char])? {
  match input {
    ['=', ..] => (:equals, input[1..])
    ['!', '=', ..] => (:differs, input[2..])
    ['^', '=', ..] => (:starts_with, input[2..])
    else => none
  }
}

fn read_word(input: [Char]) -> (Text, [Char]) {
  if input.first() == '"' { return read_quoted(input[1..]) }
  end = input.find_where(c => not is_bare(c)) else input.size
  (Text.from_chars(input[..end]), input[end..])
}

// The input begins after the opening quote.
fn read_quoted(input: [Char]) -> (Text, [Char]) {
  var word = List<Char>(), rest = input
  while rest.first() != '"' {
    (c, after) = read_char(rest)
    word.push(c)
    rest = after
  }

  (Text.from_chars(word), rest[1..])
}

fn read_char(input: [Char]) -> (Char, [Char]) {
  match input {
    [] => fail Problem.unclosed_quote
    ['\\', '"' | '\\', ..] => (input[1], input[2..])
    ['\\', 'u', a, b, c, d, ..] => (from_hex(a, b, c, d) else fail Problem.bad_escape, input[6..])
    ['\\', ..] => fail Problem.bad_escape
    [c, ..] => (c, input[1..])
  }
}

fn from_hex(a: Char, b: Char, c: Char, d: Char) -> Char? {
  high = (try a.to_digit(16)) * 16 + (try b.to_digit(16))
  low = (try c.to_digit(16)) * 16 + (try d.to_digit(16))
  Char.of(u32(high * 0x100 + low))
}

fn skip_spaces(input: [Char]) -> [Char] {
  input[input.find_where(c => not c.is_space()) else input.size..]
}
