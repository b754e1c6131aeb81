// Why written matchers read back. The writers are claimed to produce the spellings below, and each
// reader to recover whatever is spelled at the start of its input.
part of syntax

spec fn chars_of(text: Str) -> [Char] { text.chars.remaining() }

spec fn spelled_char(c: Char) -> [Char] {
  claim is_printable(result)

  code = Int(c)
  if c is '"' | '\\' { return ['\\', c] }
  if not needs_code(c) { return [c] }
  if code <= 0xffff { return ['\\', 'u'] + spelled_digits(code) }
  ['\\', 'U'] + spelled_digits(code / 0x10000) + spelled_digits(code % 0x10000)
}

spec fn spelled_digits(code: Int) -> [Char] {
  require 0 <= code <= 0xffff

  [hex(code / 0x1000), hex(code / 0x100 % 16), hex(code / 16 % 16), hex(code % 16)]
}

// What follows a word's opening quote.
spec fn spelled_quoted(word: [Char]) -> [Char] {
  claim result.size > 0
  claim is_printable(result)

  first = word.first() else return ['"']
  spelled_char(first) + spelled_quoted(word[1..])
}

spec fn can_be_bare(word: [Char]) -> Bool {
  word.size > 0 and every c in word { is_bare(c) }
}

spec fn spelled_word(word: [Char]) -> [Char] {
  claim result.size > 0 and not result[0].is_space()

  if can_be_bare(word) { word } else { ['"'] + spelled_quoted(word) }
}

spec fn spelled_operator(operator: Operator) -> [Char] {
  match operator {
    :equals => ['=']
    :differs => ['!', '=']
    :starts_with => ['^', '=']
  }
}

spec fn spelled_matcher(matcher: Matcher) -> [Char] {
  spelled_word(chars_of(matcher.name))
    + spelled_operator(matcher.operator)
    + spelled_word(chars_of(matcher.value))
}

spec fn spelled_list(matchers: [Matcher]) -> [Char] {
  first = matchers.first() else return []
  if matchers.size == 1 { return spelled_matcher(first) }
  spelled_matcher(first) + [',', ' '] + spelled_list(matchers[1..])
}

// Whether the input begins with a spelling, and no bare word could run on past its end.
spec fn leads(spelling: [Char], input: [Char]) -> Bool {
  spelling.is_prefix_of(input)
    and (input.size == spelling.size or not is_bare(input[spelling.size]))
}

proof fn same_chars(a: Str, b: Str) {
  claim if chars_of(a) == chars_of(b) { a == b }

  utf8_back(a.bytes, b.bytes)
}

proof fn has_chars(text: Str, chars: [Char]) {
  require utf8_chars(text.bytes) == chars.map(c => Int(u32(c)))

  claim chars_of(text) == chars

  code_points(text)
}

proof fn one_more(matchers: [Matcher], last: Matcher) {
  claim spelled_list(matchers + [last])
    == if matchers.size == 0 {
      spelled_matcher(last)
    } else {
      spelled_list(matchers) + [',', ' '] + spelled_matcher(last)
    }

  if matchers.size > 0 { one_more(matchers[1..], last) }
}

// Where the first operator or quote is, in written matchers.
spec fn after_bare_name(matchers: [Matcher]) -> Int {
  require matchers.size > 0
  claim 0 <= result < spelled_list(matchers).size
  claim spelled_list(matchers)[result] is '=' | '!' | '^' | '"'
  claim every at in 0..result { is_bare(spelled_list(matchers)[at]) }

  name = chars_of(matchers[0].name)
  if can_be_bare(name) { name.size } else { 0 }
}

// While a text is ASCII, its bytes are its characters.
proof fn ascii_prefix(bytes: [u8], size: Int) {
  require 0 <= size <= bytes.size, every at in 0..size { bytes[at] < 128 }

  claim size <= utf8_chars(bytes).size
  claim every at in 0..size { utf8_chars(bytes)[at] == bytes[at] }
  claim if size == bytes.size { utf8_chars(bytes).size == size }

  if size > 0 { ascii_prefix(bytes[1..], size - 1) }
}

pub proof fn written_is_not_blank(text: Str, matchers: [Matcher]) {
  require is_written(text, matchers)

  claim not text.is_blank()
}

// An operator or a quote comes before the first space, so the first word isn't just letters.
pub proof fn written_is_not_a_word(text: Str, matchers: [Matcher], word: [u8]) {
  require is_written(text, matchers)

  claim not begins_with_word(text.bytes, word)

  code_points(text)
  prove utf8_chars(text.bytes)[after_bare_name(matchers)] is '=' | '!' | '^' | '"'
  if begins_with_word(text.bytes, word) {
    // The word and the space after it are ASCII, so none of them can be that character.
    ascii_prefix(text.bytes, min(word.size + 1, text.size))
  }
}

pub proof fn code_points(text: Str) {
  claim chars_of(text).map(c => Int(u32(c))) == utf8_chars(text.bytes)
}
