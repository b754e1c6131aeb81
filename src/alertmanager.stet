// Silences in Alertmanager's JSON, where a prefix is a regular expression.
import json { Json }
import time
import ./alerts { Unreadable }
import ./matchers { Matcher }
import ./schedule { Period }
import ./syntax

// A matcher as Alertmanager has it.
data Entry { name: Text, value: Text, is_regex: Bool, is_equal: Bool = true }

Entry is Json { casing = :camel }

// Each matcher is decoded by itself, so that a refusal can give the number that a preview would.
data Saved is Json { matchers: List<json.RawJson> }

// Lets a dot match a line break.
const dot_flag = "(?s)"

fn is_special(byte: u8) -> Bool {
  byte is '\\' | '.' | '+' | '*' | '?' | '(' | ')' | '|' | '[' | ']' | '{' | '}' | '^' | '$'
}

// Returns one line for /api/v2/silences, without its line break.
pub fn write(matchers: [Matcher], period: Period, author: Str, comment: Str) -> Text {
  entries = matchers.map(Entry.of)
  "\{\"matchers\":[{entries.map(write_entry).join(",")}],"
    + "\"startsAt\":\"{time.Timestamp.of(period.starts)}\","
    + "\"endsAt\":\"{time.Timestamp.of(period.ends)}\","
    + "\"createdBy\":{quote(author)},\"comment\":{quote(comment)}}"
}

fn Entry.of(matcher: Matcher) -> Entry {
  is_regex = matcher.operator is :starts_with
  Entry {
    name: matcher.name,
    value: if is_regex { write_prefix(matcher.value) } else { matcher.value },
    is_regex,
    is_equal: matcher.operator is not :differs,
  }
}

fn write_prefix(prefix: Str) -> Text {
  var literal = List<u8>()
  for byte in prefix.bytes {
    if is_special(byte) { literal.push('\\') }
    literal.push(byte)
  }

  dot_flag + text_of(literal) + ".*"
}

fn write_entry(entry: Entry) -> Text {
  "\{\"name\":{quote(entry.name)},\"value\":{quote(entry.value)},"
    + "\"isRegex\":{entry.is_regex},\"isEqual\":{entry.is_equal}}"
}

// The JSON library would leave invisible characters as they are.
fn quote(text: Str) -> Text {
  var quoted = "\""
  for c in text.chars {
    if c is '"' | '\\' { quoted.push('\\') }
    if syntax.needs_code(c) { quoted.add(write_code(Int(c))) } else { quoted.push_char(c) }
  }

  quoted + "\""
}

fn write_code(code: Int) -> Text {
  if code <= 0xffff { return "\\u{code.hex(4)}" }
  high = 0xd800 + (code - 0x10000) / 0x400
  low = 0xdc00 + (code - 0x10000) % 0x400
  "\\u{high.hex(4)}\\u{low.hex(4)}"
}

// Reads the matchers of one silence, and ignores the rest of it. To skip a matcher would mute too
// much, so one that can't be read refuses them all.
pub fn read(contents: [u8]) -> List<Matcher> {
  saved = json.decode<Saved>(contents) catch e { fail unreadable("that isn't a silence", e) }
  if saved.matchers.is_empty() { fail Unreadable { message: "that silence has no matchers" } }
  var loaded = List<Matcher>()
  for at, raw in saved.matchers {
    place = "matcher {at + 1} of that silence"

    // This is strict, or half of a surrogate pair would be read as another character.
    entry = json.decode_strict<Entry>(raw.text(), ignores_unknown_names: true) catch e {
      fail unreadable("{place} can't be read", e)
    }

    loaded.push(entry.matcher() else fail Unreadable { message: "{place} {entry.obstacle()}" })
  }

  loaded
}

fn unreadable(problem: Str, cause: json.Error) -> Unreadable {
  Unreadable { message: "{problem}: {alerts.without_advice("{cause}")}" }
}

// Returns none if no operator stands for the entry.
fn Entry.matcher(self) -> Matcher? {
  if not @is_regex {
    return Matcher {
      name: @name,
      operator: if @is_equal { :equals } else { :differs },
      value: @value,
    }
  }

  if not @is_equal { return none }
  prefix = try read_prefix(@value.bytes.strip_prefix(dot_flag) else @value.bytes)
  Matcher { name: @name, operator: :starts_with, value: text_of(prefix) }
}

// Says why an entry has no matcher.
fn Entry.obstacle(self) -> Str {
  if @is_equal {
    "is a regular expression, but not a plain prefix such as db-.*"
  } else {
    "is a negated regular expression, and there's no operator for that"
  }
}

// Returns none unless the pattern is a literal and then `.*`, with a backslash before just those
// characters of the literal that are special.
fn read_prefix(pattern: [u8]) -> List<u8>? {
  var prefix = List<u8>(), rest = pattern
  loop {
    (byte, size) = match rest {
      ['.', '*'] => return prefix
      ['\\', special, ..] if is_special(special) => (special, 2)
      [plain, ..] if not is_special(plain) => (plain, 1)
      else => return none
    }

    prefix.push(byte)
    rest = rest[size..]
  }
}

fn text_of(take bytes: List<u8>) -> Text {
  bytes.into_text() else panic("only ASCII was added to a text or taken from it")
}
