// Silences in Alertmanager's JSON, where a prefix is a regular expression.
import json { Json }
import time
import ./alerts { Alert }
import ./json_files { Unreadable }
import ./matchers { Matcher, is_match }
import ./schedule { Period }
import ./syntax

part proofs/alertmanager

// A matcher as Alertmanager has it.
data Entry { name: Text, value: Text, is_regex: Bool, is_equal: Bool = true }

Entry is Json { casing = :camel }

// What's written for a silence.
data Posted {
  matchers: List<Entry>,
  starts_at: Moment,
  ends_at: Moment,
  created_by: Text,
  comment: Text,
}

Posted is Json { casing = :camel }

// Each matcher is decoded by itself, so that a refusal can give the number that a preview would.
data Saved is Json { matchers: List<json.RawJson> }

// Lets a dot match a line break.
const dot_flag = "(?s)"

fn is_special(byte: u8) -> Bool {
  byte is '\\' | '.' | '+' | '*' | '?' | '(' | ')' | '|' | '[' | ']' | '{' | '}' | '^' | '$'
}

// Returns one line for /api/v2/silences, without its line break.
pub fn write(matchers: [Matcher], period: Period, author: Str, comment: Str) -> Text {
  claim any posted: Posted {
    json.means(result.bytes, posted)
      and are_written(posted.matchers, matchers)
      and (posted.starts_at, posted.ends_at) == (period.starts, period.ends)
      and posted.created_by == author
      and posted.comment == comment
  }

  claim syntax.is_printable(result.chars.remaining())

  posted = Posted {
    matchers: matchers.map(Entry.of),
    starts_at: period.starts,
    ends_at: period.ends,
    created_by: author,
    comment,
  }

  // The line isn't the JSON library's work, so it's read back by that library before it's trusted.
  line = posted.line()
  if json.try_decode<Posted>(line) != posted or line.char_list().any(syntax.needs_code) {
    panic("a silence's JSON is one printable line that reads back")
  }

  line
}

fn Posted.line(self) -> Text {
  "\{\"matchers\":[{@matchers.map(write_entry).join(",")}],"
    + "\"startsAt\":\"{time.Timestamp.of(@starts_at)}\","
    + "\"endsAt\":\"{time.Timestamp.of(@ends_at)}\","
    + "\"createdBy\":{quote(@created_by)},\"comment\":{quote(@comment)}}"
}

fn Entry.of(matcher: Matcher) -> Entry {
  claim is_entry_for(result, matcher, "(?s)")

  is_regex = matcher.operator is :starts_with
  Entry {
    name: matcher.name,
    value: if is_regex { write_prefix(matcher.value) } else { matcher.value },
    is_regex,
    is_equal: matcher.operator is not :differs,
  }
}

fn write_prefix(prefix: Str) -> Text {
  claim result.bytes == "(?s)" + pattern_for(prefix.bytes)

  var literal = List<u8>()
  for at, byte in prefix.bytes {
    invariant literal + pattern_for(prefix.bytes[at..]) == pattern_for(prefix.bytes)

    if is_special(byte) { literal.push('\\') }
    literal.push(byte)
  }

  dot_flag + text_of(literal) + ".*"
}

fn write_entry(entry: Entry) -> Text {
  "\{\"name\":{quote(entry.name)},\"value\":{quote(entry.value)},"
    + "\"isRegex\":{entry.is_regex},\"isEqual\":{entry.is_equal}}"
}

// The JSON library would leave invisible characters as they are.
fn quote(text: Str) -> Text {
  var quoted = "\""
  for c in text.chars {
    if c is '"' | '\\' { quoted.push('\\') }
    if syntax.needs_code(c) { quoted.add(write_code(Int(c))) } else { quoted.push_char(c) }
  }

  quoted + "\""
}

fn write_code(code: Int) -> Text {
  if code <= 0xffff { return "\\u{code.hex(4)}" }
  high = 0xd800 + (code - 0x10000) / 0x400
  low = 0xdc00 + (code - 0x10000) % 0x400
  "\\u{high.hex(4)}\\u{low.hex(4)}"
}

// Reads the matchers of one silence, and ignores the rest of it.
pub fn read(contents: [u8]) -> List<Matcher> { matchers_of(read_entries(contents)) }

fn read_entries(contents: [u8]) -> List<Entry> {
  saved = json.decode<Saved>(contents) catch e { fail Unreadable.of("that isn't a silence", e) }
  if saved.matchers.is_empty() { fail Unreadable { message: "that silence has no matchers" } }
  var entries = List<Entry>()
  for at, raw in saved.matchers {
    // This is strict, or half of a surrogate pair would be read as another character.
    entry = json.decode_strict<Entry>(raw.text(), ignores_unknown_names: true) catch e {
      fail Unreadable.of("matcher {at + 1} of that silence can't be read", e)
    }

    entries.push(entry)
  }

  entries
}

// To skip an entry would mute too much, so one that has no matcher refuses them all.
fn matchers_of(entries: [Entry]) -> List<Matcher> {
  claim if succeeds { are_loaded(entries, result) }
  claim every meant: List<Matcher> {
    if are_loaded(entries, meant) { succeeds and result == meant }
  }

  var loaded = List<Matcher>()
  for at, entry in entries {
    invariant are_loaded(entries[..at], loaded)

    matcher = entry.matcher()
      else fail Unreadable { message: "matcher {at + 1} of that silence {entry.obstacle()}" }
    loaded.push(matcher)
  }

  loaded
}

// Returns none if no operator stands for the entry.
fn Entry.matcher(self) -> Matcher? {
  claim if result is some(found) {
    is_entry_for(self, found, "(?s)") or is_entry_for(self, found, "")
  }

  claim every meant: Matcher {
    if is_entry_for(self, meant, "(?s)") or is_entry_for(self, meant, "") { result == meant }
  }

  if not @is_regex {
    return Matcher {
      name: @name,
      operator: if @is_equal { :equals } else { :differs },
      value: @value,
    }
  }

  if not @is_equal { return none }
  prefix = try read_prefix(@value.bytes.strip_prefix(dot_flag) else @value.bytes)
  Matcher { name: @name, operator: :starts_with, value: text_of(prefix) }
}

// Says why an entry has no matcher.
fn Entry.obstacle(self) -> Str {
  if @is_equal {
    "is a regular expression, but not a plain prefix such as db-.*"
  } else {
    "is a negated regular expression, and there's no operator for that"
  }
}

// Returns none unless the pattern is a literal and then `.*`, with a backslash before just those
// characters of the literal that are special.
fn read_prefix(pattern: [u8]) -> List<u8>? {
  claim if result is some(prefix) { pattern == pattern_for(prefix) }
  claim every meant: List<u8> {
    if pattern == pattern_for(meant) { result == meant }
  }

  var prefix = List<u8>(), rest = pattern
  loop {
    invariant pattern == literal_for(prefix) + rest
    invariant every meant: List<u8> {
      if pattern == pattern_for(meant) {
        prefix.is_prefix_of(meant) and rest == pattern_for(meant[prefix.size..])
      }
    }

    (byte, size) = match rest {
      ['.', '*'] => return prefix
      ['\\', special, ..] if is_special(special) => (special, 2)
      [plain, ..] if not is_special(plain) => (plain, 1)
      else => return none
    }

    proof one_more(prefix, byte)
    prefix.push(byte)
    rest = rest[size..]
  }
}

fn text_of(take bytes: List<u8>) -> Text {
  bytes.into_text() else panic("only ASCII was added to a text or taken from it")
}
