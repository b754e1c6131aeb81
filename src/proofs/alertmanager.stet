// Why an entry mutes what its matcher does. Alertmanager's matching is modeled for as much of its
// regular expressions as a prefix needs.
part of alertmanager

// What has a meaning in Alertmanager's regular expressions, unless a backslash comes before it.
spec fn is_metacharacter(byte: u8) -> Bool {
  byte is '$' | '('..='+' | '.' | '?' | '['..='^' | '{'..='}'
}

// Whether the pattern matches the whole value. It's none for a pattern that the model leaves out,
// which is any but literal characters and a final `.*`.
spec fn pattern_matches(pattern: [u8], value: [u8], dot_is_any: Bool) -> Bool? {
  first = pattern.first() else return value.size == 0
  if pattern == ['.', '*'] { return dot_is_any or not value.has('\n') }
  size = if first == '\\' { 2 } else { 1 }
  if pattern.size < size or is_metacharacter(pattern[size - 1]) != (size == 2) { return none }
  rest_matches = try pattern_matches(pattern[size..], value[min(1, value.size)..], dot_is_any)
  value.first() == pattern[size - 1] and rest_matches
}

spec fn label_of(alert: Alert, name: Text) -> [u8] {
  if alert.labels.get(name) is some(value) { value.bytes } else { [] }
}

// Whether Alertmanager would match the alert, or none if the model can't say.
spec fn entry_matches(entry: Entry, alert: Alert) -> Bool? {
  actual = label_of(alert, entry.name)
  if not entry.is_regex { return (actual == entry.value.bytes) == entry.is_equal }
  has_flag = "(?s)".bytes.is_prefix_of(entry.value.bytes)
  pattern = if has_flag { entry.value.bytes[4..] } else { entry.value.bytes }
  (try pattern_matches(pattern, actual, has_flag)) == entry.is_equal
}

// The pattern that matches just these bytes.
spec fn literal_for(bytes: [u8]) -> [u8] {
  claim result.first() != '('

  first = bytes.first() else return []
  (if is_metacharacter(first) { ['\\', first] } else { [first] }) + literal_for(bytes[1..])
}

// The pattern for a prefix, without the flag.
spec fn pattern_for(prefix: [u8]) -> [u8] { literal_for(prefix) + ['.', '*'] }

proof fn one_more(bytes: [u8], last: u8) {
  claim literal_for(bytes + [last]) == literal_for(bytes) + literal_for([last])

  if bytes.size > 0 { one_more(bytes[1..], last) }
}

// Whether the entry is the matcher's, where a prefix's pattern begins with this flag.
spec fn is_entry_for(entry: Entry, matcher: Matcher, flag: [u8]) -> Bool {
  entry.name == matcher.name
    and entry.is_regex == (matcher.operator is :starts_with)
    and entry.is_equal == (matcher.operator is not :differs)
    and entry.value.bytes
      == if entry.is_regex { flag + pattern_for(matcher.value.bytes) } else { matcher.value.bytes }
}

spec fn are_written(entries: [Entry], matchers: [Matcher]) -> Bool {
  entries.size == matchers.size
    and every at, matcher in matchers { is_entry_for(entries[at], matcher, "(?s)") }
}

// A handwritten pattern may lack the flag.
spec fn are_loaded(entries: [Entry], matchers: [Matcher]) -> Bool {
  entries.size == matchers.size and every at, matcher in matchers {
    is_entry_for(entries[at], matcher, "(?s)") or is_entry_for(entries[at], matcher, "")
  }
}

proof fn pattern_is_prefix(prefix: [u8], value: [u8], dot_is_any: Bool) {
  require dot_is_any or not value.has('\n')

  claim pattern_matches(pattern_for(prefix), value, dot_is_any) == prefix.is_prefix_of(value)

  if prefix.size > 0 {
    pattern_is_prefix(prefix[1..], value[min(1, value.size)..], dot_is_any)
  }
}

// Whatever fires later, Alertmanager matches it just as the preview would have.
pub proof fn written_matches_alike(entry: Entry, matcher: Matcher, alert: Alert) {
  require is_entry_for(entry, matcher, "(?s)")

  claim entry_matches(entry, alert) == is_match(matcher, alert)

  pattern_is_prefix(matcher.value.bytes, label_of(alert, entry.name), true)
}

// A pattern with no flag differs from its prefix only for a value that has a line break.
pub proof fn handwritten_matches_alike(entry: Entry, matcher: Matcher, alert: Alert) {
  require is_entry_for(entry, matcher, ""), not label_of(alert, entry.name).has('\n')

  claim entry_matches(entry, alert) == is_match(matcher, alert)

  pattern_is_prefix(matcher.value.bytes, label_of(alert, entry.name), false)
}
