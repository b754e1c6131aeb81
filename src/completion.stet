// Completes label names and values from the firing alerts.
import extra/fuzzy
import extra/term_ui { Completions }
import ./alerts { Alert }
import ./matchers { Operator }
import ./syntax

// What the text before the cursor ends in. `start` is where that word begins.
type Place = name(start: Size) | value(start: Size, name: Text, operator: Operator)

// Returns the words that could replace the one before the cursor, with the best first.
pub fn complete(firing: [Alert], before: Str) -> Completions {
  place = find_place(before) else return Completions { start: 0, candidates: [] }
  (start, words) = match place {
    :name(start) => (start, names(firing))
    :value(start, name, operator) => (start, values(firing, name, operator))
  }

  ranked = fuzzy.query(letters(before[start..])).best_match_indexes(words, words.size)
  Completions { start, candidates: ranked.map(at => syntax.write_word(words[at])) }
}

fn names(firing: [Alert]) -> List<Text> {
  Set.of(firing.flat_map(alert => alert.names())).keys().sorted()
}

fn values(firing: [Alert], name: Str, operator: Operator) -> List<Text> {
  var found = Set<Text>()
  for alert in firing { found.add(alert.value(name)) }

  // The empty value is no use as a prefix, or for a label that no alert has, which may be a typo.
  if operator is :starts_with or found.size == 1 { _ = found.swap_remove("") }
  found.keys().sorted()
}

// Returns none if the last matcher has a mistake before its value.
fn find_place(before: Str) -> Place? {
  var matcher_start: Size = 0, value_start: Size? = none, is_quoted = false, is_escaped = false
  for at, byte in before.bytes {
    match byte {
      _ if is_escaped => is_escaped = false
      '\\' => is_escaped = is_quoted
      '"' => is_quoted = not is_quoted
      _ if is_quoted => {}
      ',' => {
        matcher_start = at + 1
        value_start = none
      }
      '=' => value_start = at + 1  // Every operator ends with this.
      else => {}
    }
  }

  start = value_start else return :name(after_spaces(before, matcher_start))
  [matcher] = syntax.read(before[matcher_start..start]) catch _ { return none } else return none
  :value(after_spaces(before, start), matcher.name, matcher.operator)
}

// Skips the spaces that the reader would, which aren't only ASCII.
fn after_spaces(text: Str, at: Size) -> Size {
  var end = at
  for c in text[at..].chars {
    if not c.is_space() { break }
    end += c.utf8_size()
  }

  end
}

// Returns what a partly typed word says, without its quotes and escapes. An escape that isn't
// finished is left out.
fn letters(typed: Str) -> Text {
  syntax.word_of(typed)
    else syntax.word_of(typed + "\"")
    else syntax.word_of(typed.cut_last('\\').0 + "\"")
    else typed
}
