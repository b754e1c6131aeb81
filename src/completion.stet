// Completes label names and values from the firing alerts.
import extra/fuzzy
import extra/term_ui { Completions }
import ./alerts { Alert }
import ./matchers { Matcher, Operator, is_match }
import ./syntax

// What the text before the cursor ends in. `start` is where that word begins.
type Place = name(start: Size) | value(start: Size, name: Text, operator: Operator)

spec fn is_firing_name(firing: [Alert], name: Str) -> Bool {
  any alert in firing {
    alert.labels.get(name) is some(value) and not value.is_empty()
  }
}

spec fn is_firing_value(firing: [Alert], name: Text, value: Text) -> Bool {
  any alert in firing { is_match(Matcher { name, operator: :equals, value }, alert) }
}

spec fn fits(firing: [Alert], place: Place, word: Text) -> Bool {
  match place {
    :name(_) => is_firing_name(firing, word)
    :value(_, name, _) => is_firing_value(firing, name, word)
  }
}

// Returns the words that could replace the one before the cursor, with the best first.
pub fn complete(firing: [Alert], before: Str) -> Completions {
  claim every candidate in result.candidates {
    find_place(before) is some(place)
      and any word: Text { syntax.spells(candidate, word) and fits(firing, place, word) }
  }

  place = find_place(before) else return Completions { start: 0, candidates: [] }
  (start, words) = match place {
    :name(start) => (start, names(firing))
    :value(start, name, operator) => (start, values(firing, name, operator))
  }

  ranked = fuzzy.query(letters(before[start..])).best_match_indexes(words, words.size)
  Completions { start, candidates: ranked.map(at => syntax.write_word(words[at])) }
}

fn names(firing: [Alert]) -> List<Text> {
  claim every name: Text { result.has(name) == is_firing_name(firing, name) }

  Set.of(firing.flat_map(alert => alert.names())).keys().sorted()
}

fn values(firing: [Alert], name: Str, operator: Operator) -> List<Text> {
  claim every value in result { is_firing_value(firing, name, value) }
  claim every alert in firing {
    alert.value(name).is_empty() or result.has(alert.value(name))
  }

  var found = Set<Text>()
  for at, alert in firing {
    invariant every value in found { is_firing_value(firing, name, value) }
    invariant every earlier in firing[..at] { found.has(earlier.value(name)) }

    found.add(alert.value(name))
  }

  // The empty value is no use as a prefix, or for a label that no alert has, which may be a typo.
  if operator is :starts_with or found.size == 1 { _ = found.swap_remove("") }
  found.keys().sorted()
}

// Returns none if the last matcher has a mistake before its value.
fn find_place(before: Str) -> Place? {
  var matcher_start: Size = 0, value_start: Size? = none, is_quoted = false, is_escaped = false
  for at, byte in before.bytes {
    match byte {
      _ if is_escaped => is_escaped = false
      '\\' => is_escaped = is_quoted
      '"' => is_quoted = not is_quoted
      _ if is_quoted => {}
      ',' => {
        matcher_start = at + 1
        value_start = none
      }
      '=' => value_start = at + 1  // Every operator ends with this.
      else => {}
    }
  }

  start = value_start else return :name(after_spaces(before, matcher_start))
  [matcher] = syntax.read(before[matcher_start..start]) catch _ { return none } else return none
  :value(after_spaces(before, start), matcher.name, matcher.operator)
}

// Skips the spaces that the reader would, which aren't only ASCII.
fn after_spaces(text: Str, at: Size) -> Size {
  var end = at
  for c in text[at..].chars {
    if not c.is_space() { break }
    end += c.utf8_size()
  }

  end
}

// Returns what a partly typed word says, without its quotes and escapes. An escape that isn't
// finished is left out.
fn letters(typed: Str) -> Text {
  syntax.word_of(typed)
    else syntax.word_of(typed + "\"")
    else syntax.word_of(typed.cut_last('\\').0 + "\"")
    else typed
}
