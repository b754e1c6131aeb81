// The alerts that are firing.
import json { Json }

pub data Alert is Json { labels: Map<Text, Text> }

// Where a file is wrong, and why.
pub data Unreadable { message: Text }

Unreadable is Shown {
  fn text(self) -> Text { @message }
}

// Reads a JSON list of alerts, as Alertmanager gives it. All but their labels is ignored.
pub fn read(contents: [u8]) -> List<Alert> {
  json.decode<List<Alert>>(contents) catch e { fail Unreadable { message: without_advice("{e}") } }
}

// The JSON library puts its advice to programmers in parentheses. No label's name is in its
// messages, so those are the only ones.
pub fn without_advice(message: Str) -> Text {
  (before, some(advice)) = message.cut_text(" (") else return message
  before + (advice.cut_last(')').1 else "")
}

// Returns the label's value, which is empty if the alert lacks it. Read labels only through this
// and `names`, so that nothing can tell a missing label from an empty one.
pub fn Alert.value(self, name: Str) -> Str { @labels.get(name) else "" }

// Returns the names of the labels that aren't empty, sorted.
pub fn Alert.names(self) -> List<Text> {
  claim every name: Text {
    result.has(name) == (@labels.get(name) is some(value) and not value.is_empty())
  }

  @labels.keys().filter(name => not @value(name).is_empty()).sorted()
}
