// The alerts that are firing.
import json { Json }
import ./json_files { Unreadable }

pub data Alert is Json { labels: Map<Text, Text> }

// Reads a JSON list of alerts, as Alertmanager gives it. All but their labels is ignored.
pub fn read(contents: [u8]) -> List<Alert> {
  json.decode<List<Alert>>(contents) catch e {
    fail Unreadable.of("that isn't a list of alerts", e)
  }
}

// Returns the label's value, which is empty if the alert lacks it. Read labels only through this
// and `names`, so that nothing can tell a missing label from an empty one.
pub fn Alert.value(self, name: Str) -> Str { @labels.get(name) else "" }

// Returns the names of the labels that aren't empty, sorted.
pub fn Alert.names(self) -> List<Text> {
  claim every name: Text {
    result.has(name) == (@labels.get(name) is some(value) and not value.is_empty())
  }

  @labels.keys().filter(name => not @value(name).is_empty()).sorted()
}
