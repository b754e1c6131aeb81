// The alerts that are firing.

pub data Alert { labels: Map<Text, Text> }

// Returns the label's value, which is empty if the alert lacks it. Read labels only through this,
// so that nothing can tell a missing label from an empty one.
pub fn Alert.value(self, name: Str) -> Str { @labels.get(name) else "" }
