// Values that several modules' tests share.
import ./alerts { Alert }
import ./matchers { Matcher, Operator }

pub fn alert(labels: [(Text, Text)]) -> Alert { Alert { labels: Map.of(labels, label => label) } }

pub fn matcher(name: Str, operator: Operator, value: Str) -> Matcher {
  Matcher { name, operator, value }
}
