// What a matcher means, and which alerts a list of them mutes.
import ./alerts { Alert }

pub table Operator | symbol: Str {
  equals           | "="
  differs          | "!="
  starts_with      | "^="
}

pub data Matcher { name: Text, operator: Operator, value: Text }

// The spec's definition of a match.
pub spec fn is_match(matcher: Matcher, alert: Alert) -> Bool {
  actual: [u8] = if alert.labels.get(matcher.name) is some(value) { value.bytes } else { [] }
  match matcher.operator {
    :equals => actual == matcher.value.bytes
    :differs => actual != matcher.value.bytes
    :starts_with => matcher.value.bytes.is_prefix_of(actual)
  }
}

pub spec fn all_match(matchers: [Matcher], alert: Alert) -> Bool {
  every matcher in matchers { is_match(matcher, alert) }
}

pub fn Matcher.matches(self, alert: Alert) -> Bool {
  claim result == is_match(self, alert)

  actual = alert.value(@name)
  match @operator {
    :equals => actual == @value
    :differs => actual != @value
    :starts_with => actual.starts_with(@value)
  }
}

pub fn mutes(matchers: [Matcher], alert: Alert) -> Bool {
  claim result == all_match(matchers, alert)

  matchers.all(matcher => matcher.matches(alert))
}

// Giving an alert an empty label that it lacked changes no matcher's answer.
pub proof fn missing_is_empty(matcher: Matcher, lacking: Alert, empty: Alert, name: Text) {
  require not lacking.labels.has(name)
  require empty.labels.get(name) is some(value) and value.is_empty()
  require every other: Text {
    if other != name { lacking.labels.get(other) == empty.labels.get(other) }
  }

  claim matcher.matches(lacking) == matcher.matches(empty)
}

// Adding a matcher never mutes an alert that was left before.
pub proof fn adding_only_narrows(matchers: [Matcher], added: Matcher, alert: Alert) {
  claim if all_match(matchers + [added], alert) { all_match(matchers, alert) }
}
