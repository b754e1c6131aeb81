// Shows which firing alerts some matchers would mute, and which they would leave.
import ./alerts { Alert }
import ./matchers { Matcher, all_match, is_match, mutes }
import ./silences
import ./syntax

data Preview { muted: List<Alert>, left: List<Alert> }

fn Preview.new(matchers: [Matcher], firing: [Alert]) -> Preview {
  claim identical(result.muted, firing.filter(alert => all_match(matchers, alert)))
  claim identical(result.left, firing.filter(alert => not all_match(matchers, alert)))

  Preview {
    muted: firing.filter(alert => mutes(matchers, alert)),
    left: firing.filter(alert => not mutes(matchers, alert)),
  }
}

// Whether these lines are a title with a count, and then a line for each item.
spec fn is_section(lines: [Text], title: Str, items: [Text]) -> Bool {
  lines.size == 1 + items.size
    and lines[0].bytes
      == title.bytes
        + if items.size == 0 { ": none" } else { " (" + decimal_with_commas(items.size) + "):" }
    and every at, item in items { lines[1 + at].bytes == "  " + item.bytes }
}

spec fn is_total(line: Str, muted: Int, firing: Int) -> Bool {
  line.bytes
    == "Mutes "
      + decimal_with_commas(muted)
      + " of "
      + decimal_with_commas(firing)
      + if firing == 1 { " firing alert." } else { " firing alerts." }
}

// What matters most comes last, where it stays on the screen however many alerts there are.
pub fn lines(matchers: [Matcher], firing: [Alert]) -> List<Text> {
  spec left = firing.filter(alert => not all_match(matchers, alert))
  spec muted = firing.filter(alert => all_match(matchers, alert))
  spec muted_at = 1 + left.size
  spec matchers_at = muted_at + 1 + muted.size
  spec total_at = matchers_at + 1 + matchers.size
  claim result.size > total_at
  claim is_section(result[..muted_at], "Would leave", left.map(alert_line))
  claim is_section(result[muted_at..matchers_at], "Would mute", muted.map(alert_line))
  claim is_section(result[matchers_at..total_at], "Matchers", matcher_lines(matchers))
  claim is_total(result[total_at], muted.size, firing.size)
  claim result[total_at + 1..]
    == if all_match(matchers, Alert { labels: Map() }) {
      [not_ready]
    } else if firing.size > 0 and muted.size == firing.size {
      [careful]
    } else {
      []
    }

  preview = Preview(matchers, firing)
  section("Would leave", preview.left.map(alert_line))
    + section("Would mute", preview.muted.map(alert_line))
    + section("Matchers", matcher_lines(matchers))
    + [
      "Mutes {preview.muted.size.with_commas()} of {firing.size.with_noun("firing alert", "firing alerts")}.",
    ]
    + warnings(matchers, preview)
}

fn section(title: Str, items: [Text]) -> List<Text> {
  claim is_section(result, title, items)

  if items.is_empty() { return ["{title}: none"] }
  ["{title} ({items.size.with_commas()}):"] + items.map(item => "  {item}")
}

// The numbers are those that `edit` and `remove` take.
fn matcher_lines(matchers: [Matcher]) -> List<Text> {
  claim result.size == matchers.size
  claim every at, matcher in matchers {
    result[at].bytes == signed_decimal(at + 1) + ". " + syntax.write_matcher(matcher).bytes
  }

  List.filled_by(matchers.size, at => "{at + 1}. {syntax.write_matcher(matchers[at])}")
}

// An alert is shown as the matchers that would mute it, so that they can be pasted at the prompt.
fn alert_line(alert: Alert) -> Text {
  claim if labels_of(alert).is_empty() {
    result == "(no labels)"
  } else {
    syntax.is_written(result, labels_of(alert))
  }

  labels = labels_of(alert)
  if labels.is_empty() { "(no labels)" } else { syntax.write(labels) }
}

// Returns a matcher for each label that isn't empty.
fn labels_of(alert: Alert) -> List<Matcher> {
  claim every label in result {
    label.operator is :equals and not label.value.is_empty() and is_match(label, alert)
  }

  claim every name, value in alert.labels {
    value.is_empty() or any label in result { label.name == name }
  }

  alert.names().map(name => Matcher { name, operator: :equals, value: alert.value(name) })
}

const not_ready: Text = "Not ready: {silences.too_broad_message}."
const careful: Text = "Careful: that's every firing alert."

fn warnings(matchers: [Matcher], preview: Preview) -> List<Text> {
  if silences.is_too_broad(matchers) { return [not_ready] }
  if preview.left.is_empty() and not preview.muted.is_empty() { return [careful] }

  []
}
