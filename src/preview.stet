// Shows which firing alerts some matchers would mute, and which they would leave.
import ./alerts { Alert }
import ./matchers { Matcher, all_match, mutes }
import ./silences
import ./syntax

data Preview { muted: List<Alert>, left: List<Alert> }

fn Preview.new(matchers: [Matcher], firing: [Alert]) -> Preview {
  claim identical(result.muted, firing.filter(alert => all_match(matchers, alert)))
  claim identical(result.left, firing.filter(alert => not all_match(matchers, alert)))

  Preview {
    muted: firing.filter(alert => mutes(matchers, alert)),
    left: firing.filter(alert => not mutes(matchers, alert)),
  }
}

// What matters most comes last, where it stays on the screen however many alerts there are.
pub fn lines(matchers: [Matcher], firing: [Alert]) -> List<Text> {
  preview = Preview(matchers, firing)
  section("Would leave", preview.left.map(alert_line))
    + section("Would mute", preview.muted.map(alert_line))
    + section("Matchers", List.filled_by(matchers.size, at => matcher_line(at, matchers[at])))
    + [
      "Mutes {preview.muted.size.with_commas()} of {firing.size.with_noun("firing alert", "firing alerts")}.",
    ]
    + warnings(matchers, preview)
}

fn section(title: Str, items: [Text]) -> List<Text> {
  if items.is_empty() { return ["{title}: none"] }
  ["{title} ({items.size.with_commas()}):"] + items.map(item => "  {item}")
}

fn matcher_line(at: Int, matcher: Matcher) -> Text { "{at + 1}. {syntax.write_matcher(matcher)}" }

// An alert is shown as the matchers that would mute it, so that they can be pasted at the prompt.
fn alert_line(alert: Alert) -> Text {
  labels = alert.names().map(name => Matcher { name, operator: :equals, value: alert.value(name) })
  if labels.is_empty() { "(no labels)" } else { syntax.write(labels) }
}

fn warnings(matchers: [Matcher], preview: Preview) -> List<Text> {
  if silences.is_too_broad(matchers) { return ["Not ready: {silences.too_broad_message}."] }
  if preview.left.is_empty() and not preview.muted.is_empty() {
    return ["Careful: that's every firing alert."]
  }

  []
}
