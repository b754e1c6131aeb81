// Generated sessions, compared with a simple model. The model is kept apart from the code that it
// checks.
import server/scenarios
import ../main { piped, with_tool }
import ../matchers { Operator }
import ../silences
import ./samples { json_list }

// Few names and values, so that matchers and labels often meet.
pub type Name = a | b

pub table Value | typed: Str | text: Str {
  empty         | `""`       | ""
  x             | "x"        | "x"
  xy            | "xy"       | "xy"
  y             | "y"        | "y"
}

pub data Rule { name: Name, operator: Operator, value: Value }
data Labels { a: Value?, b: Value? }
type Step = add(Rule) | replace(u8, Rule) | remove(u8) | undo

pub fn Rule.typed(self) -> Text {
  symbol = match @operator {
    :equals => "="
    :differs => "!="
    :starts_with => "^="
  }

  "{@name.name}{symbol}{@value.typed}"
}

fn Rule.holds(self, labels: Labels) -> Bool {
  actual = (if @name is :a { labels.a } else { labels.b }) else :empty
  match @operator {
    :equals => actual == @value
    :differs => actual != @value
    :starts_with => @value is :empty or actual == @value or (@value, actual) == (:x, :xy)
  }
}

fn Labels.json(self, id: Int) -> Text {
  var members = `"id": "` + "{id}\""
  if @a is some(value) { members += ", \"a\": \"{value.text}\"" }
  if @b is some(value) { members += ", \"b\": \"{value.text}\"" }
  "\{\"labels\": \{{members}}}"
}

fn Labels.shown(self, id: Int) -> Text {
  var line = ""
  if @a is some(value) and value is not :empty { line += "a={value.text}, " }
  if @b is some(value) and value is not :empty { line += "b={value.text}, " }
  line + "id={id}"
}

fn is_too_broad(rules: [Rule]) -> Bool {
  rules.all(rule => rule.holds(Labels { a: none, b: none }))
}

fn model_section(title: Str, items: [Text]) -> Text {
  if items.is_empty() { return "{title}: none\n" }
  "{title} ({items.size}):\n" + items.map(item => "  {item}\n").join("")
}

fn model_preview(rules: [Rule], firing: [Labels]) -> Text {
  var muted = List<Text>(), left = List<Text>(), numbered = List<Text>()
  for id, labels in firing {
    edit list = if rules.all(rule => rule.holds(labels)) { muted } else { left }
    list.push(labels.shown(id))
  }

  for at, rule in rules { numbered.push("{at + 1}. {rule.typed()}") }
  noun = if firing.size == 1 { "alert" } else { "alerts" }
  warning = if is_too_broad(rules) {
    "Not ready: {silences.too_broad_message}.\n"
  } else if left.is_empty() and not firing.is_empty() {
    "Careful: that's every firing alert.\n"
  } else {
    ""
  }

  model_section("Would leave", left)
    + model_section("Would mute", muted)
    + model_section("Matchers", numbered)
    + "Mutes {muted.size} of {firing.size} firing {noun}.\n{warning}"
}

test "matches a simple model" (firing: List<Labels>, steps: List<Step>) with scenarios {
  var rules = List<Rule>(), lines: List<Text> = ["show"], shown = model_preview([], firing)
  var earlier = List<List<Rule>>()
  for step in steps {
    before = copy rules
    match step {
      :undo => {
        rules = earlier.pop() else continue
        lines.push("undo")
      }
      :add(rule) => {
        rules.push(rule)
        lines.push(rule.typed())
      }
      _ if rules.is_empty() => continue
      :replace(n, rule) => {
        at = Int(n) % rules.size
        rules[at] = rule
        lines.append(["edit {at + 1}", rule.typed()])
      }
      :remove(n) => {
        at = Int(n) % rules.size
        _ = rules.remove(at)
        lines.push("remove {at + 1}")
      }
    }

    if step is not :undo and rules != before { earlier.push(before) }
    shown += model_preview(rules, firing)
  }

  is_refused = is_too_broad(rules)
  if is_refused {
    shown += "silence: line {lines.size + 1}: {silences.too_broad_message}\n"
  }

  written = "matchers: {rules.map(rule => rule.typed()).join(", ")}\nduration: 5m0s\ncomment: c\n"
  with_tool(() => {
    alerts_json = json_list(List.filled_by(firing.size, id => firing[id].json(id)))
    outcome = piped(alerts_json, lines + ["done", "5m", "c"])
    expect outcome.stderr.cut('\n').1 == shown  // All that follows the greeting.
    expect (outcome.exit_code, outcome.stdout) == if is_refused { (1, "") } else { (0, written) }
  })
}
