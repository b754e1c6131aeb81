// A finished silence, and the rules that it has to meet.
import time
import unicode
import ./alertmanager
import ./alerts { Alert }
import ./matchers { Matcher, all_match, is_match, mutes }
import ./schedule { Period }
import ./syntax

pub type Length = Duration where it > 0s

// A line break in a comment could pass for another line of the silence.
pub type Comment = Text
  where is_visible(it)
    and not it.has_controls()
    and not has_separators(it)
    and not has_overrides(it)

fn is_visible(text: Str) -> Bool {
  text.char_list().any(c => not c.is_space() and not unicode.is_default_ignorable(c))
}

// These two make even digits and Latin letters read in another order than they're stored in.
pub fn has_overrides(text: Str) -> Bool { text.char_list().any(c => c is '\u{202d}' | '\u{202e}') }

// Unicode's line and paragraph separators break a line, though they aren't control characters.
fn has_separators(text: Str) -> Bool { text.char_list().any(c => c is '\u{2028}' | '\u{2029}') }

// How a silence is written: as three lines, or as JSON for Alertmanager.
pub type Form = lines | json(author: Comment, period: Period)

pub type Silence {
  pub readonly matchers: List<Matcher>,
  pub readonly length: Length,
  pub readonly comment: Comment,
  pub readonly form: Form,
}
  claim not all_match(@matchers, Alert { labels: Map() })

pub const too_broad_message =
  "even an alert with no labels would be muted, so add a matcher like name=value"

// True of no matchers at all, too.
pub fn is_too_broad(matchers: [Matcher]) -> Bool {
  claim result == all_match(matchers, Alert { labels: Map() })

  mutes(matchers, Alert { labels: Map() })
}

// Returns none if the matchers are too broad.
pub fn Silence.of(
  take matchers: List<Matcher>,
  length: Length,
  take comment: Comment,
  take form: Form = :lines,
) -> Silence? {
  claim (result is none) == all_match(old matchers, Alert { labels: Map() })
  claim if result is some(silence) {
    silence.matchers == old matchers
      and silence.length == length
      and silence.comment == old comment
      and silence.form == old form
  }

  if is_too_broad(matchers) { return none }
  Silence { matchers, length, comment, form }
}

// Whatever fires later, a silence leaves it alone if it has none of the labels that were named.
pub proof fn unrelated_alerts_are_left(silence: Silence, alert: Alert) {
  require every matcher in silence.matchers { not alert.labels.has(matcher.name) }

  claim not mutes(silence.matchers, alert)
}

// All that Unicode takes for the end of a line.
spec fn is_line_break(code: Int) -> Bool { code is 0x0a..=0x0d | 0x85 | 0x2028 | 0x2029 }

spec fn is_one_line(text: Str) -> Bool {
  every code in utf8_chars(text.bytes) { not is_line_break(code) }
}

// Neither a label nor a comment can add a line that would pass for another part of the silence.
pub proof fn adds_no_line(silence: Silence) {
  claim is_one_line(syntax.write(silence.matchers))
  claim is_one_line(silence.comment)

  syntax.code_points(syntax.write(silence.matchers))
}

// Whoever finds the silence can see something in its comment, and nothing there overrides the
// direction of its letters.
pub proof fn comment_can_be_read(silence: Silence) {
  claim any c in silence.comment.chars.remaining() {
    not c.is_space() and not unicode.is_default_ignorable(c)
  }

  claim every c in silence.comment.chars.remaining() { Int(c) != 0x202d and Int(c) != 0x202e }
}

pub fn Silence.written(self) -> Text {
  claim match @form {
    :lines => any matchers: Text {
      syntax.is_written(matchers, @matchers)
        and result.bytes
          == "matchers: "
            + matchers.bytes
            + "\nduration: "
            + time.format_duration(@length).bytes
            + "\ncomment: "
            + @comment.bytes
            + "\n"
    }
    :json(author, period) =>
      result.bytes == alertmanager.write(@matchers, period, author, @comment).bytes + "\n"
  }

  match @form {
    :lines => "matchers: {syntax.write(@matchers)}\n"
      + "duration: {time.format_duration(@length)}\n"
      + "comment: {@comment}\n"
    :json(author, period) => alertmanager.write(@matchers, period, author, @comment) + "\n"
  }
}
