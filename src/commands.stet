// The commands that can be typed. `workbench.Stage` says which of them each question takes.
import unicode
import ./matchers { Matcher }
import ./syntax

// `edit` is a reserved word in Stet, so its case is called `revise`.
pub table Command | usage: Str | purpose: Str {
  revise          | "edit N"   | "change matcher N"
  remove          | "remove N" | "remove matcher N"
  undo            | "undo"     | "take back the last change to the matchers, here or at duration>"
  show            | "show"     | "preview the matchers again"
  done            | "done"     | "give a duration and a comment, and write the silence"
  help            | "help"     | "print this"
  quit            | "quit"     | "leave without writing a silence"
}

pub fn Command.word(self) -> Str { @usage.cut(' ').0 }

// Nothing may follow the other commands.
pub fn Command.takes_number(self) -> Bool { self is :revise | :remove }

const gaps = ascii_set(" \t")
const operator_starts = ascii_set("=!^")

// Returns the command that a line begins with, and the rest of the line. A word that's followed by
// an operator is a label's name, so `show = yes` isn't a command.
pub fn split(line: Str) -> (Command, Str)? {
  claim if result is some((command, _)) {
    syntax.begins_with_word(line.bytes, command.word().bytes)
  }

  claim every command: Command {
    if line.trim() == command.word() {
      result is some((found, rest)) and found == command and rest == ""
    }
  }

  text = line.trim()
  end = text.find_in(gaps) else text.size
  word = text[..end]
  rest = text[end..].trim()
  if unicode.trim(rest).get(0) is some(first) and operator_starts.has(first) { return none }
  (try Command.all.first_where(command => command.word() == word), rest)
}

expect split(" show ") == (:show, "")
expect split(each("show=yes", "show != yes", "show \u{a0}=yes", "shows", "")) is none

// Any kind of space may be around it, since a near miss would be taken as the comment. The
// inner `trim` changes nothing, but the proof of `quit_leaves` needs it.
pub fn is_quit(line: Str) -> Bool { unicode.trim(line.trim()) == Command.quit.word() }

expect is_quit(each("quit", " quit\t", "\u{3000}quit\u{a0}"))
expect not is_quit(each("quit paging", "quit=yes", "Quit", ""))

pub fn help() -> List<Text> {
  [
    "Type matchers to add them, with commas between them:",
    "  name=value    the label is this value",
    "  name!=value   the label is anything else",
    "  name^=prefix  the label begins with this",
    `A missing label counts as empty, so zone="" finds the alerts without a zone.`,
    "Commands:",
  ]
    + Command.all.map(command => "  {command.usage.pad_end(12)}  {command.purpose}")
    + ["Tab completes a name or a value, Up recalls a line, and Ctrl-C backs out."]
}

// Written matchers are never taken for a command, even if a label has a command's name.
pub proof fn written_is_no_command(line: Str, matchers: [Matcher]) {
  require syntax.is_written(line, matchers)

  claim split(line) is none

  if split(line) is some((command, _)) {
    syntax.written_is_not_a_word(line, matchers, command.word().bytes)
  }
}

pub proof fn numbered_is_split(line: Str, command: Command, number: Int) {
  require line.bytes == command.word().bytes + " " + signed_decimal(number)

  claim split(line) is some((found, rest)) and found == command and parsed_int(rest) == number
  claim not line.is_blank()

  int_reads_back(number, 0)
  digits = signed_decimal(number)
  prove digits.size > 0 and every byte in digits { byte == '-' or '0' <= byte <= '9' }
  prove line.trim() == line
  prove line.bytes.find_in(gaps) == command.word().size
  prove digits.trim() == digits
}
