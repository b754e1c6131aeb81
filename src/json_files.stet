// What the alerts file and a --from file have in common: reading one, and saying what's wrong.
import cli
import io
import json

// Says where a file's contents are wrong, and why.
pub data Unreadable { message: Text }

pub fn Unreadable.of(problem: Str, cause: json.Error) -> Unreadable {
  Unreadable { message: "{problem}: {without_advice("{cause}")}" }
}

// The JSON library puts its advice to programmers in parentheses. No label's name is in its
// messages, so those are the only ones.
fn without_advice(message: Str) -> Text {
  (before, some(advice)) = message.cut_text(" (") else return message
  before + (advice.cut_last(')').1 else "")
}

pub fn contents(file: cli.File) -> List<u8> { io.reader(file.path()).read_all() }
