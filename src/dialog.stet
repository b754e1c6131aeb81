// Asks for lines and shows the answers. All of it goes to standard error.
import io
import ./workbench { Workbench }

pub type Answer = line(Text) | not_text | ended

pub unique type Dialog { pub readonly is_interactive: Bool, reader: io.Reader }

pub fn Dialog.new() -> Dialog {
  Dialog { is_interactive: Terminal.is_terminal(:input), reader: io.stdin() }
}

pub fn Dialog.ask(edit self, bench: Workbench) -> Answer {
  if @is_interactive { _ = Stderr.write(bench.label().bytes) }
  bytes = @reader.read_line() else return :ended
  :line(bytes.utf8() else return :not_text)
}

pub fn show(lines: [Text]) { io.print_error(lines.join("\n")) }
