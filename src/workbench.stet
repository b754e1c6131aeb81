// The silence that's being built, and what each typed line does to it.
import ./commands { Command }
import ./matchers { Matcher }
import ./syntax

pub type Workbench { pub readonly matchers: List<Matcher> }

// What the caller should do after a line.
pub type Reply = ask | preview | help | quit

// Why a line wasn't accepted.
pub data Refusal { message: Text }

pub fn Workbench.new() -> Workbench { Workbench { matchers: [] } }

pub fn Workbench.label(self) -> Text { "matcher> " }

pub fn Workbench.enter(edit self, line: Str) -> Reply {
  claim if fails { identical(self, old self) }

  // The matchers never change without a preview.
  claim if succeeds and result is not :preview { @matchers == old @matchers }

  if line.is_blank() { return :ask }
  if commands.split(line) is some((command, argument)) { return @run(command, argument) }
  @matchers.append(read_matchers(line))
  :preview
}

fn Workbench.run(self, command: Command, argument: Str) -> Reply {
  if not argument.is_empty() {
    fail Refusal { message: "nothing goes after {command.name}" }
  }

  match command {
    :show => :preview
    :help => :help
    :quit => :quit
  }
}

fn read_matchers(line: Str) -> List<Matcher> {
  syntax.read(line) catch problem { fail Refusal { message: problem.message() } }
}
