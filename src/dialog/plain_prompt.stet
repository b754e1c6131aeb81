// Asks on a terminal that can't run the line editor. The terminal stays in its normal mode, where
// it sends a line at Enter, and Ctrl-C is a signal. What's been read ahead is in the reader.
import io
import tasks
import ../dialog { Answer }
import ./interrupts { Interrupts }
import ./waiting

// How the wait for a line ended.
type Wait = entered | ended | canceled | failed(io.Error)

pub fn ask(edit reader: io.Reader, control_c: Interrupts, label: Str) -> Answer {
  if control_c.take_pending() { dialog.show([interrupts.warning]) }
  _ = Stderr.write(label.bytes)
  (wait, is_signaled) = tasks.race(
    () => wait_for_enter(edit reader) catch e {
      if e.reason is :canceled { Wait.canceled } else { Wait.failed(e) }
    },
    () => control_c.wait(),
  )

  // Ctrl-C may have come as well, just before the line did.
  is_interrupted = is_signaled or control_c.take_pending()
  match wait {
    :entered if not is_interrupted => return take_line(edit reader)
    :ended if not is_interrupted => return :ended
    // A terminal discards what was typed before Ctrl-C, so this came after it. The reader keeps it
    // for the next question.
    :entered | :ended => {}
    // A new reader forgets any part of a line that Ctrl-D had sent.
    :canceled => reader = io.stdin()
    :failed(e) => fail e
  }

  _ = Stderr.write("\n".bytes)
  if control_c.may_lose_preview { dialog.show([interrupts.warning]) }
  :canceled
}

// Only Enter enters a line. Ctrl-D sends part of one, and a second ends the input.
fn wait_for_enter(edit reader: io.Reader) -> Wait {
  while not reader.buffered().has('\n') {
    size = reader.buffered().size
    if reader.fill(size + 1) == size { return :ended }
  }

  :entered
}

fn take_line(edit reader: io.Reader) -> Answer {
  bytes = reader.read_line() else return :ended
  if waiting.may_be_cut(bytes) { :refused(waiting.too_long) } else { Answer.of(bytes) }
}

// Returns whether the reader held anything.
pub fn clear(edit reader: io.Reader) -> Bool {
  size = reader.buffered().size
  reader.skip(size)
  size > 0
}
