// Keys that are waiting on the terminal before a question reads them. To read or drop them, the
// terminal has to be in a raw mode.
//
// In its normal mode, a terminal that holds nothing but one long line silently cuts it. It's in
// that mode at a plain prompt, and between the line editor's questions.
import tasks
import ../workbench { Refusal }

// Linux keeps 4,095 bytes. The rest is a margin for what's erased from a line after it was cut.
const max_line_bytes = 4000

// Whether this line, without its Enter, is too long to trust if it came in the normal mode.
pub fn may_be_cut(line: [u8]) -> Bool { line.size > max_line_bytes }

pub const too_long = Refusal {
  message: "that line is over {max_line_bytes.with_commas()} bytes, "
    + "so the terminal may have cut it: use shorter ones",
}

// A long paste reaches the program in pieces. A pause this long is taken as its end.
const paste_pause = 50ms

// The keys that were read ahead of the line editor, which gets them through `Replay`. It's a port
// because `Replay` takes from it while the editor's callbacks add to it.
pub shared port Backlog = Keys { add, pop, clear, is_empty, has_plain_line }

default Backlog = Keys {}

type Keys { unread: Deque<u8> = Deque() }

fn Keys.add(edit self, keys: [u8]) {
  for key in keys { @unread.push_back(key) }
}

fn Keys.pop(edit self) -> u8? { @unread.pop_front() }

// Returns whether there were any.
fn Keys.clear(edit self) -> Bool { not replace(edit @unread, Deque()).is_empty() }

fn Keys.is_empty(self) -> Bool { @unread.is_empty() }

// Whether an Enter comes before any other control key, so that the editor is sure to stop there.
fn Keys.has_plain_line(self) -> Bool {
  for key in @unread {
    if key < ' ' { return key is '\r' | '\n' }
  }

  false
}

// Standard input, with the backlog ahead of it.
pub data Replay {}

pub Replay is Stdin {
  forward read_into, open_file, stat_file

  fn read(self, max_bytes: Int) -> Stdin.read {
    :ok([Backlog.pop() else return Stdin.read(max_bytes)])
  }
}

// Drops all that's waiting behind a refused line, up to a pause, so that the rest of a paste can't
// go on without it. Returns the lines that report the refusal. They're shown after the dropping, so
// an answer to them is never dropped. `has_dropped` says that the caller had some input, too.
pub fn drop_behind(refusal: Refusal, has_dropped: Bool = false) -> List<Text> {
  var was_waiting = Backlog.clear() or has_dropped
  while read_piece(4096, paste_pause) is not none { was_waiting = true }
  if not was_waiting { return [refusal.message] }
  [refusal.message, "What was typed or pasted after that line was dropped."]
}

// Returns the keys up to an Enter or a pause, and doesn't wait for the first of them.
pub fn read_line() -> List<u8> {
  var keys = read_piece(1, 0s) else return []
  while without_enter(keys) is none { keys.append(read_piece(1, paste_pause) else break) }
  keys
}

// Returns none if the keys don't end with an Enter.
pub fn without_enter(keys: [u8]) -> [u8]? { keys.strip_suffix("\r") else keys.strip_suffix("\n") }

// Returns none if nothing came in time.
fn read_piece(max_bytes: Int, wait: Duration) -> List<u8>? {
  // The last side starts first, so even a busy machine can't end the wait before the read is tried.
  (_, reading) = tasks.race(() => tasks.sleep(wait), () => Stdin.read(max_bytes))
  if reading is :failed(e) { fail e }
  if reading is :ok(piece) { piece } else { none }
}
