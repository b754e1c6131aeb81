// Keys that are waiting on the terminal before a question reads them. To read them, the
// terminal has to be in a raw mode.
//
// In its normal mode, a terminal that holds nothing but one long line silently cuts it. It's in
// that mode at a plain prompt, and between the line editor's questions.
import tasks
import ../workbench { Refusal }

// Linux keeps 4,095 bytes. The rest is a margin for what's erased from a line after it was cut.
const max_line_bytes = 4000

// Whether this line, without its Enter, is too long to trust if it came in the normal mode.
pub fn may_be_cut(line: [u8]) -> Bool { line.size > max_line_bytes }

pub const too_long = Refusal {
  message: "that line is over {max_line_bytes.with_commas()} bytes, "
    + "so the terminal may have cut it: use shorter ones",
}

// A long paste reaches the program in pieces. A pause this long is taken as its end.
const paste_pause = 50ms

// The keys that were read ahead of the line editor, which gets them through `Replay`.
type Keys {
  unread: Deque<u8> = Deque(),
  is_checked: Bool = false,  // Whether the terminal is known to hold no line that was cut.
}

shared port Backlog = Keys { add, pop, clear, set_checked, is_caught_up, has_plain_line }

default Backlog = Keys {}

fn Keys.add(edit self, keys: [u8]) {
  for key in keys { @unread.push_back(key) }
}

fn Keys.pop(edit self) -> u8? { @unread.pop_front() }

// Returns whether there were any.
fn Keys.clear(edit self) -> Bool { not replace(edit @unread, Deque()).is_empty() }

fn Keys.set_checked(edit self, is_checked: Bool) { @is_checked = is_checked }

fn Keys.is_caught_up(self) -> Bool { @is_checked and @unread.is_empty() }

// Whether an Enter comes before any other control key, so that the editor is sure to stop there.
fn Keys.has_plain_line(self) -> Bool {
  for key in @unread {
    if key < ' ' { return key is '\r' | '\n' }
  }

  false
}

pub data Replay {}

pub Replay is Stdin {
  forward read_into, open_file, stat_file

  fn read(self, max_bytes: Int) -> Stdin.read {
    :ok([Backlog.pop() else return Stdin.read(max_bytes)])
  }
}

// Call this before each of the editor's questions. It returns false if the editor could come to a
// line that was cut, which can only be the first that the terminal holds.
pub fn check() -> Bool {
  Backlog.set_checked(false)
  if Backlog.has_plain_line() { return true }
  keys = read_line()
  if may_be_cut(without_enter(keys) else keys) { return false }
  Backlog.add(keys)
  Backlog.set_checked(true)
  true
}

// Reads the rest of a paste while the editor still has the terminal, since `check` can't tell a
// long line in it from one that was cut. It stops at the first line for which `goes_on` is false.
pub fn read_ahead(goes_on: fn(Str) -> Bool) {
  if not Backlog.is_caught_up() { return }
  var paste = List<u8>()
  loop {
    keys = read_line()
    paste.extend(keys)
    if not goes_on(without_enter(keys)?.utf8() else break) { break }
  }

  Backlog.add(paste)
}

// Forgets what was read ahead.
pub fn forget() { _ = Backlog.clear() }

// Drops all that comes before a pause. Returns whether there was any.
pub fn drop() -> Bool {
  var has_dropped = Backlog.clear()
  while read_piece(4096, paste_pause) is not none { has_dropped = true }
  Backlog.set_checked(true)
  has_dropped
}

// Returns the keys up to an Enter or a pause, and doesn't wait for the first of them.
fn read_line() -> List<u8> {
  var keys = read_piece(1, 0s) else return []
  while without_enter(keys) is none { keys.append(read_piece(1, paste_pause) else break) }
  keys
}

fn without_enter(keys: [u8]) -> [u8]? { keys.strip_suffix("\r") else keys.strip_suffix("\n") }

// Returns none if nothing came in time.
fn read_piece(max_bytes: Int, wait: Duration) -> List<u8>? {
  // The last side starts first, so even a busy machine can't end the wait before the read is tried.
  (_, reading) = tasks.race(() => tasks.sleep(wait), () => Stdin.read(max_bytes))
  if reading is :failed(e) { fail e }
  if reading is :ok(piece) { piece } else { none }
}
