// Ctrl-C outside the line editor, where it's a signal and not a key. The terminal then discards
// what was typed ahead, and also the output that it has yet to show.
import sockets
import unix

pub const warning: Text = "After that Ctrl-C, some lines above may be missing. "
  + "At the matcher prompt, show repeats the preview."

// About a screenful, which any terminal shows at once.
const max_short_preview_bytes = 2000

pub type Interrupts {
  signals: read sockets.SignalQueue,

  // Nothing says when the terminal has caught up with a long preview, so this stays true after one.
  pub readonly may_lose_preview: Bool = false,
}

// Runs a conversation, so that a Ctrl-C between its questions, as in a long preview, can't end it.
pub fn uninterrupted<R: Owned, E>(converse: fn(sockets.SignalQueue) -> R fails E) -> R {
  sockets.receive_signals(if survives_control_c() { [:int] } else { [] }, converse)
}

// Whether Ctrl-C only backs out. It also ends the other programs in a pipeline, so if one of those
// shows the prompts, there would be nobody left to ask.
fn survives_control_c() -> Bool {
  Terminal.is_terminal(:input) and Terminal.is_terminal(:error)
}

pub fn Interrupts.new(signals: sockets.SignalQueue) -> Interrupts { Interrupts { signals } }

// Returns whether Ctrl-C was pressed since this was last asked.
pub fn Interrupts.take_pending(self) -> Bool {
  var is_interrupted = false
  while @signals.next(wait: 0s) is not none { is_interrupted = true }
  is_interrupted
}

// Returns true at the next Ctrl-C, or false if the wait is canceled.
pub fn Interrupts.wait(self) -> Bool { @signals.next() is not none }

pub fn Interrupts.note_preview(edit self, lines: [Text]) {
  if lines.sum(line => line.size) > max_short_preview_bytes { @may_lose_preview = true }
}

// Signals, but the code that's given this can't catch Ctrl-C, which is left to `Interrupts`.
pub data ExceptControlC {}

pub ExceptControlC is Signals {
  forward open_queue, release, received, exit_with_signal

  fn catch(self, these: [unix.SignalKind], mutes: Bool, ms: Int) -> Signals.catch {
    Signals.catch(these.filter(kind => kind != :int), mutes, ms)
  }
}
