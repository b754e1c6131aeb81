// What the lines that a user really types do, from their text to the matchers. The claims of
// `enter` leave it to `commands.split` and `syntax.read` to say what a line means.
part of workbench

// The matchers as they were before each change that's left to take back, with the latest last.
pub spec fn Workbench.past(self) -> [[Matcher]] { versions(@matchers, @changes) }

spec fn versions(matchers: [Matcher], changes: [Change]) -> [[Matcher]] {
  claim result.size == changes.size

  change = changes.last() else return []
  before = reverted(matchers, change)
  versions(before, changes[..changes.size - 1]) + [before]
}

spec fn reverted(matchers: [Matcher], change: Change) -> [Matcher] {
  matchers.first_items(change.start) + change.removed + matchers[min(change.end, matchers.size)..]
}

// Whether each change in turn lies within the matchers that it would be taken back from.
spec fn can_revert(matchers: [Matcher], changes: [Change]) -> Bool {
  change = changes.last() else return true
  change.start <= change.end <= matchers.size
    and can_revert(reverted(matchers, change), changes[..changes.size - 1])
}

pub data Step { bench: Workbench, reply: Reply }

// Returns none if the line is refused. A claim can't call `enter` itself, since that edits.
pub fn step(take bench: Workbench, line: Str, now: Moment) -> Step? {
  reply = bench.enter(line, now) catch _ { return none }
  Step { bench, reply }
}

// Whether the line was accepted, and left these matchers to preview and add to.
spec fn previews(step: Step?, matchers: [Matcher]) -> Bool {
  step is some(next)
    and next.bench.matchers == matchers
    and next.bench.stage is :adding
    and next.reply is :preview
}

// Whether the line was accepted, and only led to another question.
spec fn asks(step: Step?, matchers: [Matcher], stage: Stage) -> Bool {
  step is some(next)
    and next.bench.matchers == matchers
    and next.bench.stage == stage
    and next.reply is :ask
}

pub proof fn pasting_adds(bench: Workbench, added: [Matcher], now: Moment) {
  require bench.stage is :adding, added.size > 0

  claim previews(step(bench, syntax.write(added), now), bench.matchers + added)
}

pub proof fn remove_takes_out(bench: Workbench, line: Str, number: Int, now: Moment) {
  require bench.stage is :adding, line.bytes == "remove " + signed_decimal(number)

  claim if 1 <= number <= bench.matchers.size {
    previews(step(bench, line, now), bench.matchers.without(number - 1))
  } else {
    step(bench, line, now) is none
  }

  commands.numbered_is_split(line, :remove, number)
}

pub proof fn edit_chooses(bench: Workbench, line: Str, number: Int, now: Moment) {
  require bench.stage is :adding, line.bytes == "edit " + signed_decimal(number)

  claim if 1 <= number <= bench.matchers.size {
    asks(step(bench, line, now), bench.matchers, :editing(number - 1))
  } else {
    step(bench, line, now) is none
  }

  commands.numbered_is_split(line, :revise, number)
}

// To accept the text that an edit starts with changes nothing.
pub proof fn draft_keeps(bench: Workbench, at: Size, now: Moment) {
  require bench.stage == :editing(at)

  claim previews(step(bench, bench.draft(), now), bench.matchers)

  prove syntax.is_written(bench.draft(), [bench.matchers[at]])
}

pub proof fn undo_goes_back(bench: Workbench, now: Moment) {
  require bench.stage is :adding | :timing

  claim if bench.past().size > 0 {
    step(bench, "undo", now) is some(next)
      and next.bench.past() + [next.bench.matchers] == bench.past()
      and next.bench.stage == bench.stage
      and next.reply is :preview
  } else {
    step(bench, "undo", now) is none
  }
}

// Whatever a slip did to the matchers, one `undo` mends it, and loses none of the earlier work.
pub proof fn no_slip_is_final(bench: Workbench, line: Str, now: Moment, later: Moment) {
  require not is_undo(line, bench.stage)

  claim if step(bench, line, now) is some(slip) and slip.bench.matchers != bench.matchers {
    step(slip.bench, "undo", later) is some(next)
      and next.bench.matchers == bench.matchers
      and next.bench.past() == bench.past()
  }
}

// A matcher is only lost by `remove`, `undo` or an edit, since to lose one could mute more.
pub proof fn nothing_else_removes(bench: Workbench, line: Str, now: Moment) {
  require bench.stage is not :editing(_), commands.split(line) is not some((:remove | :undo, _))

  claim if step(bench, line, now) is some(next) { bench.matchers.is_prefix_of(next.bench.matchers) }
}

pub proof fn done_accepts(bench: Workbench, now: Moment) {
  require bench.stage is :adding

  claim if all_match(bench.matchers, Alert { labels: Map() })
      or (bench.posting is not none and any matcher in bench.matchers { matcher.name.is_empty() }) {
    step(bench, "done", now) is none
  } else {
    asks(step(bench, "done", now), bench.matchers, :timing)
  }
}

// Whoever enters `quit` to leave gets no silence, whichever question they're at.
pub proof fn quit_leaves(bench: Workbench, line: Str, now: Moment) {
  require bench.stage is not :editing(_), line.trim() == "quit"

  claim step(bench, line, now) is some(next) and next.reply is :quit
}
