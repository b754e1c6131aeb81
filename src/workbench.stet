// The silence that's being built, and what each typed line does to it.
import time
import ./alerts { Alert }
import ./commands { Command }
import ./matchers { Matcher, all_match }
import ./schedule { Period, Start }
import ./silences { Comment, Form, Length, Silence }
import ./syntax

part proofs/workbench

// The question that the next line answers, with all that it takes.
pub type Stage =
  | adding              // matchers to add, any command, or a blank line, which does nothing
  | editing(Size)       // what replaces the matcher at this index, or a blank line to keep it
  | timing              // the silence's duration, `undo` or `quit`
  | commenting(Length)  // its comment, or `quit`

// Returns the command in a line, and its argument, if this question takes that command.
fn Stage.find_command(self, line: Str) -> (Command, Str)? {
  match self {
    :adding => commands.split(line)
    :timing | :commenting(_) if commands.is_quit(line) => (:quit, "")
    :timing if commands.split(line) is some((:undo, argument)) => (:undo, argument)
    :editing(_) | :timing | :commenting(_) => none
  }
}

// What the command line says of a silence that's for Alertmanager.
pub data Posting { author: Comment, start: Start? }

// The matchers in `start..end` took the place of those that were `removed`. Only the difference is
// kept, since a copy of a long list for each change would soon fill the memory.
data Change { start: Size, end: Size, removed: List<Matcher> }

pub type Workbench {
  pub readonly matchers: List<Matcher>,
  changes: List<Change>,  // What `undo` can take back, with the latest last.
  pub readonly stage: Stage,
  pub readonly posting: Posting?,
}
  claim can_revert(@matchers, @changes)
  claim if @stage is :editing(at) { at < @matchers.size }
  claim if @stage is :commenting(_) { is_ready(@matchers, @posting) }

// Whether these matchers can make a silence. Alertmanager rejects an empty name.
spec fn is_ready(matchers: [Matcher], posting: Posting?) -> Bool {
  not all_match(matchers, Alert { labels: Map() })
    and (posting is none or every matcher in matchers { not matcher.name.is_empty() })
}

// What the caller should do after a line.
pub type Reply = ask | preview | help | quit | finish(Silence)

pub fn Reply.is_last(self) -> Bool { self is :quit | :finish(_) }

// Why a line wasn't accepted.
pub data Refusal { message: Text }

pub fn Workbench.new(take loaded: List<Matcher> = [], take posting: Posting? = none) -> Workbench {
  claim result.matchers == old loaded and result.stage is :adding and result.posting == old posting
  claim result.past().size == 0

  Workbench { matchers: loaded, changes: [], stage: :adding, posting }
}

pub fn Workbench.label(self) -> Text {
  match @stage {
    :adding => "matcher> "
    :editing(at) => "edit {at + 1}> "
    :timing => "duration> "
    :commenting(_) => "comment> "
  }
}

pub fn Workbench.takes_matchers(self) -> Bool { @stage is :adding | :editing(_) }

// Returns the text that the next line starts with, for the user to change.
pub fn Workbench.draft(self) -> Text {
  if @stage is :editing(at) { syntax.write_matcher(@matchers[at]) } else { "" }
}

// Gives up an edit, or the questions that follow `done`.
pub fn Workbench.cancel(edit self) {
  claim @matchers == old @matchers and @stage is :adding and @posting == old @posting
  claim @past() == (old self).past()

  @stage = :adding
}

spec fn is_allowed(command: Command, argument: Str, bench: Workbench) -> Bool {
  match command {
    :revise | :remove => argument.to_int() is some(number) and 1 <= number <= bench.matchers.size
    :undo => argument == "" and bench.past().size > 0
    :done => argument == "" and is_ready(bench.matchers, bench.posting)
    :show | :help | :quit => argument == ""
  }
}

spec fn is_carried_out(
  command: Command,
  argument: Str,
  before: Workbench,
  after: Workbench,
  reply: Reply,
) -> Bool {
  match command {
    :revise => reply is :ask and after.stage is :editing(at) and argument.to_int() == at + 1
    :remove => reply is :preview
      and argument.to_int() is some(number)
      and 1 <= number <= before.matchers.size
      and after.matchers == before.matchers.without(number - 1)
    :undo => reply is :preview and before.past() == after.past() + [after.matchers]
    :show => reply is :preview and after.matchers == before.matchers
    :done => reply is :ask and after.stage is :timing
    :help => reply is :help and after.stage is :adding
    :quit => reply is :quit
  }
}

spec fn is_undo(line: Str, stage: Stage) -> Bool {
  stage is :adding | :timing and commands.split(line) is some((:undo, _))
}

spec fn is_timely(posting: Posting?, length: Length, now: Moment) -> Bool {
  if posting is some(given) { schedule.fits(given.start, length, now) } else { true }
}

// Whether a silence that's finished now has the form, the author and the times that were asked for.
spec fn is_formed(form: Form, posting: Posting?, length: Length, now: Moment) -> Bool {
  given = posting else return form is :lines
  form is :json(author, period)
    and author == given.author
    and period.starts.micros() == schedule.first_micro(given.start, now)
    and period.ends.micros() == period.starts.micros() + length.micros()
}

// proofs/workbench.stet follows the lines that a user types through these claims.
pub fn Workbench.enter(edit self, line: Str, now: Moment) -> Reply {
  claim if fails { identical(self, old self) }
  claim @posting == old @posting

  // The matchers never change without a preview.
  claim if succeeds and result is not :preview { @matchers == old @matchers }
  claim if succeeds and result is :finish(silence) { silence.matchers == @matchers }
  claim if succeeds and result is :preview {
    @stage == if old @stage is :timing { Stage.timing } else { Stage.adding }
  }

  // Every line that alters the matchers is one change, unless it's `undo`, and no other line is.
  claim if succeeds and not is_undo(line, old @stage) {
    if @matchers == old @matchers {
      @past() == (old self).past()
    } else {
      @past() == (old self).past() + [old @matchers]
    }
  }

  // What each of the four questions accepts and refuses.
  claim if old @stage is :adding {
    if line.is_blank() {
      succeeds and result is :ask and @stage is :adding
    } else if commands.split(line) is some((command, argument)) {
      succeeds == is_allowed(command, argument, old self)
        and if succeeds { is_carried_out(command, argument, old self, self, result) }
    } else if syntax.read(line) returns added {
      succeeds and result is :preview and @matchers == old @matchers + added
    } else {
      fails
    }
  }

  claim if old @stage is :editing(at) {
    if line.is_blank() {
      succeeds and result is :preview and @matchers == old @matchers
    } else if syntax.read(line) returns added {
      succeeds
        and result is :preview
        and @matchers == (old @matchers)[..at] + added + (old @matchers)[at + 1..]
    } else {
      fails
    }
  }

  claim if old @stage is :timing {
    if commands.is_quit(line) {
      succeeds and result is :quit
    } else if commands.split(line) is some((:undo, argument)) {
      succeeds == is_allowed(:undo, argument, old self)
        and if succeeds { is_carried_out(:undo, argument, old self, self, result) }
    } else if time.parse_duration(line.trim()) is some(length)
        and length > 0s
        and is_ready(old @matchers, @posting)
        and is_timely(@posting, length, now)
        and (@posting is none or schedule.is_whole_seconds(line.trim())) {
      succeeds and result is :ask and @stage == :commenting(length)
    } else {
      fails
    }
  }

  claim if old @stage is :commenting(length) {
    if commands.is_quit(line) {
      succeeds and result is :quit
    } else if Comment.of(line.trim()) is some(comment) and is_timely(@posting, length, now) {
      succeeds
        and result is :finish(silence)
        and silence.length == length
        and silence.comment == comment
        and is_formed(silence.form, @posting, length, now)
    } else {
      fails
    }
  }

  // Written matchers can be pasted back, whatever their labels are called.
  claim every meant: List<Matcher> {
    if syntax.is_written(line, meant) {
      match old @stage {
        :adding => succeeds and result is :preview and @matchers == old @matchers + meant
        :editing(at) => succeeds
          and result is :preview
          and @matchers == (old @matchers)[..at] + meant + (old @matchers)[at + 1..]
        :timing | :commenting(_) => true
      }
    }
  }

  prove every meant: List<Matcher> {
    if syntax.is_written(line, meant) { not line.is_blank() and commands.split(line) is none }
  } by {
    syntax.written_is_not_blank(line, meant)  // Or it would be skipped, and not read.
    commands.written_is_no_command(line, meant)
  }

  if @stage is :adding and line.is_blank() { return :ask }
  if @stage.find_command(line) is some((command, argument)) { return @run(command, argument) }
  match @stage {
    :adding => @enter_matchers(line)
    :editing(at) => @enter_replacement(at, line)
    :timing => @enter_duration(line, now)
    :commenting(length) => @enter_comment(length, line, now)
  }
}

fn Workbench.enter_matchers(edit self, line: Str) -> Reply {
  proved require @stage is :adding

  @change(@matchers.size, @matchers.size, read_matchers(line))
  :preview
}

fn Workbench.enter_replacement(edit self, at: Size, line: Str) -> Reply {
  proved require @stage == :editing(at)

  added: List<Matcher> = if line.is_blank() { [@matchers[at]] } else { read_matchers(line) }
  @stage = :adding
  @change(at, at + 1, added)
  :preview
}

fn Workbench.enter_duration(edit self, line: Str, now: Moment) -> Reply {
  // An `undo` may have taken back what `done` accepted.
  @check_ready() catch refusal {
    offer = if @changes.is_empty() { "" } else { "undo again, or " }
    fail Refusal { message: "{offer}go back to the matchers with Ctrl-C: {refusal.message}" }
  }

  length = read_length(line)
  if @posting is some(posting) { posting.check_length(line, length, now) }
  @stage = :commenting(length)
  :ask
}

fn Workbench.enter_comment(self, length: Length, line: Str, now: Moment) -> Reply {
  form: Form = if @posting is some(posting) { posting.form(length, now) } else { :lines }
  silence = Silence.of(@matchers, length, read_comment(line), form)
  :finish(silence else panic("no duration is accepted for matchers that are too broad"))
}

fn Workbench.run(edit self, command: Command, argument: Str) -> Reply {
  proved require @stage is :adding or (@stage is :timing and command is :undo) or command is :quit

  if not command.takes_number() and not argument.is_empty() {
    fail Refusal { message: "nothing goes after {command.word()}" }
  }

  match command {
    :revise => {
      @stage = :editing(@index_of(argument))
      :ask
    }
    :remove => {
      at = @index_of(argument)
      @change(at, at + 1, [])
      :preview
    }
    :undo => {
      @undo()
      :preview
    }
    :show => :preview
    :done => {
      @check_ready()
      @stage = :timing
      :ask
    }
    :help => :help
    :quit => :quit
  }
}

fn Workbench.check_ready(self) {
  if @posting is not none { check_names(@matchers) }
  if silences.is_too_broad(@matchers) { fail Refusal { message: silences.too_broad_message } }
}

// Puts these matchers in place of those in `start..end`.
fn Workbench.change(edit self, start: Size, end: Size, take added: List<Matcher>) {
  proved require @stage is :adding

  if added == @matchers[start..end] { return }
  @changes.push(Change { start, end: start + added.size, removed: @matchers[start..end] })
  @matchers.replace_range(start, end, added)
}

fn Workbench.undo(edit self) {
  proved require @stage is :adding | :timing

  change = @changes.pop() else fail Refusal { message: "there's nothing to undo" }
  @matchers.replace_range(change.start, change.end, change.removed)
}

// The user counts matchers from 1.
fn Workbench.index_of(self, number: Str) -> Size {
  if number.to_int() is some(n) and 1 <= n <= @matchers.size { return n - 1 }
  if @matchers.is_empty() { fail Refusal { message: "there are no matchers yet" } }
  fail Refusal { message: "expected a matcher's number, from 1 to {@matchers.size}" }
}

fn read_matchers(line: Str) -> List<Matcher> {
  syntax.read(line) catch problem { fail Refusal { message: problem.message() } }
}

fn read_length(line: Str) -> Length {
  if time.parse_duration(line.trim()) is some(duration) and duration > 0s { return duration }
  fail Refusal { message: "expected a duration above zero, such as 45m, 1h30m or 2d" }
}

fn check_names(matchers: [Matcher]) {
  at = matchers.find_where(matcher => matcher.name.is_empty()) else return
  fail Refusal { message: "matcher {at + 1} has an empty name, which Alertmanager rejects" }
}

fn Posting.check_length(self, line: Str, length: Length, now: Moment) {
  if not schedule.is_whole_seconds(line.trim()) {
    fail Refusal { message: schedule.Problem.fractional.message }
  }

  _ = Period.of(@start, length, now) catch problem { fail Refusal { message: problem.message } }
}

// Time has passed since the duration was accepted, so it may no longer fit.
fn Posting.form(self, length: Length, now: Moment) -> Form {
  period = Period.of(@start, length, now) catch problem {
    fail Refusal { message: "{problem.message}, so back out and give another duration" }
  }

  :json(@author, period)
}

fn read_comment(line: Str) -> Comment {
  if Comment.of(line.trim()) is some(comment) { return comment }
  if silences.has_overrides(line) {
    fail Refusal { message: `remove \u202d and \u202e from the comment: they reorder its text` }
  }

  fail Refusal { message: "say why, in one line of plain text" }
}
