# Notes

## Rules that must always hold
1. An alert that lacks a label is treated just like one whose label is empty, whatever the operator.
2. The preview lists an alert as muted exactly when every matcher matches it, and lists all the
   others as left.
3. A silence whose matchers all match an alert with no labels is never written. So no silence mutes
   an alert that has none of the labels that I named.
4. Matcher text that the program shows or writes reads back as the same matchers, and has no
   invisible character except as a code. My own typing, echoed or recalled, isn't such text.
5. The silence that's written has the matchers that I last previewed.
6. A refused line changes neither the matchers nor what `undo` will take back. At either kind of
   prompt, the lines that were already waiting behind it never change the matchers or finish a
   silence.
7. Under Alertmanager's matching, where a missing label is empty, the JSON mutes exactly the alerts
   that the last previewed matchers would, including any that fire later.
8. JSON that the program wrote is one valid line, and `--from` loads it as the same matchers.
9. Loading never skips a matcher, or lets a silence be written that would be refused if typed.
10. After `undo`, the matchers are exactly those from before the change that it took back, in the
    same order.
11. No line is acted on unless I entered it and it arrived whole. The known exceptions are among
    the limits that README.md gives.
12. Leaving never writes a silence.

## Other rules

### Matchers and the preview
- Matching is exact: case counts, and there are no patterns. `zone=` means `zone=""`.
- With no matchers, every alert is previewed as muted, and `done` is refused.
- Rule 3 goes by the matchers alone, so `zone!=east` is refused though it leaves the east zone. A
  silence that mutes nothing that's firing is accepted, since maintenance hasn't begun yet.
- A refusal gives the code of an invisible character that's outside quotes, wherever it is in the
  matcher. But a byte order mark at the very start of the input is dropped, and a line of only
  spaces and zero-width spaces or joiners is blank.
- Completion draws on all the firing alerts, not just those muted so far. It ignores accents, and
  case too until a capital is typed. It offers `""` when only some alerts have the label, except
  after `^=`.

### Commands
- A command's name followed by an operator is a label, as in `done=yes`.
- A tab after a command does as a space does. In the line editor, Tab after `edit` or `remove` gives
  a space, unless it can complete that word to a label.
- An edit may replace a matcher with several, and a blank line keeps it. It's no change if it gives
  just the same matcher, however that's spelled. A repeated matcher is kept, and is a change.
- In the line editor, what's typed or pasted ahead after `edit 1` is added to the matcher's text, as
  the same keys typed by hand would be. So `edit 1` and then `done` previews `host=db-1done`.
- An edit takes no commands, so `undo` and `quit` are refused there as a matcher with no operator.
  The duration question takes only those two, and refuses `undo=yes` as it does any matcher. The
  comment question takes only `quit`, so `undo`, `quit paging` and `Quit` are comments. At those two
  questions, the spaces around `quit` may be of any kind, such as no-break ones.

### The duration and the comment
- A duration needs a unit. Neither it nor the comment has a default.
- In a comment, U+2028 and U+2029 count as line breaks. The direction marks and invisible characters
  that README.md doesn't rule out are allowed beside visible text, and are written unchanged, or in
  JSON as codes. `--author` is trimmed and checked as a comment is, so it has to be UTF-8.

### Terminals
- Ctrl-C keeps the matchers, and between questions it also discards what was typed ahead. It ends
  the program if the input is piped, or if it's pressed outside the line editor while standard error
  is redirected. The warning that lines may be missing follows a Ctrl-C between questions. Once a
  preview has been over 2,000 bytes, it also follows every Ctrl-C at a plain prompt, since the
  terminal may still be showing that preview.
- Where Ctrl-C doesn't end the program, neither does `kill -INT`. In the line editor, it counts as a
  Ctrl-C before the next question.
- In mid-line at a plain prompt, it takes a second Ctrl-D to leave.
- What's dropped behind a refused line includes a line with no Enter yet, a Ctrl-D, and a Ctrl-C
  that comes during the pause. The refusal is shown once the dropping is over.
- A line that's refused as too long isn't kept in the editor. One that came during a preview is
  refused even if it has no Enter yet.
- History lasts for one run, and loaded matchers aren't in it.

### Files and options
- An alerts file is refused if an alert has no `labels`, a value that isn't a string, or the same
  label twice. A null counts as wrong, and not as empty. The message says where and why, and counts
  the alerts from 0, as in `"[0].labels": is null`. Other fields are ignored.
- A `--from` file is refused if a field of a matcher is null, is given twice or has half of a
  surrogate pair. A list of silences is refused, even a list of one. A regular expression has to
  have a backslash before each special character and no other, so `db\-.*` is refused.
- Loaded matchers don't count as a line in a refusal's line number.
- An option that takes a value is refused if it's given twice, so that a second `--from` can't drop
  the first one's matchers.
- If standard output fails, the silence is shown on standard error.

### With `--json`
- JSON has no spaces outside its strings. In a string, just two kinds of character are escaped: `"`
  and `\` get a backslash, and one that the preview writes as a code becomes a lowercase `\u` code,
  or a surrogate pair.
- `done` names the first matcher whose name is empty, even if the matchers are also too broad.
- Whether a duration is whole seconds is judged to the nanosecond, so `1000ms` is and `1s1ns` isn't.
  Without `--start`, a clock that's set before 1970 refuses every duration.
- A comment is refused, with the reason, if by then the silence has ended or would end after 9999.
  Backing out and entering `done` leads back to the duration.
- `--start` has a capital `T`, and an offset has a colon. A fraction is refused, even `.000`, and so
  is a leap second.
