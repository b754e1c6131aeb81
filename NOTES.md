# Notes

## Open questions
- In the line editor, a line that's pasted or typed ahead after `edit 1` is added to the matcher's
  text, so `edit 1` and then `done` previews `host=db-1done`. Should it replace that text, as at a
  plain prompt? For now it doesn't, since the same keys typed by hand would add to it too.

## Rules that must always hold
1. An alert that lacks a label is treated just like one whose label is empty, whatever the operator.
2. The preview lists an alert as muted exactly when every matcher matches it, and lists all the
   others as left.
3. A silence whose matchers all match an alert with no labels is never written. So no silence mutes
   an alert that has none of the labels that I named.
4. The matcher text that's written, read back, gives the same matchers.
5. The silence that's written has the matchers that I last previewed. A line that's refused changes
   none of them.
6. No matcher that's shown or written has an invisible character, except as a code, and it still
   reads back as the same matcher. A line that's being typed or recalled stays as it was typed.
7. Lines that were already waiting behind a refused line never change the matchers or finish a
   silence, at either kind of prompt.
8. Under Alertmanager's matching, where a missing label is empty, the JSON mutes exactly the alerts
   that the last previewed matchers would, including any that fire later.
9. JSON that the program wrote is one valid line, and `--from` loads it as the same matchers.
10. Loading never skips a matcher, or lets a silence be written that would be refused if typed.
11. After `undo`, the matchers are exactly those from before the change that it took back, in the
    same order.
12. A refused line never alters what `undo` will take back.
13. No line is acted on unless I entered it and it arrived whole. The known exceptions are the
    limits that README.md gives, and a byte that isn't UTF-8, which the line editor drops or
    replaces.
14. Leaving never writes a silence.

## Other rules
- With no matchers, every alert is previewed as muted, and `done` is refused.
- Rule 3 goes by the matchers alone. `zone!=east` is refused though it leaves the east zone, and
  `alertname!=""` is accepted, with a warning if it mutes all that's firing.
- A silence that mutes nothing that's firing is accepted, since maintenance hasn't begun yet.
- The preview lists every alert, in the file's order, with its labels sorted and the empty ones
  left out.
- Matching is exact: case counts, and there are no patterns. Completion ignores accents, and case
  too until a capital is typed.
- Completion draws on all the firing alerts, not just those muted so far. It offers `""` when only
  some alerts have the label, except after `^=`.
- `zone=` means `zone=""`. A command's name followed by an operator is a label, as in `done=yes`.
  A tab after a command does as a space does. In the line editor, Tab after `edit` or `remove` gives
  a space, unless it can complete that word to a label.
- A refusal gives the code of an invisible character that's outside quotes, wherever it is in the
  matcher. But a byte order mark at the very start of the input is dropped, and a line of only
  spaces and zero-width spaces or joiners is blank.
- An edit may replace a matcher with several, and a blank line keeps it. Repeated matchers are kept.
- An edit is a change unless it gives just the same matcher, however that's spelled. A line that
  repeats a matcher is a change. Ctrl-C and `done` leave what `undo` will take back as it was.
- `undo` and `quit` are the only commands at the duration question, and `undo=yes` is refused there,
  as any matcher is. In an edit both are refused as a matcher with no operator. At the comment
  question `undo` is the comment, and so are `quit paging` and `Quit`. At those two questions, the
  spaces around `quit` may be of any kind, such as no-break ones.
- A duration is above zero and has a unit. A comment is one line, isn't blank and has no control
  characters. Neither has a default.
- U+2028 and U+2029 count as line breaks in a comment, and one of only spaces and invisible
  characters is blank. The overrides U+202D and U+202E are refused. Other direction marks and
  invisible characters are allowed beside visible text, and are written unchanged, or in JSON as
  codes.
- On a terminal, a line with a mistake can be corrected. Piped input stops at its first mistake and
  writes nothing, since skipping a matcher would mute too much. Lines after the comment are never
  acted on, but on a terminal they're left for the shell, which may run them.
- On a terminal, Ctrl-C keeps the matchers. It does end the program if the input is piped, or if
  it's pressed outside the line editor while standard error is redirected. Rarely, so does one that
  comes just as the line editor starts.
- A Ctrl-C between questions discards what was typed ahead, and gets a warning that lines may be
  missing. So does every Ctrl-C at a plain prompt once a preview has been over 2,000 bytes, since
  the terminal may still be showing it. Ctrl-Z can lose lines too, and gets no warning.
- A terminal that can't edit lines gets plain prompts, with no completion, history or text to edit.
  In mid-line there, it takes a second Ctrl-D to leave.
- What's dropped after a mistake includes a line with no Enter yet, a Ctrl-D, and a Ctrl-C that
  comes during the pause. The refusal is shown once the dropping is over.
- A line that's refused as too long isn't kept in the editor, and what's behind it is dropped. One
  that came during a preview is refused even if it has no Enter yet.
- An alerts file is refused if an alert has no `labels`, a value that isn't a string, or the same
  label twice. A null counts as wrong, and not as empty. The message says where and why, and counts
  the alerts from 0, as in `"[0].labels": is null`. Other fields are ignored, so each group in a
  list of alert groups loads as one alert.
- JSON has no spaces outside its strings. In a string, `"` and `\` get a backslash, and a character
  that the preview writes as a code becomes a lowercase `\u` code, or a surrogate pair. All others
  stay as they are.
- With `--json`, `done` names the first matcher whose name is empty, even if the matchers are also
  too broad. Whether a duration is whole seconds is judged to the nanosecond, so `1000ms` is and
  `1s1ns` isn't. Without `--start`, a clock that's set before 1970 refuses every duration.
- With `--json`, a comment is refused, with the reason, if by then the silence has ended or would
  end after 9999. Ctrl-C and `done` lead back to the duration.
- `--author` is trimmed and checked as a comment is, so it has to be UTF-8.
- `--start` has a capital `T`, and then `Z` or an offset with a colon. A fraction is refused, even
  `.000`, and so is a leap second.
- An option that's given twice is refused, so that a second `--from` can't drop the first one's
  matchers. Only `--json` may be repeated.
- A loaded regular expression has a backslash before each special character and no other, so
  `db\-.*` is refused. One without `(?s)` becomes a prefix like any other, so unlike the old silence
  it also matches a value with a line break after the prefix.
- A `--from` file is refused if a field of a matcher is null, is given twice or has half of a
  surrogate pair. A list of silences is refused, even a list of one. A misspelled `isEqual` counts
  as missing, so that matcher loads as `=`.
- Loaded matchers aren't in the history, and don't count as a line in a refusal's line number.
- History lasts for one run. No file is written, and the silence isn't sent anywhere.
- If standard output fails, the silence is shown on standard error.
