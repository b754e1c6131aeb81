# Notes

## Open questions
- Does rule 6 cover a line while it's being typed or recalled? The editor and its history keep the
  line just as it was typed, so an invisible character in quotes has no code until the preview.

## Rules that must always hold
1. An alert that lacks a label is treated just like one whose label is empty, whatever the operator.
2. The preview lists an alert as muted exactly when every matcher matches it, and lists all the
   others as left.
3. A silence whose matchers all match an alert with no labels is never written. So no silence mutes
   an alert that has none of the labels that I named.
4. The matcher text that's written, read back, gives the same matchers.
5. The silence that's written has the matchers that I last previewed. A line that's refused changes
   none of them.
6. No matcher that's shown or written has an invisible character, except as a code, and it still
   reads back as the same matcher.
7. Lines that were already waiting behind a refused line at a plain prompt never change the matchers
   or finish a silence.

## Other rules
- With no matchers, every alert is previewed as muted, and `done` is refused.
- Rule 3 goes by the matchers alone. `zone!=east` is refused though it leaves the east zone, and
  `alertname!=""` is accepted, with a warning if it mutes all that's firing.
- A silence that mutes nothing that's firing is accepted, since maintenance hasn't begun yet.
- The preview lists every alert, in the file's order, with its labels sorted and the empty ones
  left out.
- Matching is exact: case counts, and there are no patterns. Completion ignores accents, and case
  too until a capital is typed.
- Completion draws on all the firing alerts, not just those muted so far. It offers `""` when only
  some alerts have the label, except after `^=`.
- `zone=` means `zone=""`. A command's name followed by an operator is a label, as in `done=yes`.
- A refusal gives the code of an invisible character that's outside quotes, wherever it is in the
  matcher. But a byte order mark at the very start of the input is dropped, and a line of only
  spaces and zero-width spaces or joiners is blank.
- An edit may replace a matcher with several, and a blank line keeps it. Repeated matchers are kept.
- A duration is above zero and has a unit. A comment is one line, isn't blank and has no control
  characters. Neither has a default.
- U+2028 and U+2029 count as line breaks in a comment, and one of only spaces and invisible
  characters is blank. The overrides U+202D and U+202E are refused. Other direction marks and
  invisible characters are allowed beside visible text, and are written unchanged.
- On a terminal, a line with a mistake can be corrected. Piped input stops at its first mistake and
  writes nothing, since skipping a matcher would mute too much. Lines after the comment are ignored.
- On a terminal, Ctrl-C never loses the matchers, and a long preview is printed to its end. It does
  end the program if the input is piped, or if it's pressed outside the line editor while standard
  error is redirected.
- A terminal that can't edit lines gets plain prompts, with no completion, history or text to edit.
  What's dropped after a mistake there includes a line with no Enter yet, a Ctrl-D, and a Ctrl-C
  that comes during the pause. The refusal is shown once the dropping is over.
- An alerts file is refused if an alert has no `labels`, a value that isn't a string, or the same
  label twice. A null counts as wrong, and not as empty. The message says where and why, and counts
  the alerts from 0, as in `"[0].labels": is null`.
- History lasts for one run. No file is written, and the silence isn't sent anywhere.
- If standard output fails, the silence is shown on standard error.
