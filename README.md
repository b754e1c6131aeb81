# Silence Matcher Workbench

This program is for an on-call engineer who is about to start maintenance, and wants to mute only
the alerts that the work will cause. It loads the alerts that are firing, and gives you a prompt for
writing the matchers of a silence. After each change it shows which alerts would be muted and which
would be left. When that preview is right, it asks for a duration and a comment, and writes the
silence out. It doesn't send the silence anywhere, and it saves no file of its own.

## Your first silence
Build the program, and start it on the five example alerts.

    stet build -o tmp/silence
    tmp/silence examples/alerts.json > tmp/silence.txt

Say that you're upgrading billing's databases outside the east zone. Type what follows each prompt
below. The program prints the rest.

    Loaded 5 firing alerts. Type a matcher such as service=billing, or help.
    matcher> service=billing, zone!=east, host^=db-
    Would leave (3):
      alertname=DiskFull, host=db-1, service=billing, zone=east
      alertname=HighLatency, host=web-1, service=billing, zone=west
      alertname=HighLatency, host=web-2, service="site search", zone=west
    Would mute (2):
      alertname=DiskFull, host=db-2, service=billing, zone=west
      alertname=ReplicaLag, host=db-3, service=billing
    Matchers (3):
      1. service=billing
      2. zone!=east
      3. host^=db-
    Mutes 2 of 5 firing alerts.
    matcher> done
    duration> 2h
    comment> db upgrade

An alert is muted when every matcher matches it. The alert for `db-3` has no zone, and a missing
label counts as empty, so `zone!=east` matches it.

Only the silence goes to standard output, so tmp/silence.txt now holds these three lines. You can
paste its matchers back at the prompt another time.

    matchers: service=billing, zone!=east, host^=db-
    duration: 2h0m0s
    comment: db upgrade

To use your own alerts, give it a JSON list like the one from Alertmanager's `/api/v2/alerts`, such
as `[{"labels": {"host": "db-1"}}]`.

## At the prompt
| Type | To |
|-|-|
| `service=billing`, `zone!=east`, `host^=db-` | add a matcher: equal, not equal, or a prefix. Put commas between several |
| `edit 2`, `remove 2` | change or remove the second matcher |
| `undo` | take back the last change to the matchers |
| `done` | give a duration, such as `1h30m`, and a comment, and write the silence |
| `show`, `help` | preview again, or list these |
| `quit` | leave without a silence, at the duration and comment questions too |

The preview lists every alert in the file's order, with its labels sorted and the empty ones left
out. `done` is refused if the matchers are too broad, which means that they would mute even an alert
with no labels.

**Keys.** Tab completes label names and values by the letters typed, so `svc` finds `service`. As in
a shell, it replaces only what's before the cursor. Up and Ctrl-R recall earlier lines, Ctrl-C backs
out of a line or a question, and Ctrl-D leaves from an empty line. Only Enter enters a line. A
terminal that can't run this line editor gets plain prompts, with no completion, history or text to
edit.

**Mistakes.** When either kind of prompt refuses a line, it drops whatever has been typed or pasted
after that line, and says so. The line editor keeps the refused line for you to correct, and a plain
prompt asks again.

**Undo.** A change is one line that added matchers, however many, one edit or one `remove`. Whatever
left the matchers as they were isn't one. Each further `undo` takes back the change before, as far
as the start of the run, and there's no redo. It works at the duration question too, which is then
asked again. If that leaves matchers that `done` would refuse, no duration is accepted, so go back
to the matchers with Ctrl-C, or undo again if a change is left.

**Quotes.** Write `zone=""` to find the alerts that have no zone. A name or a value needs double
quotes if it has a space, any of `=!^,"\'~*{}|`, a backtick, a curly quote (U+2018 to U+201F) or an
invisible character, which is one that Unicode calls default ignorable. Inside them, the escapes are
`\"`, `\\` and codes such as `\u000a` or `\U0001f525`. An invisible character is shown and written
as a code, as in `zone="east\u200b"`.

## From a script
You can pipe in the lines that you would type, and the last one needs no line break. This writes the
same silence as above.

    printf '%s\n' 'service=billing, zone!=east, host^=db-' done 2h 'db upgrade' |
      tmp/silence examples/alerts.json

Piped input stops at its first mistake and writes nothing, since skipping a matcher would mute too
much. The exit code is 0 if a silence was written, 1 if none was finished, 2 for a wrong command
line or input that can't be read, and 3 if the silence couldn't be written.

## With Alertmanager
With `--json --author NAME`, the program holds the same conversation, but writes one line for you to
post to Alertmanager.

    printf '%s\n' 'host^=db-' done 2h 'db upgrade' |
      tmp/silence --json --author oncall --start 2099-01-07T22:00:00+01:00 examples/alerts.json \
      > tmp/silence.json

That writes the following. A prefix becomes a regular expression, with a backslash before each of
`\.+*?()|[]{}^$` in it, and `(?s)` lets the dot match a line break.

    {"matchers":[{"name":"host","value":"(?s)db-.*","isRegex":true,"isEqual":true}],"startsAt":"2099-01-07T21:00:00Z","endsAt":"2099-01-07T23:00:00Z","createdBy":"oncall","comment":"db upgrade"}

With your Alertmanager's address in `$ALERTMANAGER`, a real run fetches the alerts first, and posts
the silence afterward.

    curl -fsS "$ALERTMANAGER/api/v2/alerts" > tmp/alerts.json
    tmp/silence --json --author oncall tmp/alerts.json > tmp/silence.json
    curl -fsS -H 'Content-Type: application/json' --data-binary @tmp/silence.json \
      "$ALERTMANAGER/api/v2/silences"

`--start` takes a time in whole seconds, with its offset or `Z`, from 1970 to 9999 in UTC. Without
it, the silence starts when the comment is accepted, rounded down to the second. With `--json`,
`done` is refused while a matcher's name is empty. So is a duration that isn't whole seconds, or
that would end the silence after the year 9999, or no later than now.

`--from FILE`, with or without `--json`, starts with the matchers of one silence in that form, from
this program or from Alertmanager. They're previewed, and then behave as if typed, except that
`undo` can't take back the loading.

    curl -fsS "$ALERTMANAGER/api/v2/silence/$ID" > tmp/old.json
    tmp/silence --json --author oncall --from tmp/old.json tmp/alerts.json > tmp/silence.json

All other fields are ignored, so the result is a new silence, with its own duration and comment.
**The old one stays in force** until it ends, or you expire it in Alertmanager.

Each matcher needs `name`, `value` and `isRegex`, and a missing `isEqual` means true. A regular
expression loads as `^=` if it isn't negated and has the form above, with or without `(?s)`. Any
other, such as `db-1|db-2` or `db.1.*`, refuses the whole file, since skipping a matcher would mute
too much. So does having no matchers.

## What's proved
`stet prove` shows that the following hold for every input. The proofs are about runs that don't
crash or hang, and rely on the claims of Stet's libraries. Most of them cover one line at a time,
from when it reaches the program.

- **Matching.** Every operator treats a missing label exactly like an empty one.
- **The preview.** Its muted list has just the alerts that every matcher matches, and its other list
  has the rest, both in the order that they were loaded. Each alert's line gives just its labels
  that aren't empty. The counts, the matchers' numbers and the warnings are right.
- **Too broad.** No silence is written whose matchers all match an alert with no labels. So a
  silence never mutes an alert that has none of the labels that it names. It may still mute all
  that's firing, as `alertname!=""` does, with a warning. `done` is refused just when the matchers
  are too broad, or when one has an empty name and `--json` is on. If `undo` leaves such matchers at
  the duration question, every duration is refused.
- **Leaving.** At every question but an edit, `quit` is taken as a request to leave, with or without
  spaces around it, and finishes no silence.
- **Reading back.** The text that's written for one or more matchers reads back as the same
  matchers, whatever characters they hold. Entered at the prompt, it adds those matchers, even if a
  label is named like a command. It has no line break, control character or invisible character.
- **Changing the matchers.** The matchers that are read from a line are added at the end. `remove N`
  takes out just matcher N, and `edit N` replaces just that one, in its place. Both accept exactly
  the numbers that the preview lists. Nothing else but `undo` removes a matcher, and a refused line
  changes nothing.
- **Undo.** `undo` gives back exactly the matchers from before the last change, in order. It
  previews them and stays at the same question, whether that's for matchers or the duration. It's
  refused just when no change is left, as at the start of a run. Every other line that alters the
  matchers is one change. No other line alters what `undo` will take back, and neither does backing
  out.
- **The silence.** At most one is written, and it has the matchers that were last previewed, and the
  duration and the comment that were given. Neither a matcher nor the comment can add a fourth line.
  Besides the silence, only `--help` and the line editor can write to standard output.
- **Alertmanager's matchers.** Each matcher becomes one of Alertmanager's, in order, which matches
  just the same alerts, whatever fires later. The proof uses a small model of Alertmanager, which
  knows only literal characters and a final `.*`.
- **Times, with `--json`.** The silence starts at `--start`, or else in the second that the comment
  is accepted. To the microsecond, it ends the duration later, and it hasn't ended when the comment
  is accepted. Both times are whole seconds from 1970 to 9999.
- **Loading.** Each matcher that's found in a `--from` file becomes one here, in order, or else they
  are all refused. Each matches the same alerts as before, apart from the limit below on a pattern
  with no `(?s)`. The matchers that the program gives Alertmanager convert back to the same ones. A
  conversation previews the matchers that it starts with before it asks anything.
- **Completion.** Every word offered is a name that a firing alert has, or a value that one has for
  the label being completed, where a missing label counts as empty. It's quoted so that it reads
  back as that word.

## What's checked as it runs
A duration has to be above zero. A comment has to be one line, with something besides spaces and
invisible characters, and with no control character, U+202D or U+202E. Each is checked when it's
entered, and it's proved that one that fails is refused. It's also proved that one that passes is
accepted, unless it's `quit`, or a rule above on broad matchers, empty names or times refuses it.

Before a line of JSON is written, it's checked to have no line break, control character or invisible
character, and to parse as the matchers, times, author and comment that it was made from. If it
didn't, the program would crash and write nothing.

## What's only tested
`stet test --scripts` tries the following, and no proof covers them. Nothing is tried on
Alertmanager itself.

- **Whole runs.** Tests cover reading the options and passing them on, the messages, the exit codes,
  and the exit after `quit` or Ctrl-D. Generated sessions are compared with a simple model, in every
  preview and the silence. Generated conversations, with mistakes and Ctrl-C at every question, are
  undone to their start. Scripts run the built program with 100,000 alerts or matchers.
- **Files.** Tests cover loading the alerts, finding the matchers in a `--from` file, and input that
  can't be read. Generated matchers are written as JSON and loaded back.
- **What you type.** Tests cover a line that's spaced or quoted differently from the program's own,
  and which mistakes are refused. With `--json`, that includes a duration such as `1s1ns`, which is
  less than a microsecond over a whole second. Every character is tried for whether it needs quotes.
- **What's shown and written.** Tests cover sorting an alert's labels, getting the preview onto the
  screen, and the JSON's exact order and spacing. They check that the line editor puts nothing in a
  redirected silence. Every character is tried for how it's written in JSON. A script has Python
  parse the JSON and match alerts by it, and compares that with the preview.
- **Completion.** Tests cover finding the word and the label before the cursor, and offering all
  that fit, in the best order. Generated completions are entered at the prompt, and compared with
  the alerts' labels.
- **Pipes and terminals.** All that a pipe, a terminal or the line editor does with a line or a key
  is only tested, including the history. At both kinds of prompt, tests generate pastes with a
  mistake, and input that ends in mid-line. On a real terminal, a script tries Ctrl-C all through a
  long preview and held down, pastes with a mistake, long lines at and between the prompts, and
  hanging up.

## Limits
These can make a silence mute more than you meant, so read the preview before you enter `done`.

- A `!=` that spares no firing alert gets no warning. With a typo, `service=billing, zoen!=east`
  mutes the east zone too.
- The line editor drops a byte that isn't UTF-8, or in some pastes replaces it with U+FFFD, where a
  plain prompt refuses the line. On a Latin-1 terminal, `zone!=östra` becomes `zone!=stra`. It also
  loses a character whose bytes arrive over a second apart.
- A terminal may cut a long line, so one of over 4,000 bytes is refused at a plain prompt. So is one
  that comes while the line editor isn't asking, as during a long preview. Split it, pipe it in, or
  paste it at the editor's prompt, where there's no limit. The limit suits Linux, which keeps 4,095
  bytes. A cut goes unnoticed if enough is then erased to bring the line under the limit.
- Behind a refused line, only what arrives before a pause of 50 ms is dropped. Over a slow link, the
  rest of a paste can still run, or be added to the refused line.
- In a `--from` file, a misspelled `isEqual` counts as missing, so a `!=` loads as `=`.
- A loaded pattern with no `(?s)` becomes a prefix like any other, with no warning. Unlike the old
  silence, it then also matches a value with a line break after the prefix.

These can mislead you, or lose your work.

- A list of alert groups, as `/api/v2/alerts/groups` gives, isn't refused. Each group loads as one
  alert, and the alerts inside it are ignored.
- Ctrl-C can make a terminal skip part of a long preview, even a heading. A warning then comes
  before the next prompt, and `show` repeats the preview. Ctrl-Z can lose lines too, and gets no
  warning.
- The program never acts on lines after the comment. On a terminal it leaves them for the shell,
  which may run them.
- Giving `--json` twice isn't refused, and is the same as giving it once.
