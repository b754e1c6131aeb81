# Silence Matcher Workbench

A prompt for writing the matchers of an alert silence. After each change it shows which firing
alerts would be muted and which would be left. When the preview is right, it asks for a duration
and a comment, and writes the silence out.

    stet build -o tmp/silence
    tmp/silence examples/alerts.json > tmp/silence.txt

The alerts are a JSON list, as Alertmanager's `/api/v2/alerts` gives: `[{"labels": {"host":
"db-1"}}]`. Only the silence goes to standard output.

| Type | To |
|-|-|
| `service=billing`, `zone!=east`, `host^=db-` | add a matcher: equal, not equal, or a prefix. Put commas between several |
| `edit 2`, `remove 2` | change or remove the second matcher |
| `done` | give a duration, such as `1h30m`, and a comment, and write the silence |
| `show`, `help`, `quit` | preview again, list these, or leave without a silence |

Tab completes label names and values by the letters typed, so `svc` finds `service`. As in a shell,
it replaces only what's before the cursor. Up and Ctrl-R recall earlier lines, Ctrl-C backs out of a
line or a question, and Ctrl-D leaves.

A missing label counts as empty, so `zone!=east` matches an alert with no zone, and `zone=""` finds
those alerts. A name or a value needs double quotes if it has a space, any of `=!^,"\'~*{}|`, a
backtick, a curly quote (U+2018 to U+201F) or an invisible character, which is one that Unicode
calls default ignorable. Inside them, the escapes are `\"`, `\\` and codes such as `\u000a` or
`\U0001f525`. An invisible character is shown and written as a code, as in `zone="east\u200b"`.

A terminal that can't edit lines gets plain prompts. When one refuses a line, it drops whatever has
been typed or pasted after that line, says so, and asks again. It drops only what arrives before a
pause of 50 ms. A line that arrives after that is taken as usual, so over a slow link the rest of a
paste can still run.

Lines can be piped in too:

    printf '%s\n' 'host^=db-, zone!=east' done 2h 'db upgrade' | tmp/silence examples/alerts.json

After the preview, that writes the following. The matchers can be pasted back at the prompt.

    matchers: host^=db-, zone!=east
    duration: 2h0m0s
    comment: db upgrade

The exit code is 0 if a silence was written, 1 if none was finished, 2 for a wrong command line or
input that can't be read, and 3 if the silence couldn't be written.

## What's proved
The proofs are about runs that don't crash or hang, and rely on the claims of Stet's libraries.

- **Matching.** Every operator treats a missing label exactly like an empty one.
- **The preview.** Its muted list has just the alerts that every matcher matches, and its other list
  has the rest, both in the order that they were loaded. Each alert's line gives just its labels
  that aren't empty. The counts, the matchers' numbers and the two warnings are right. Sorting the
  labels, and getting the lines onto the screen, are only tested.
- **Too broad.** `done` is refused exactly when the matchers all match an alert with no labels, and
  no finished silence has such matchers. So it never mutes an alert that has none of the labels
  named. It may still mute all that's firing, as `alertname!=""` does, with a warning.
- **Reading back.** The text that's written for one or more matchers reads back as the same
  matchers, whatever characters they hold. Entered at the prompt, it adds those matchers, even if a
  label is named like a command. It has no line break, control character or invisible character.
  That a pipe and the line editor pass it on unchanged is only tested.
- **Changing the matchers.** A line of matchers adds them at the end. `remove N` takes out just
  matcher N, and `edit N` replaces just that one, in its place. Both accept exactly the numbers that
  the preview lists. Nothing else removes a matcher, and a refused line changes nothing. What a line
  means when it has other spaces or quotes than the program would write is only tested, and so is
  which mistakes are refused.
- **The silence.** At most one is written, and it has the matchers that were last previewed, and the
  duration and the comment that were given. Neither a matcher nor the comment can add a line to it.
  Besides that, only `--help` and the line editor can reach standard output. That the editor puts
  nothing in a redirected silence is only tested.
- **Completion.** Every candidate is a name that a firing alert has, or a value that one has for the
  label being completed, where a missing label counts as empty. It's quoted so that it reads back as
  that word. Finding the word and the label before the cursor is only tested, and so is offering all
  that fit, in the best order.

## What's checked as it runs
A duration is checked to be above zero when it's entered, and a comment to be one line that has
something besides spaces and invisible characters, and no control character, U+202D or U+202E. It's
proved that just those that pass are accepted.

## What's only tested
Besides what's named above: loading the alerts, the messages, history, the terminal and the exit
codes. Generated sessions are compared with a simple model, in every preview and the silence.
Generated completions are entered at the prompt, and compared with the alerts' labels. Every
character is tried for whether it needs quotes, and generated pastes for what's dropped after a
mistake. Scripts run the built program with 100,000 alerts, with input that can't be read, and on a
real terminal that gets Ctrl-C or a paste with a mistake, or hangs up.
