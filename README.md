# Silence Matcher Workbench

A prompt for writing the matchers of an alert silence. After each change it shows which firing
alerts would be muted and which would be left. When the preview is right, it asks for a duration
and a comment, and writes the silence out.

    stet build -o tmp/silence
    tmp/silence examples/alerts.json > tmp/silence.txt

The alerts are a JSON list, as Alertmanager's `/api/v2/alerts` gives: `[{"labels": {"host":
"db-1"}}]`. Only the silence goes to standard output.

| Type | To |
|-|-|
| `service=billing`, `zone!=east`, `host^=db-` | add a matcher: equal, not equal, or a prefix. Put commas between several |
| `edit 2`, `remove 2` | change or remove the second matcher |
| `done` | give a duration, such as `1h30m`, and a comment, and write the silence |
| `show`, `help`, `quit` | preview again, list these, or leave without a silence |

Tab completes label names and values by the letters typed, so `svc` finds `service`. Up and Ctrl-R
recall earlier lines, Ctrl-C backs out of a line or a question, and Ctrl-D leaves.

A missing label counts as empty, so `zone!=east` matches an alert with no zone, and `zone=""` finds
those alerts. A name or a value needs double quotes if it has a space or any of `=!^,"\'~*{}`.
Inside them, the escapes are `\"`, `\\` and codes such as `\u000a` or `\U0001f525`.

Lines can be piped in too:

    printf '%s\n' 'host^=db-, zone!=east' done 2h 'db upgrade' | tmp/silence examples/alerts.json

After the preview, that writes the following. The matchers can be pasted back at the prompt.

    matchers: host^=db-, zone!=east
    duration: 2h0m0s
    comment: db upgrade

The exit code is 0 if a silence was written, 1 if none was finished, 2 for a wrong command line or
input that can't be read, and 3 if the silence couldn't be written.

## What's proved
- Every operator treats a missing label exactly like an empty one.
- The preview's muted list has just the alerts that every matcher matches, and its other list has
  the rest. Printing the lists is only tested.
- Matchers are too broad for a silence exactly when they all match an alert with no labels, and no
  finished silence has such matchers. So it never mutes an alert that has none of the labels named.
- The text that's written for one or more matchers reads back as the same matchers, whatever
  characters they hold. Putting that text in the silence's three lines is only tested.
- A line that changes the matchers always calls for a preview, a refused line changes nothing, and
  the finished silence has the current matchers. That good lines are accepted is only tested.

## What's only tested
Loading the alerts, reading text that the program didn't write, which matcher `edit` and `remove`
change, durations, comments, completion, the terminal and the exit codes. Whole sessions are
compared with a simple model, and a script runs 100,000 alerts through the built program.
