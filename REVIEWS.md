# Reviews

## 2027-01-07, at 5743975
I ran the built program through pipes, tmux and a bare pseudo-terminal, with the line editor and
with plain prompts. The examples below use examples/alerts.json unless they say otherwise.

These were right: odd spellings of matchers, commands, durations and `--start`; files that are cut
short, doubled, deeply nested or linked; a full or closed output; completion of quoted, accented and
invisible text, and among 100,000 alerts; and 1,500 random conversations of adding, `edit`, `remove`
and `undo`, against a model of my own. Nothing was tried on Alertmanager itself.

### Bugs, worst first
**1. A line of over 4,095 bytes can lose its last matchers, so the silence mutes too much.**

- Input: with `TERM=dumb`, paste this line of 4,527 bytes, and then enter `done`, `1h` and `why`.

      python3 -c 'print("service=billing,", *(f"host!=db-{i:04}," for i in range(300)), "zone!=east")'

- Right: all 302 matchers, muting 3 of 5 alerts, as when the line is piped in. Or else a refusal.
  Written matchers read back as the same ones (SPEC.md), and README.md says that they can be pasted
  back at the prompt.
- Seen: just the first 4,095 bytes are taken, with no warning. The preview has 273 matchers and
  mutes 4 of 5. The silence ends at `host!=db-0271`, so it mutes the east zone, and the exit code is
  0. With `TERM=xterm` the line is cut in the same place if it's pasted while a long preview is
  still printing (100,000 alerts). Pasted at the line editor's prompt, it arrives whole.

**2. A Ctrl-C at the end of a preview can end the program and lose the matchers.** It's rare.

- Input: with `TERM=xterm`, and standard error on the terminal, enter `host^=db-`, and send one
  Ctrl-C between 0.2 and 0.4 ms after the Enter. Sweeping that delay from 0 to 1 ms hit it in 14 of
  300 runs. A person can hit it by holding Ctrl-C down through a long preview. With 3,000 alerts,
  30 Ctrl-Cs a second and a terminal that takes 30 KB a second, that was 2 of 120 runs.
- Right: `matcher>` again, with the matchers kept. NOTES.md says "On a terminal, Ctrl-C never loses
  the matchers".
- Seen: `silence: no silence was written`, and the program dies of SIGINT. Plain prompts survived
  every burst of Ctrl-Cs that I sent.

**3. `--json` can be given twice.** It does no harm.

- Input: `--json --json --author a`, and any script that finishes a silence.
- Right: a refusal. NOTES.md says "An option that's given twice is refused".
- Seen: the silence is written as usual.

### For the owner to decide
- **In the line editor, a paste runs on past its mistake.** Rule 7 covers only plain prompts, as you
  asked. But the editor keeps a refused line, and the next waiting line is joined to it. That
  happens on a terminal that doesn't mark its pastes, and with lines entered during a long preview.
  `service=billing`, `hostdb-1`, `zone!=east`, `done`, `1h`, `why` writes `service=billing,
  hostdb-1zone!=east` and exits 0. Nobody typed that matcher, and the east zone is muted. At the
  duration question, `1` and then `2h` writes 12 hours. Should what's waiting be dropped there too?
- **`quit` at the comment question writes the silence,** with `quit` as its comment, and exits 0. So
  does `undo`, as you asked. Someone who meant to leave gets a silence, which the next command may
  post. Should `quit` leave, or be refused?
- **A `!=` that spares nothing gets no warning.** `service=billing, zoen!=east` and
  `service=billing, zone!=east;west` both mute the east zone, and only the preview's lists show it.
  That follows SPEC.md. Should the preview point out a name or a value that no firing alert has?
- **A loaded pattern with no `(?s)` can mute more than the old silence did.** `db-.*` loads as
  `host^=db-`, which also mutes a value of `db-1`, a line break and `x`. README.md says so, and the
  preview shows it, but loading gives no warning.

## 2027-01-07, at 49243e6
A second review of the same code, looking where the first didn't. I didn't retry its findings.

These were right: history, Ctrl-R, Ctrl-Z and resizing; terminals from 0 by 0 upwards; marked pastes
of up to 6.8 MB, or with a stall of 6 s in them; editing a loaded matcher that has 25,000 different
characters; 400 runs of 300 random keys, where each silence had the matchers last previewed; `--from`
files with doubled or mistyped fields; 1,340 valid durations, with and without `--json`; a slow or
non-blocking output; and 100,000 alerts with annotations, in under a second.

### Bugs, worst first
**1. At a plain prompt, leaving with Ctrl-D in mid-comment writes the silence.**

- Input: with `TERM=dumb`, enter `service=billing`, `done` and `1h`. Type `db up` with no Enter, and
  press Ctrl-D. Nothing seems to happen, so press it again.
- Right: no silence. README.md says "Ctrl-D leaves", and the comment was never entered. The line
  editor writes nothing for those keys.
- Seen: the silence is written with `comment: db up`, and the exit code is 0, so the next command
  may post it. The same happens with `--json`.

**2. The line editor drops a letter that isn't UTF-8, so the silence can mute too much.**

- Input: the alerts below, and `TERM=xterm` on a terminal that sends Latin-1. Enter
  `service=billing`, `zone!=östra` (the `ö` is the byte F6), `done`, `1h` and `why`.

      [{"labels": {"service": "billing", "zone": "östra"}}, {"labels": {"service": "billing", "zone": "west"}}]

- Right: a refusal, as a plain prompt gives: "the line isn't UTF-8". The matcher that was typed
  spares östra, and mutes 1 of 2.
- Seen: no refusal, and exit code 0. The silence has `zone!=stra`, and mutes both alerts. The
  preview does show that. A marked paste gives U+FFFD in place of the `ö`, and mutes both too. A
  comment of `réseau` is written as `rseau`. On a UTF-8 terminal, the `ö` is lost if its two bytes
  arrive 1.2 s apart, though not 0.2 s.

**3. A Ctrl-C in a long preview loses part of it, and muted alerts can show under "Would leave".**

- Input: the alerts below, on a terminal that takes about 100 KB a second, with `TERM=xterm` or
  `dumb`. Enter `host^=db-`, and press Ctrl-C once as `web-2500` goes by.

      python3 -c 'import json; print(json.dumps([{"labels": {"host": f"{h}-{i}"}} for h in ("web", "db") for i in range(3000)]))'

- Right: all 6,000 alerts, each under its heading, or a warning that some are missing. NOTES.md says
  "a long preview is printed to its end" after Ctrl-C, and rule 2 says which list each alert is in.
- Seen: over 800 lines are missing, with the "Would mute" heading among them, in 6 of 6 runs. The
  list goes from `host=web-2748` to `host=db-574`, with just a `^C` between. So every muted alert
  that's shown is under "Would leave". A Ctrl-C at `web-500` or `web-2900` lost about 400 lines, and
  no heading. The last count and the silence are right.

### For the owner to decide
- **On a terminal, the shell runs the lines after the comment.** Paste `db upgrade` and then
  `echo hello` at the comment question, at a plain prompt or unmarked. The silence is written with
  the first line, and the shell runs the second. Most commands leave their input like that, but
  NOTES.md says "Lines after the comment are ignored". Should they be dropped, as after a mistake?
- **A misspelled `isEqual` turns `!=` into `=`.** In a handwritten `--from` file, a matcher with
  `"isequal": false` or `"is_equal": false` loads as `zone=east`, which mutes the very zone that it
  was to spare. That follows README.md, and the preview shows it. Should a near miss be refused?
- **A list of alert groups loads as a list of alerts.** In
  `[{"labels": {"alertname": "DiskFull"}, "alerts": [{"labels": {"zone": "east"}}]}]`, which is the
  shape of `/api/v2/alerts/groups`, the group counts as one alert and those inside it are ignored.
  So `zone=east` previews as muting nothing. Should such a file be refused?
