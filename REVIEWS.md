# Reviews

## 2027-01-07, at 5743975
I ran the built program through pipes, tmux and a bare pseudo-terminal, with the line editor and
with plain prompts. The examples below use examples/alerts.json unless they say otherwise.

These were right: odd spellings of matchers, commands, durations and `--start`; files that are cut
short, doubled, deeply nested or linked; a full or closed output; completion of quoted, accented and
invisible text, and among 100,000 alerts; and 1,500 random conversations of adding, `edit`, `remove`
and `undo`, against a model of my own. Nothing was tried on Alertmanager itself.

### Bugs, worst first
**1. A line of over 4,095 bytes can lose its last matchers, so the silence mutes too much.**

- Input: with `TERM=dumb`, paste this line of 4,527 bytes, and then enter `done`, `1h` and `why`.

      python3 -c 'print("service=billing,", *(f"host!=db-{i:04}," for i in range(300)), "zone!=east")'

- Right: all 302 matchers, muting 3 of 5 alerts, as when the line is piped in. Or else a refusal.
  Written matchers read back as the same ones (SPEC.md), and README.md says that they can be pasted
  back at the prompt.
- Seen: just the first 4,095 bytes are taken, with no warning. The preview has 273 matchers and
  mutes 4 of 5. The silence ends at `host!=db-0271`, so it mutes the east zone, and the exit code is
  0. With `TERM=xterm` the line is cut in the same place if it's pasted while a long preview is
  still printing (100,000 alerts). Pasted at the line editor's prompt, it arrives whole.

**2. A Ctrl-C at the end of a preview can end the program and lose the matchers.** It's rare.

- Input: with `TERM=xterm`, and standard error on the terminal, enter `host^=db-`, and send one
  Ctrl-C between 0.2 and 0.4 ms after the Enter. Sweeping that delay from 0 to 1 ms hit it in 14 of
  300 runs. A person can hit it by holding Ctrl-C down through a long preview. With 3,000 alerts,
  30 Ctrl-Cs a second and a terminal that takes 30 KB a second, that was 2 of 120 runs.
- Right: `matcher>` again, with the matchers kept. NOTES.md says "On a terminal, Ctrl-C never loses
  the matchers".
- Seen: `silence: no silence was written`, and the program dies of SIGINT. Plain prompts survived
  every burst of Ctrl-Cs that I sent.

**3. `--json` can be given twice.** It does no harm.

- Input: `--json --json --author a`, and any script that finishes a silence.
- Right: a refusal. NOTES.md says "An option that's given twice is refused".
- Seen: the silence is written as usual.

### For the owner to decide
- **In the line editor, a paste runs on past its mistake.** Rule 7 covers only plain prompts, as you
  asked. But the editor keeps a refused line, and the next waiting line is joined to it. That
  happens on a terminal that doesn't mark its pastes, and with lines entered during a long preview.
  `service=billing`, `hostdb-1`, `zone!=east`, `done`, `1h`, `why` writes `service=billing,
  hostdb-1zone!=east` and exits 0. Nobody typed that matcher, and the east zone is muted. At the
  duration question, `1` and then `2h` writes 12 hours. Should what's waiting be dropped there too?
- **`quit` at the comment question writes the silence,** with `quit` as its comment, and exits 0. So
  does `undo`, as you asked. Someone who meant to leave gets a silence, which the next command may
  post. Should `quit` leave, or be refused?
- **A `!=` that spares nothing gets no warning.** `service=billing, zoen!=east` and
  `service=billing, zone!=east;west` both mute the east zone, and only the preview's lists show it.
  That follows SPEC.md. Should the preview point out a name or a value that no firing alert has?
- **A loaded pattern with no `(?s)` can mute more than the old silence did.** `db-.*` loads as
  `host^=db-`, which also mutes a value of `db-1`, a line break and `x`. README.md says so, and the
  preview shows it, but loading gives no warning.
