#!/usr/bin/env python3
# Tries a real terminal, which can hang up, and where Ctrl-C is a signal outside the line editor.
# "xterm" gets the line editor, and "dumb" gets plain prompts.
import collections, contextlib, functools, itertools, json, os, pty, re, reprlib, select, signal
import sys, time, traceback

BOTH_TERMS = ["xterm", "dumb"]
TOO_LONG = b"over 4,000 bytes"
MISSING = b"may be missing"

checks = []


# Declares a check of a rule. It's run with every combination of the choices for its parameters.
def check(rule, **choices):
    return lambda function: checks.append((rule, function, choices))


def run_checks():
    signal.signal(signal.SIGALRM, time_out)
    for rule, function, choices in checks:
        for chosen in itertools.product(*choices.values()):
            signal.alarm(60)
            try:
                function(**dict(zip(choices, chosen)))
            except Exception:
                traceback.print_exc()
                case = "".join(f"\n  {name} = {describe(it)}" for name, it in zip(choices, chosen))
                sys.exit(f"{function.__name__} failed, on the rule: {rule}{case}")


def time_out(*_):
    raise AssertionError("the program hung")


def describe(choice):
    if isinstance(choice, bytes):
        return reprlib.repr(choice)  # A paste can be thousands of bytes.
    return getattr(choice, "__name__", choice)


# Returns the name of a file that has this many alerts of each kind, such as host=db-0.
@functools.cache
def alerts(count, *kinds):
    name = "-".join([str(count), *kinds])
    with open(name, "w") as file:
        hosts = [f"{kind}-{i}" for kind in kinds for i in range(count)]
        json.dump([{"labels": {"host": host}} for host in hosts], file)
    return name


class Session:
    # `errors` takes the place of standard error. A `script` is run in place of the program, and
    # gets the alerts as $1.
    def __init__(self, term, firing, errors=None, script=None, on_hangup=signal.SIG_DFL):
        self.pid, self.terminal = pty.fork()
        if self.pid == 0:
            signal.signal(signal.SIGINT, signal.SIG_DFL)
            signal.signal(signal.SIGHUP, on_hangup)
            os.dup2(os.open("out", os.O_WRONLY | os.O_CREAT | os.O_TRUNC), 1)
            if errors is not None:
                os.dup2(errors, 2)
            if script is not None:
                command = ["sh", "-c", script, "sh", firing]
                os.execve("/bin/sh", command, {**os.environ, "TERM": term})
            os.execve(os.environ["PROGRAM"], ["silence", firing], {"TERM": term})
        self.unread = bytearray()
        if errors is None:
            self.press(b"", b"matcher>")

    # Types the keys, and reads the screen up to the first of the texts. Returns what it read.
    def press(self, keys, *texts):
        os.write(self.terminal, keys)
        pattern, start = re.compile(b"|".join(map(re.escape, texts))), 0
        while not (found := pattern.search(self.unread, start)):
            piece = self.read()
            assert piece, f"ended with {self.exit_code()} before it showed {texts}"
            start = max(0, len(self.unread) - max(map(len, texts)))
            self.unread += piece
        shown, self.unread = self.unread[:found.end()], self.unread[found.end():]
        return shown

    # Types the keys, and reads the screen until it shows the text or the program ends.
    def shows_before_end(self, keys, text):
        os.write(self.terminal, keys)
        while text not in self.unread and (piece := self.read()):
            self.unread += piece
        return text in self.unread

    def read(self):
        try:
            return os.read(self.terminal, 4096)
        except OSError:  # The program has closed the terminal.
            return b""

    def exit_code(self):
        while self.read():
            pass
        status = os.waitpid(self.pid, 0)[1]
        with contextlib.suppress(OSError):  # A check that hangs up has closed it already.
            os.close(self.terminal)
        return os.waitstatus_to_exitcode(status)

    # Waits for the program to end, and checks its exit code and its standard output.
    def expect_end(self, code, output=b""):
        ending = self.exit_code(), open("out", "rb").read()
        assert ending == (code, output), f"ended with {ending}"

    # Finishes the silence from the matcher prompt.
    def expect_silence(self, matchers):
        self.press(b"done\r", b"duration>")
        self.press(b"1h\r", b"comment>")
        os.write(self.terminal, b"why\r")
        self.expect_end(0, silence(matchers))


def silence(matchers, comment=b"why"):
    return b"matchers: %s\nduration: 1h0m0s\ncomment: %s\n" % (matchers, comment)


# ---- Ctrl-C

# Ctrl-C is pressed once after each pause, from when the screen shows `moment`. If the program is
# sure to be printing then, `awaited` is what it has to go on to show, with no further key.
Interruption = collections.namedtuple("Interruption", "count kinds moment pauses awaited")

INTERRUPTIONS = [
    # These previews have more left to print than a terminal buffers. A pause lets it fill up.
    Interruption(50_000, ["db"], b"Would mute", [0], [b"Mutes 50,000 of 50,000", b"matcher>"]),
    Interruption(3_000, ["web", "db"], b"web-2500", [0.1], [b"matcher>"]),
] + [
    # Toward the end, the program is at its next prompt while the terminal is still catching up.
    Interruption(3_000, ["web", "db"], moment, pauses, [])
    for moment in [b"Would leave", b"web-2900", b"db-1500", b"db-2300", b"db-2600", b"db-2999"]
    for pauses in [[0.1], [0.1, 0.1]]
]


@check(
    "Wherever Ctrl-C comes in a long preview, the matchers are kept, and every line is shown or "
    "else a warning follows the last one. Then `show` gives them all, with no warning.",
    term=BOTH_TERMS,
    interruption=INTERRUPTIONS,
)
def control_c_in_a_long_preview(term, interruption):
    count, kinds, moment, pauses, awaited = interruption
    total = count * len(kinds)
    session = Session(term, alerts(count, *kinds))
    shown = session.press(b"host^=db-\r", moment)
    for pause in pauses:
        time.sleep(pause)
        os.write(session.terminal, b"\x03")
    for text in awaited:
        shown += session.press(b"", text)
    if not awaited:
        shown += session.press(b"help\r", b"Commands:")  # To find the end of what Ctrl-C led to.

    is_whole = shown.count(b"  host=") == total and f"Would mute ({count:,})".encode() in shown
    ending = shown.rpartition(b"host=")[2]
    is_warned = re.search(MISSING + b".* show .*matcher>", ending, re.S)
    assert is_whole or is_warned, "lines were lost with no warning"

    shown = session.press(b"show\r", f"Mutes {count:,} of {total:,}".encode())
    shown += session.press(b"", b"matcher>")
    assert shown.count(b"  host=") == total and MISSING not in shown, "show didn't repeat it"
    session.expect_silence(b"host^=db-")


@check(
    "Ctrl-C keeps the matchers even if it comes just as a question begins or ends.",
    term=BOTH_TERMS,
)
def control_c_held_down(term):
    session = Session(term, alerts(2, "db"))
    session.press(b"host^=db-\r", b"Mutes 2 of 2")

    # Each one ends a question and begins another, and the next lands somewhere in that.
    for i in range(500):
        os.write(session.terminal, b"\x03")
        while select.select([session.terminal], [], [], 0)[0]:
            assert session.read(), f"ended with {session.exit_code()} at Ctrl-C number {i + 1}"
        time.sleep(i / 500_000)

    session.press(b"help\r", b"Commands:")
    session.expect_silence(b"host^=db-")


@check("Ctrl-C discards a half-typed line, and a line just after it isn't taken as the comment.")
def control_c_at_a_plain_prompt():
    session = Session("dumb", alerts(50_000, "db"))
    session.press(b"host=db-1\r", b"matcher>")
    session.press(b"done\r", b"duration>")
    session.press(b"1h\r", b"comment>")
    session.press(b"\x03zone!=east\r", b"2. zone!=east")
    session.press(b"", b"matcher>")
    session.press(b"half\x04typed", b"typed")
    time.sleep(0.2)  # For the program to read what Ctrl-D sent.
    session.press(b"\x03", b"matcher>")
    session.expect_silence(b"host=db-1, zone!=east")


@check("Ctrl-C discards the rest of a paste, though the line editor has read it ahead.")
def control_c_behind_a_paste():
    session = Session("xterm", alerts(5_000, "db"))
    session.press(b"host^=db-\rdone\r1h\rstale\r", b"Would leave")
    session.press(b"\x03", b"matcher>")
    session.expect_silence(b"host^=db-")


@check("Ctrl-C would end a program that the prompts are piped to, so there it ends this one too.")
def control_c_with_piped_prompts():
    prompts, errors = os.pipe()
    session = Session("xterm", alerts(3_000, "web", "db"), errors)
    shown = b""
    while b"matcher>" not in shown:
        shown += os.read(prompts, 4096)
    os.write(session.terminal, b"\x03")
    session.expect_end(-signal.SIGINT)


# ---- Pastes

@check(
    "At a plain prompt, a mistake drops the rest of a paste, even a last line with no Enter, which "
    "the terminal holds back, and even if it's more than the terminal buffers.",
    rest=[b"done\r1h\rwhy\r", b"done\r1h\rwhy", b"why", b"a=b\r" * 2000],
)
def mistake_at_a_plain_prompt(rest):
    session = Session("dumb", alerts(50_000, "db"))
    session.press(b"service=billing\r", b"matcher>")
    session.press(b"zone!east\r" + rest, b"after the label name\r\n")
    session.press(b"", b"dropped.\r\nmatcher>")
    session.press(b"zone!=east\r", b"matcher>")
    session.expect_silence(b"service=billing, zone!=east")


@check(
    "In the line editor, a mistake drops the rest of a paste, whether that comes at the prompt or "
    "during a long preview.",
    rest=[b"done\r1h\rwhy\r", b"why", b"a=b\r" * 2000],
    moment=[b"Would leave", b"Mutes 0 of 50,000"],
)
def mistake_in_the_line_editor(rest, moment):
    session = Session("xterm", alerts(50_000, "db"))
    session.press(b"service=billing\r", moment)
    session.press(b"zone\r" + rest, b"dropped.")
    session.press(b"!=east\r", b"2. zone!=east")
    session.expect_silence(b"service=billing, zone!=east")


@check(
    "The line editor reads a paste ahead, but the shell gets what follows the conversation.",
    paste=[b"a=1\rdone\r1h\rwhy\r", b"a=1\rquit\r"],
)
def paste_past_the_end(paste):
    session = Session("xterm", alerts(5_000, "db"), script='"$PROGRAM" "$1"; head -c 4 > next')
    os.write(session.terminal, paste + b"post\r")
    assert (session.exit_code(), open("next").read()) == (0, "post")


# ---- Long lines

@check(
    "Outside the line editor, a terminal keeps only the start of a long line, so it's refused.",
    term=BOTH_TERMS,
)
def line_that_is_cut(term):
    spared = ", ".join(f"host!=db-{i:04}" for i in range(300))
    paste = f"service=billing, {spared}, zone!=east\r".encode()
    session = Session(term, alerts(50_000, "db"))
    session.press(b"host^=db-\r", b"Would leave" if term == "xterm" else b"matcher>")
    assert session.press(paste, TOO_LONG, b"2. service=billing").endswith(TOO_LONG), "it was taken"
    session.press(b"", b"matcher>")
    session.expect_silence(b"host^=db-")


# A conversation around one long line: the keys before it, its prompt, the keys after it, and the
# silence that they write. The keys before it begin with a matcher, so a preview follows them.
Script = collections.namedtuple("Script", "before prompt line after silence")


def as_a_matcher(line):
    written = silence(b"host^=db-, " + line)
    return Script(b"host^=db-\r", b"matcher>", line, b"\rdone\r1h\rwhy\r", written)


def as_the_comment(line):
    return Script(b"host^=db-\rdone\r1h\r", b"comment>", line, b"\r", silence(b"host^=db-", line))


# The ways that the line can come. Each begins the script, and returns the keys that are left.
def at_its_prompt(session, script):
    session.press(script.before, b"Would leave")
    session.press(b"", script.prompt)
    return script.line + script.after


def in_one_paste(session, script):
    return script.before + script.line + script.after


def in_a_preview(session, script):
    session.press(script.before, b"Would leave")
    return script.line + script.after


def in_a_preview_but_entered_later(session, script):
    session.press(script.before, b"Would leave")
    assert session.shows_before_end(script.line, script.prompt), "its prompt never came"
    return script.after


def in_a_preview_with_erasures(session, script):
    session.press(script.before, b"Would leave")
    return script.line + b"z" * 50 + b"\x7f" * 50 + script.after


@check(
    "However a line comes, the silence has all of it, or there's no silence. It's only refused if "
    "it's over the limit, and didn't come at the line editor's prompt.",
    term=BOTH_TERMS,
    role=[as_a_matcher, as_the_comment],
    way=[
        at_its_prompt,
        in_one_paste,
        in_a_preview,
        in_a_preview_but_entered_later,
        in_a_preview_with_erasures,
    ],
    size=[4000, 4001, 4096, 4200],
)
def long_line(term, role, way, size):
    # The editor redraws at each key, so it's faster with a few large characters.
    line = ("note!=" + "\U0001d465" * (size // 4 - 2)).encode().ljust(size - 1, b"x") + b"y"
    script = role(line)
    session = Session(term, alerts(5_000, "db"))
    keys = way(session, script)
    if TOO_LONG not in session.unread and not session.shows_before_end(keys, TOO_LONG):
        session.expect_end(0, script.silence)
        return

    assert size > 4000 or way is in_a_preview_with_erasures, "refused within the limit"
    assert term == "dumb" or way not in [at_its_prompt, in_one_paste], "refused at the editor"
    session.press(b"", TOO_LONG)
    session.press(b"", script.prompt)
    os.write(session.terminal, b"\x04")
    session.expect_end(1)


# ---- The end of the input

@check("At a plain prompt, Ctrl-D doesn't enter a half-typed comment.")
def control_d_in_mid_line():
    session = Session("dumb", alerts(50_000, "db"))
    session.press(b"host=db-1\rdone\r1h\r", b"comment>")
    os.write(session.terminal, b"db up\x04\x04")  # The first sends the text, and the second ends.
    session.expect_end(1)


@check(
    "A terminal that hangs up doesn't enter a half-typed comment, even if its signal is ignored.",
    term=BOTH_TERMS,
)
def hangup_in_mid_line(term):
    session = Session(term, alerts(3_000, "web", "db"), on_hangup=signal.SIG_IGN)
    session.press(b"host=db-1\rdone\r1h\r", b"comment>")
    session.press(b"h", b"h")
    os.close(session.terminal)

    # The line editor takes that as the end of the input, and a plain prompt as a read that failed.
    session.expect_end(1 if term == "xterm" else 2)


run_checks()
