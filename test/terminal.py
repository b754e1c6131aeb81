#!/usr/bin/env python3
# Tries a real terminal, which can hang up, and where Ctrl-C is a signal outside the line editor.
import itertools, json, os, pty, re, signal, time


class Session:
    def __init__(self, term, errors=None, script=None):
        signal.alarm(60)  # Fails the test if the program hangs.
        self.pid, self.terminal = pty.fork()
        if self.pid == 0:
            signal.signal(signal.SIGINT, signal.SIG_DFL)
            os.dup2(os.open("out", os.O_WRONLY | os.O_CREAT | os.O_TRUNC), 1)
            if errors is not None:
                os.dup2(errors, 2)
            if script is not None:
                os.execve("/bin/sh", ["sh", "-c", script], {**os.environ, "TERM": term})
            os.execve(os.environ["PROGRAM"], ["silence", "alerts"], {"TERM": term})
        self.unread = bytearray()
        if errors is None:
            self.press(b"", b"matcher>")

    # Types the keys, and reads the screen up to the first of the texts. Returns what it read.
    def press(self, keys, *texts):
        os.write(self.terminal, keys)
        pattern, start = re.compile(b"|".join(map(re.escape, texts))), 0
        while not (found := pattern.search(self.unread, start)):
            piece = self.read()
            assert piece, f"ended with {self.exit_code()} before it showed {texts}"
            start = max(0, len(self.unread) - max(map(len, texts)))
            self.unread += piece
        shown, self.unread = self.unread[:found.end()], self.unread[found.end():]
        return shown

    # Types the keys, and reads the screen until it shows the text or the program ends.
    def shows_before_end(self, keys, text):
        os.write(self.terminal, keys)
        while text not in self.unread and (piece := self.read()):
            self.unread += piece
        return text in self.unread

    def read(self):
        try:
            return os.read(self.terminal, 4096)
        except OSError:  # The program has closed the terminal.
            return b""

    def exit_code(self):
        while self.read():
            pass
        return os.waitstatus_to_exitcode(os.waitpid(self.pid, 0)[1])

    def expect_silence(self, matchers):
        self.press(b"done\r", b"duration>")
        self.press(b"1h\r", b"comment>")
        os.write(self.terminal, b"why\r")
        assert self.exit_code() == 0
        assert open("out").read() == f"matchers: {matchers}\nduration: 1h0m0s\ncomment: why\n"


def write_alerts(count, kinds=("db",)):
    with open("alerts", "w") as file:
        hosts = [f"{kind}-{i}" for kind in kinds for i in range(count)]
        json.dump([{"labels": {"host": host}} for host in hosts], file)


# This preview is more than a terminal buffers, so it's still being printed at the Ctrl-C.
write_alerts(50_000)

for term in ["xterm", "dumb"]:
    session = Session(term)
    session.press(b"host^=db-\r", b"Would mute")
    session.press(b"\x03", b"Mutes 50,000 of 50,000")
    session.press(b"", b"matcher>")
    session.expect_silence("host^=db-")

# Ctrl-C discards a half-typed line, and a line that follows it at once isn't taken as the comment.
session = Session("dumb")
session.press(b"host=db-1\r", b"matcher>")
session.press(b"done\r", b"duration>")
session.press(b"1h\r", b"comment>")
session.press(b"\x03zone!=east\r", b"2. zone!=east")
session.press(b"", b"matcher>")
session.press(b"half\x04typed", b"typed")
time.sleep(0.2)  # For the program to read what Ctrl-D sent.
session.press(b"\x03", b"matcher>")
session.expect_silence("host=db-1, zone!=east")

# The first Ctrl-D sends what's been typed, with no Enter, and the second ends the input.
session = Session("dumb")
session.press(b"host=db-1\rdone\r1h\r", b"comment>")
os.write(session.terminal, b"db up\x04\x04")
assert (session.exit_code(), open("out").read()) == (1, "")

# A mistake drops the rest of a paste, even a last line with no Enter, which the terminal holds back,
# and even if it's more than the terminal buffers.
for rest in [b"done\r1h\rwhy\r", b"done\r1h\rwhy", b"why", b"a=b\r" * 2000]:
    session = Session("dumb")
    session.press(b"service=billing\r", b"matcher>")
    session.press(b"zone!east\r" + rest, b"after the label name\r\n")
    session.press(b"", b"dropped.\r\nmatcher>")
    session.press(b"zone!=east\r", b"matcher>")
    session.expect_silence("service=billing, zone!=east")

# So it does in the line editor, whether the lines come at the prompt or during a long preview.
for rest in [b"done\r1h\rwhy\r", b"why", b"a=b\r" * 2000]:
    for moment in [b"Would leave", b"Mutes 0 of 50,000"]:
        session = Session("xterm")
        session.press(b"service=billing\r", moment)
        session.press(b"zone\r" + rest, b"dropped.")
        session.press(b"!=east\r", b"2. zone!=east")
        session.expect_silence("service=billing, zone!=east")

# Outside the line editor, a terminal keeps only the start of a long line.
TOO_LONG = b"over 4,000 bytes"
spared = ", ".join(f"host!=db-{i:04}" for i in range(300))
for term, moment in [("dumb", b"matcher>"), ("xterm", b"Would leave")]:
    session = Session(term)
    session.press(b"host^=db-\r", moment)
    paste = f"service=billing, {spared}, zone!=east\r".encode()
    assert session.press(paste, TOO_LONG, b"2. service=billing").endswith(TOO_LONG), term
    session.press(b"", b"matcher>")
    session.expect_silence("host^=db-")

# However a line comes, the silence has all of it, or there's no silence. It's only refused if it's
# over the limit, and didn't come at the line editor's prompt.
write_alerts(5_000)
for term, is_comment, way, size in itertools.product(
    ["xterm", "dumb"],
    [False, True],
    ["at its prompt", "in one paste", "in a preview", "entered later", "with erasures"],
    [4000, 4001, 4096, 4200],
):
    case = term, is_comment, way, size
    # The editor redraws at each key, so it's faster with a few large characters.
    line = ("note!=" + "\U0001d465" * (size // 4 - 2)).encode().ljust(size - 1, b"x") + b"y"
    if is_comment:
        before, prompt, after = b"host^=db-\rdone\r1h\r", b"comment>", b"\r"
        expected = b"matchers: host^=db-\nduration: 1h0m0s\ncomment: %s\n" % line
    else:
        before, prompt, after = b"host^=db-\r", b"matcher>", b"\rdone\r1h\rwhy\r"
        expected = b"matchers: host^=db-, %s\nduration: 1h0m0s\ncomment: why\n" % line

    session = Session(term)
    if way == "in one paste":
        line = before + line
    else:
        session.press(before, b"Would leave")
    if way == "at its prompt":
        session.press(b"", prompt)
    elif way == "with erasures":
        line += b"z" * 50 + b"\x7f" * 50
    elif way == "entered later":
        assert session.shows_before_end(line, prompt), case
        line = b""

    if TOO_LONG not in session.unread and not session.shows_before_end(line + after, TOO_LONG):
        assert (session.exit_code(), open("out", "rb").read()) == (0, expected), case
        continue

    assert size > 4000 or way == "with erasures", case
    assert term == "dumb" or way not in ["at its prompt", "in one paste"], case
    session.press(b"", TOO_LONG)
    session.press(b"", prompt)
    os.write(session.terminal, b"\x04")
    assert (session.exit_code(), open("out").read()) == (1, ""), case

# The editor reads a paste ahead, but Ctrl-C still discards it, and the shell gets what's left over.
session = Session("xterm")
session.press(b"host^=db-\rdone\r1h\rstale\r", b"Would leave")
session.press(b"\x03", b"matcher>")
session.expect_silence("host^=db-")
for paste in [b"a=1\rdone\r1h\rwhy\r", b"a=1\rquit\r"]:
    session = Session("xterm", script='"$PROGRAM" alerts; head -c 4 > next')
    os.write(session.terminal, paste + b"post\r")
    assert (session.exit_code(), open("next").read()) == (0, "post")

# At a Ctrl-C, a terminal discards what it has yet to show.
MISSING = b"may be missing"
write_alerts(3_000, kinds=["web", "db"])
for term in ["xterm", "dumb"]:
    session = Session(term)
    shown = session.press(b"host^=db-\r", b"web-2500")
    time.sleep(0.1)  # For the program to fill the terminal.
    shown += session.press(b"\x03", b"matcher>")
    assert shown.count(b"  host=") == 6_000 or MISSING in shown, term
    session.expect_silence("host^=db-")

# Wherever Ctrl-C comes, even once the program is at its next prompt, every line is shown or else a
# warning follows the last one. Then `show` gives them all, with no warning.
for term, moment, keys in itertools.product(
    ["xterm", "dumb"],
    [b"Would leave", b"web-2900", b"db-1500", b"db-2300", b"db-2600", b"db-2999"],
    [b"\x03", b"\x03\x03"],
):
    case = term, moment, keys
    session = Session(term)
    shown = session.press(b"host^=db-\r", moment)
    for key in keys:
        time.sleep(0.1)
        os.write(session.terminal, bytes([key]))
    shown += session.press(b"help\r", b"Commands:")
    is_whole = shown.count(b"  host=") == 6_000 and b"Would mute (3,000)" in shown
    ending = shown.rpartition(b"host=")[2]
    assert is_whole or re.search(MISSING + b".* show .*matcher>", ending, re.S), case

    shown = session.press(b"show\r", b"Mutes 3,000 of 6,000") + session.press(b"", b"matcher>")
    assert shown.count(b"  host=") == 6_000 and MISSING not in shown, case
    session.expect_silence("host^=db-")

# Ctrl-C would end a program that the prompts are piped to, so there it has to end this one too.
prompts, errors = os.pipe()
session = Session("xterm", errors)
shown = b""
while b"matcher>" not in shown:
    shown += os.read(prompts, 4096)
os.write(session.terminal, b"\x03")
assert session.exit_code() == -signal.SIGINT

# A terminal that hangs up doesn't enter a half-typed comment, even if its signal is ignored. The
# line editor takes that as the end of the input, and a plain prompt as a read that failed.
signal.signal(signal.SIGHUP, signal.SIG_IGN)
for term, code in [("xterm", 1), ("dumb", 2)]:
    session = Session(term)
    session.press(b"host=db-1\rdone\r1h\r", b"comment>")
    session.press(b"h", b"h")
    os.close(session.terminal)
    assert session.exit_code() == code
    assert open("out").read() == ""
