#!/usr/bin/env python3
# Reads the program's JSON with another parser, and matches alerts with another regular expression
# engine, as Alertmanager would. The result has to be what the preview showed.
import datetime, json, os, random, re, subprocess, time

random.seed(14)
pieces = list("ab-\\.+*?()|[]{}^$\"\n\r\0é\u200b\u2028\U000e0041\U0001f525") + ["(?s)", ".*"]


def word():
    return "".join(random.choices(pieces, k=random.randrange(4)))


def typed(text):
    return '"' + "".join(f"\\U{ord(c):08x}" for c in text) + '"'


def run(options, lines):
    command = [os.environ["PROGRAM"], *options, "alerts"]
    lines = "\n".join(lines + ["done", "90m", "why"]).encode()
    ended = subprocess.run(command, input=lines, capture_output=True, timeout=20)
    assert ended.returncode == 0, ended
    return ended.stdout.decode(), ended.stderr.decode()


def matches(matcher, labels):
    value, actual = matcher["value"], labels.get(matcher["name"], "")
    is_match = bool(re.fullmatch(value, actual)) if matcher["isRegex"] else value == actual
    return is_match == matcher["isEqual"]


# Values that a wrongly escaped prefix would match, or fail to.
def values_near(value):
    changed = [value[:at] + c + value[at + 1 :] for at in range(len(value)) for c in ["", "z"]]
    return [start + end for start in [value, "z" + value, *changed] for end in ["", "z", "\nz"]]


for _ in range(200):
    rules = [(name, random.choice(["=", "!=", "^=", "^="]), word()) for name in ["a", "b"]]
    rules = rules[: random.randint(1, 2)]
    alerts = [{name: value for name, _, value in rules}, {}]
    for name, _, value in rules:
        alerts += [{**alerts[0], name: near} for near in values_near(value)]
    with open("alerts", "w") as file:
        json.dump([{"labels": {"id": str(at), **labels}} for at, labels in enumerate(alerts)], file)

    # The matcher on `id` keeps the silence from being too broad.
    line = ", ".join(['id!=""'] + [name + operator + typed(value) for name, operator, value in rules])
    before = int(time.time())
    written, shown = run(["--json", "--author", "oncall"], [line])
    assert len(written.splitlines()) == 1 and written.endswith("\n"), written
    silence = json.loads(written)

    muted = [
        str(at)
        for at, labels in enumerate(alerts)
        if all(matches(matcher, {"id": str(at), **labels}) for matcher in silence["matchers"])
    ]
    assert muted == re.findall(r" id=(\d+)\n", shown.split("Would mute")[1]), line

    starts, ends = (
        datetime.datetime.strptime(silence[name], "%Y-%m-%dT%H:%M:%S%z").timestamp()
        for name in ["startsAt", "endsAt"]
    )
    assert before <= starts <= time.time() and ends == starts + 90 * 60, written

    with open("old.json", "w", encoding="utf-8") as file:
        file.write(written)
    assert run(["--from", "old.json"], []) == run([], [line]), line
