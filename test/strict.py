#!/usr/bin/env python3
# Tries `$PROGRAM build --strict` on a million systems, whose lines and mentions are far apart.
import os
import random
from pathlib import Path

from program import run

SIZE = 1_000_000
rng = random.Random(1)


def build(*arguments, piped="", cores=4):
    """Returns the exit code, the output, the lines of standard error, and what the index now is."""
    done = run("build", *arguments, "index", stdin=piped, cores=cores)
    index = Path("index").read_bytes() if Path("index").exists() else None
    return done.exit_code, done.output, done.errors.splitlines(), index


def strict_builds(lines):
    text = "\n".join(lines)
    Path("input").write_text(text)
    yield build("--strict", "input", cores=1)
    yield build("--strict", "input", cores=4)
    yield build("--strict", "-", piped=text, cores=3)


def refusals(lines):
    first_mentions, subjects = {}, set()
    for number, line in enumerate(lines, 1):
        subject, _, suppliers = line.partition("#")[0].partition(":")
        subjects.add(subject)
        for name in suppliers.split():
            first_mentions.setdefault(name, number)
    return [f'reach: line {number}: "{name}" has no line of its own'
            for name, number in first_mentions.items() if name not in subjects]


complete = [f"s{i}: s{i // 2} s{i % 7}" for i in range(SIZE)] + ["", "# a note"] * 1000
rng.shuffle(complete)
exit_code, summary, _, index = build("-", piped="\n".join(complete))
assert exit_code == 0
os.remove("index")
for outcome in strict_builds(complete):
    assert outcome == (0, summary, [], index)
    os.remove("index")

# One system lacks a line, then a tenth of them do, and then all but one.
Path("index").write_bytes(index)
for lines in [
    [*complete, "s1: last"],
    [f"#{line}" if rng.random() < 0.1 else line for line in complete],
    ["top: " + " ".join(f"s{i}" for i in range(SIZE))],
]:
    expected = (1, "", refusals(lines), index)
    for outcome in strict_builds(lines):
        assert outcome == expected

# A malformed line is reported alone, though it comes long after the misspelling.
no_colon = 'expected a system and a colon, as in "payroll: database login"'
for outcome in strict_builds(["s1: first", *complete, "s1 s2"]):
    assert outcome == (1, "", [f"reach: line {len(complete) + 2}: {no_colon}"], index)
