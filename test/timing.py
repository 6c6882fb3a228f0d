# What the scripts that time the program have in common.
from program import timed


def named(kind, count):
    return [f"{kind}{i}" for i in range(count)]


def time_to_triage_tree(systems):
    timed("build", "-", "index", lines=(f"{system}: {systems[i // 2]}" for i, system in enumerate(systems)))
    return timed("triage", "index", lines=systems)[1]
