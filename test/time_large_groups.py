#!/usr/bin/env python3
# Times $PROGRAM's answers when the names are in large circles, have many suppliers or are repeated: in fixed
# shapes of a million systems, and then in drawn ones, against a plain tree.
import random

from program import timed
from timing import named, time_to_triage_tree


def try_large_circle():
    apps = named("app", 500_000)
    timed("build", "-", "index", lines=(f"{app}: app{(i + 1) % len(apps)} host{i}" for i, app in enumerate(apps)))
    for complaints, limit in [(apps[:100_000], 2), (apps, 5)]:
        lines, _ = timed("triage", "index", lines=complaints, limit=limit)
        assert lines == [f"499999 app0: {' '.join(sorted(complaints))}"]
    assert timed("causes", "--working", "-", "index", "host7", lines=apps[:100_000], limit=2)[0] == []


def try_repeats():
    timed("build", "-", "index", lines=[f"top: {' '.join(named('host', 1_000_000))}"])
    for arguments in [["triage", "index"], ["causes", "--working", "-", "index", "host7"]]:
        once, seconds = timed(*arguments, lines=["top"])
        assert timed(*arguments, lines=["top"] * 5000, limit=2 * seconds + 0.5)[0] == once


def draw_large_groups(rng):
    """Circles of any size, or lone systems, with many suppliers or many dependents. Returns their members too."""
    lines, members = [], []
    for group in named("group", rng.choice([1, 2])):
        circle, shape = named(f"{group}-member", rng.choice([1, 100, 50_000])), rng.choice(["ring", "tangle"])
        lines += [f"{member}: {circle[i - 1] if shape == 'ring' else ' '.join(rng.choices(circle, k=4))}"
                  for i, member in enumerate(circle)]
        if rng.random() < 0.7:
            lines += [f"{rng.choice(circle)}: {host}" for host in named(f"{group}-host", 100_000)]
        else:
            lines += [f"{app}: {app}-db {rng.choice(circle)}\n{app}-db: deep" for app in named(f"{group}-app", 50_000)]
        members += circle
    return lines + [f"deep: {' '.join(named('feed', 100))}"], members


def try_drawn_questions():
    """However large a name's group, and however often it's named, a batch takes about as long as on a tree."""
    limit = 5 * time_to_triage_tree(named("system", 300_000))
    for seed in range(8):
        rng = random.Random(seed)
        lines, members = draw_large_groups(rng)
        print(f"organization {seed}:", *timed("build", "-", "index", lines=lines)[0])
        batch = rng.choices(rng.sample(members, min(len(members), rng.choice([3, 100_000]))), k=100_000)
        for command in ["causes", "triage"]:
            timed(command, "index", lines=batch, limit=limit)
            timed(command, "--working", "-", "index", "feed0", lines=batch, limit=limit)
        timed("count", "--total", "index", lines=batch, limit=limit)
        timed("check", "index", lines=map(" ".join, zip(batch, batch[1:])), limit=limit)


try_large_circle()
try_repeats()
try_drawn_questions()
