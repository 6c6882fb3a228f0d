#!/usr/bin/env python3
# Times `$PROGRAM triage` when a great many things fail at once: in fixed shapes of a million systems, and then in
# drawn ones, against a plain tree.
import random

from program import timed
from timing import named, time_to_triage_tree


def try_no_common_cause():
    machines = [f"pc{i:06}" for i in range(1_000_000)]
    timed("build", "-", "index", lines=(f"{machine}:" for machine in machines))
    assert timed("triage", "index", lines=machines, limit=5)[0] == [f"0 {name}: {name}" for name in machines]

    ids = sorted(named("", 500_000))
    timed("build", "-", "index", lines=(f"app{i}: host{i}" for i in range(len(ids))))
    for kinds, line in [(["app"], "0 app{0}: app{0}"), (["app", "host"], "1 host{0}: app{0} host{0}")]:
        lines, _ = timed("triage", "index", lines=(kind + i for kind in kinds for i in ids), limit=5)
        assert lines == list(map(line.format, ids))


def draw_sites(rng, size):
    """Small sites that fail apart. They may all supply one service, whose users the first incident then takes."""
    systems, most = named("system", size), rng.choice([1, 2, 4])
    if rng.random() < 0.5:
        rng.shuffle(systems)
    user_count = rng.choice([0, size // 4])
    lines, start = [f"{user}: service" for user in systems[:user_count]], user_count
    while site := systems[start:start + rng.randint(1, most)]:
        lines += [f"{system}: {rng.choice(site[:i + 1])}" for i, system in enumerate(site)]
        lines += [f"service: {site[0]}"] if user_count else []
        start += len(site)
    return lines, systems


def try_drawn_incidents():
    """However many incidents there are, and in whatever order, triage takes about as long as for one."""
    for seed in range(5):
        lines, systems = draw_sites(random.Random(seed), 600_000)
        limit = 5 * time_to_triage_tree(systems)
        print(f"organization {seed}:", *timed("build", "-", "index", lines=lines)[0])
        incidents, _ = timed("triage", "index", lines=systems, limit=limit)
        assert sum(line.count(" ") - 1 for line in incidents) == len(systems)


try_no_common_cause()
try_drawn_incidents()
