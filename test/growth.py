#!/usr/bin/env python3
# Draws large organizations, and holds $PROGRAM's time on each to a few times what it takes on a plain tree.
import os
import random

from program import timed
from timing import named, time_to_triage_tree


def draw_services(rng):
    """Services on pools of hosts. Each application also uses other services, which scatters their labels."""
    lines = []
    for pool in named("pool", rng.choice([1, 1, 2])):
        hosts, services = named(f"{pool}-host", 30_000), named(f"{pool}-service", rng.choice([2, 2, 3, 12]))
        clusters = services[:rng.choice([1, len(services)])]
        for service in services:
            # One that has no databases may need only some of the hosts.
            relied_on = hosts if service in clusters or rng.random() < 0.5 else rng.sample(hosts, 15_000)
            if rng.random() < 0.3:
                lines += [f"{service}: {service}-base", f"{service}-base: {' '.join(relied_on)}"]
            elif clusters == [service] and rng.random() < 0.5:
                lines += [f"{service}: {host}-vm\n{host}-vm: {host}" for host in relied_on]
            else:
                lines.append(f"{service}: {' '.join(relied_on)}")
            lines += [f"{console}: {service}" for console in named(f"{service}-console", rng.choice([0, 3]))]

        for agent in named("agent", rng.choice([0, 1, 3])):
            lines += [f"{host}-{agent}: {host}" for host in hosts]
        for database in named(f"{pool}-db", 60_000):
            lines += [f"{database}: {rng.choice(clusters)}",
                      f"{database}-app: {database} {' '.join(rng.choices(services, k=2))}"]

    if rng.random() < 0.5:
        rng.shuffle(lines)
    return lines


def try_drawn_builds():
    """A build's time is in proportion to what it reads and writes, as that of a plain tree is."""
    tree = [f"system{i}: system{i // 2}" for i in range(500_000)]
    _, seconds = timed("build", "-", "index", lines=tree)
    per_byte = seconds / (os.path.getsize("input") + os.path.getsize("index"))
    for seed in range(12):
        _, seconds = timed("build", "-", "index", lines=draw_services(random.Random(seed)))
        times = seconds / per_byte / (os.path.getsize("input") + os.path.getsize("index"))
        assert times < 8, f"organization {seed} took {times:.0f} times as long as a tree, for its size"


def draw_large_groups(rng):
    """Circles of any size, or lone systems, with many suppliers or many dependents. Returns their members too."""
    lines, members = [], []
    for group in named("group", rng.choice([1, 2])):
        circle, shape = named(f"{group}-member", rng.choice([1, 100, 50_000])), rng.choice(["ring", "tangle"])
        lines += [f"{member}: {circle[i - 1] if shape == 'ring' else ' '.join(rng.choices(circle, k=4))}"
                  for i, member in enumerate(circle)]
        if rng.random() < 0.7:
            lines += [f"{rng.choice(circle)}: {host}" for host in named(f"{group}-host", 100_000)]
        else:
            lines += [f"{app}: {app}-db {rng.choice(circle)}\n{app}-db: deep" for app in named(f"{group}-app", 50_000)]
        members += circle
    return lines + [f"deep: {' '.join(named('feed', 100))}"], members


def try_drawn_questions():
    """However large a name's group, and however often it's named, a batch takes about as long as on a tree."""
    limit = 5 * time_to_triage_tree(named("system", 300_000))
    for seed in range(8):
        rng = random.Random(seed)
        lines, members = draw_large_groups(rng)
        print(f"organization {seed}:", *timed("build", "-", "index", lines=lines)[0])
        batch = rng.choices(rng.sample(members, min(len(members), rng.choice([3, 100_000]))), k=100_000)
        for command in ["causes", "triage"]:
            timed(command, "index", lines=batch, limit=limit)
            timed(command, "--working", "-", "index", "feed0", lines=batch, limit=limit)
        timed("count", "--total", "index", lines=batch, limit=limit)
        timed("check", "index", lines=map(" ".join, zip(batch, batch[1:])), limit=limit)


try_drawn_builds()
try_drawn_questions()
