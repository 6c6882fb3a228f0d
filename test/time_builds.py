#!/usr/bin/env python3
# Times `$PROGRAM build` where services share many hosts: in fixed shapes of a million systems, and then in drawn
# ones, against a plain tree.
import os
import random

from program import timed
from timing import named


def try_shared_hosts():
    hosts = named("host", 100_000)
    for databases, agents in [(450_000, 0), (400_000, 100_000)]:
        lines = [f"{service}: {host}" for host in hosts for service in ["cluster", "storage"]]
        lines += [f"db{i}: cluster\napp{i}: db{i} storage" for i in range(databases)]
        lines += [f"agent{i}: host{i}" for i in range(agents)]
        timed("build", "-", "index", lines=lines, limit=5)
        others = 2 + 2 * databases + (agents > 0)
        assert timed("count", "index", lines=hosts)[0] == [f"{others} {host}" for host in hosts]


def draw_services(rng):
    """Services on pools of hosts. Each application also uses other services, which scatters their labels."""
    lines = []
    for pool in named("pool", rng.choice([1, 1, 2])):
        hosts, services = named(f"{pool}-host", 30_000), named(f"{pool}-service", rng.choice([2, 2, 3, 12]))
        clusters = services[:rng.choice([1, len(services)])]
        for service in services:
            # One that has no databases may need only some of the hosts.
            relied_on = hosts if service in clusters or rng.random() < 0.5 else rng.sample(hosts, 15_000)
            if rng.random() < 0.3:
                lines += [f"{service}: {service}-base", f"{service}-base: {' '.join(relied_on)}"]
            elif clusters == [service] and rng.random() < 0.5:
                lines += [f"{service}: {host}-vm\n{host}-vm: {host}" for host in relied_on]
            else:
                lines.append(f"{service}: {' '.join(relied_on)}")
            lines += [f"{console}: {service}" for console in named(f"{service}-console", rng.choice([0, 3]))]

        for agent in named("agent", rng.choice([0, 1, 3])):
            lines += [f"{host}-{agent}: {host}" for host in hosts]
        for database in named(f"{pool}-db", 60_000):
            lines += [f"{database}: {rng.choice(clusters)}",
                      f"{database}-app: {database} {' '.join(rng.choices(services, k=2))}"]

    if rng.random() < 0.5:
        rng.shuffle(lines)
    return lines


def try_drawn_builds():
    """A build's time is in proportion to what it reads and writes, as that of a plain tree is."""
    tree = [f"system{i}: system{i // 2}" for i in range(500_000)]
    _, seconds = timed("build", "-", "index", lines=tree)
    per_byte = seconds / (os.path.getsize("input") + os.path.getsize("index"))
    for seed in range(12):
        _, seconds = timed("build", "-", "index", lines=draw_services(random.Random(seed)))
        times = seconds / per_byte / (os.path.getsize("input") + os.path.getsize("index"))
        assert times < 8, f"organization {seed} took {times:.0f} times as long as a tree, for its size"


try_shared_hosts()
try_drawn_builds()
