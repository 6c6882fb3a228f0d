#!/usr/bin/env python3
# Tries $PROGRAM on shapes of organization where careless work grows with the square of the size.
# Scripts run side by side, so it counts the processor's time, on one core.
import os
import resource
import subprocess
from pathlib import Path


def reach(*arguments, lines=(), limit=60):
    """Returns the lines that were printed, and the seconds that it took."""
    Path("input").write_text("".join(f"{line}\n" for line in lines))
    before = resource.getrusage(resource.RUSAGE_CHILDREN)
    with open("input") as source:
        done = subprocess.run([os.environ["PROGRAM"], *arguments], stdin=source, stdout=subprocess.PIPE, text=True,
                              env=os.environ | {"STET_CORES": "1"}, check=True, timeout=10 + 10 * limit)
    after = resource.getrusage(resource.RUSAGE_CHILDREN)
    seconds = after.ru_utime + after.ru_stime - before.ru_utime - before.ru_stime
    print(f"{seconds:6.3f} s  {' '.join(arguments)}")
    assert seconds < limit, f"{' '.join(arguments)} took {seconds:.1f} s, and may take {limit:.1f} s"
    return done.stdout.splitlines(), seconds


def named(kind, count):
    return [f"{kind}{i}" for i in range(count)]


def try_shared_hosts():
    hosts = named("host", 100_000)
    for databases, agents in [(450_000, 0), (400_000, 100_000)]:
        lines = [f"{service}: {host}" for host in hosts for service in ["cluster", "storage"]]
        lines += [f"db{i}: cluster\napp{i}: db{i} storage" for i in range(databases)]
        lines += [f"agent{i}: host{i}" for i in range(agents)]
        reach("build", "-", "index", lines=lines, limit=5)
        others = 2 + 2 * databases + (agents > 0)
        assert reach("count", "index", lines=hosts)[0] == [f"{others} {host}" for host in hosts]


try_shared_hosts()
