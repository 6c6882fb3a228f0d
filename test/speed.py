#!/usr/bin/env python3
# Times $PROGRAM on a million systems, in shapes where careless work grows with the square of the size.
from program import timed
from timing import named


def try_shared_hosts():
    hosts = named("host", 100_000)
    for databases, agents in [(450_000, 0), (400_000, 100_000)]:
        lines = [f"{service}: {host}" for host in hosts for service in ["cluster", "storage"]]
        lines += [f"db{i}: cluster\napp{i}: db{i} storage" for i in range(databases)]
        lines += [f"agent{i}: host{i}" for i in range(agents)]
        timed("build", "-", "index", lines=lines, limit=5)
        others = 2 + 2 * databases + (agents > 0)
        assert timed("count", "index", lines=hosts)[0] == [f"{others} {host}" for host in hosts]


def try_large_circle():
    apps = named("app", 500_000)
    timed("build", "-", "index", lines=(f"{app}: app{(i + 1) % len(apps)} host{i}" for i, app in enumerate(apps)))
    for complaints, limit in [(apps[:100_000], 2), (apps, 5)]:
        lines, _ = timed("triage", "index", lines=complaints, limit=limit)
        assert lines == [f"499999 app0: {' '.join(sorted(complaints))}"]
    assert timed("causes", "--working", "-", "index", "host7", lines=apps[:100_000], limit=2)[0] == []


def try_repeats():
    timed("build", "-", "index", lines=[f"top: {' '.join(named('host', 1_000_000))}"])
    for arguments in [["triage", "index"], ["causes", "--working", "-", "index", "host7"]]:
        once, seconds = timed(*arguments, lines=["top"])
        assert timed(*arguments, lines=["top"] * 5000, limit=2 * seconds + 0.5)[0] == once


def try_no_common_cause():
    machines = [f"pc{i:06}" for i in range(1_000_000)]
    timed("build", "-", "index", lines=(f"{machine}:" for machine in machines))
    assert timed("triage", "index", lines=machines, limit=5)[0] == [f"0 {name}: {name}" for name in machines]

    ids = sorted(named("", 500_000))
    timed("build", "-", "index", lines=(f"app{i}: host{i}" for i in range(len(ids))))
    for kinds, line in [(["app"], "0 app{0}: app{0}"), (["app", "host"], "1 host{0}: app{0} host{0}")]:
        lines, _ = timed("triage", "index", lines=(kind + i for kind in kinds for i in ids), limit=5)
        assert lines == list(map(line.format, ids))


try_shared_hosts()
try_large_circle()
try_repeats()
try_no_common_cause()
