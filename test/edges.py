#!/usr/bin/env python3
# Tries $PROGRAM on organizations that lie on either side of the sizes where it changes its method.
# Every system's count, and a sample of the other answers, are compared with a plain closure.
import random
from functools import partial

import program

reach = partial(program.reach, cores=4)
rng = random.Random(1)


def closure(suppliers):
    """Returns what's down when each system fails."""
    down = [{system} for system in range(len(suppliers))]
    for system in range(len(suppliers)):
        waiting = [system]
        while waiting:
            for supplier in suppliers[waiting.pop()]:
                if system not in down[supplier]:
                    down[supplier].add(system)
                    waiting.append(supplier)
    return down


def any_names(count):
    """Each style packs its cells differently, and the long ones share more than a sort's key holds."""
    style = rng.choice([
        lambda i: f"{i:x}",
        lambda i: f"building-7.floor-2.rack-{i % 3}.é.host-{i}",
        lambda i: f"{i}-".ljust(i % 71, "x"),
        lambda i: "p" * (i % 90) + f"{i // 90}",
    ])
    return rng.sample([style(i) for i in range(count)], count)


def try_organization(suppliers, failures=()):
    systems, names, down = range(len(suppliers)), any_names(len(suppliers)), closure(suppliers)
    lines = [f"{names[s]}: {' '.join(names[supplier] for supplier in suppliers[s])}" for s in systems]
    rng.shuffle(lines)
    print(*reach("build", "-", "index", lines=lines))
    reach("build", "-", "alone", lines=lines, cores=1)
    assert open("index", "rb").read() == open("alone", "rb").read()

    def counted(system):
        return f"{len(down[system]) - 1} {names[system]}"

    assert reach("count", "index", lines=names) == [counted(system) for system in systems]

    widest = sorted(systems, key=lambda system: -len(down[system]))
    failures = [*failures, *widest[:2], *(widest[int(len(widest) ** rng.random()) - 1] for _ in range(8))]
    pairs = [(failed, other) for failed in failures for other in rng.choices(systems, k=5000)]
    for asked in [pairs, rng.sample(pairs, 5)]:  # Only a long input loads the index.
        assert (reach("check", "index", lines=(f"{names[a]} {names[b]}" for a, b in asked))
                == ["yes" if b in down[a] else "no" for a, b in asked])

    for asked in [failures[-3:], failures, rng.choices(systems, k=40), rng.choices(systems, k=3000)]:
        total = len(set().union(*(down[failed] for failed in set(asked))))
        assert (reach("count", "--total", "index", lines=(names[failed] for failed in asked))
                == [*map(counted, asked), f"down: {total}"])

    for failed in failures:
        assert reach("affected", "index", names[failed]) == sorted(names[s] for s in down[failed] - {failed})
        complaints = set(rng.choices(sorted(down[failed]), k=rng.choice([1, 2, 300])))
        causes = sorted((s for s in systems if complaints <= down[s]), key=lambda s: (len(down[s]), names[s]))
        assert reach("causes", "index", lines=(names[s] for s in complaints)) == [counted(s) for s in causes]


def scattered(size, hubs):
    """Labels of many short ranges. The systems of a level are labeled on several cores."""
    return [rng.sample(range(min(system, hubs)), min(system // 4, 3 if system >= hubs else 1))
            for system in range(size)]


def clustered(size):
    """Labels of long ranges, of about a word of the bitmap and far more, with circles."""
    suppliers = [[] for _ in range(30)]
    while len(suppliers) < size:
        head = len(suppliers)
        suppliers.append(rng.sample(range(30), 4))
        suppliers += [[head] for _ in range(rng.choice([0, 62, 63, 64, 127, 128, 300]))]
        if rng.random() < 0.3:
            suppliers[head] += range(head + 1, len(suppliers))
    return suppliers


def shared_hosts(apps):
    """Two services on each host, one scattered through the other. Each host has one more agent than the last."""
    hosts, cluster, storage = range(12), 12, 13
    suppliers = [[] for _ in hosts] + [list(hosts), list(hosts)]
    for _ in range(apps):
        suppliers += [[cluster], [len(suppliers), storage]]
    return suppliers + [[host] for host in hosts for _ in range(host)]


# Graphs are built 2^13 systems at a time, and a number takes a third byte at 2^16.
for size in [8191, 8192, 8193, 65_535, 65_536, 65_537]:
    try_organization(scattered(size, rng.choice([12, 100, 1000])))
try_organization(clustered(4096))
try_organization(clustered(100_000))

# A build leaps over covered ranges if that takes one search for 256 ranges, and gives up if it doesn't.
for apps in [511, 512, 2000, 4000]:
    try_organization(shared_hosts(apps), range(14))

# An outage is listed from a bitmap above 200, and on several cores from 1,000. Among this many
# systems, the keys of the smaller ones are read one at a time.
widths = [200, 201, 999, 1000, 4096, 4097, 150_000]
try_organization([[] for _ in widths] + [[hub] for hub, width in enumerate(widths) for _ in range(width)],
                 range(len(widths)))

# A system's suppliers are told apart in another way above 32, and their count takes a second byte at 64.
try_organization([[] for _ in range(200)] + [rng.choices(range(200), k=count) for count in range(130)])
