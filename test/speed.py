#!/usr/bin/env python3
# Tries $PROGRAM on shapes of organization where careless work grows with the square of the size.
# Scripts run side by side, so it counts the processor's time, on one core.
import os
import random
import resource
import subprocess
from pathlib import Path


def reach(*arguments, lines=(), limit=60):
    """Returns the lines that were printed, and the seconds that it took."""
    Path("input").write_text("".join(f"{line}\n" for line in lines))
    before = resource.getrusage(resource.RUSAGE_CHILDREN)
    with open("input") as source:
        done = subprocess.run([os.environ["PROGRAM"], *arguments], stdin=source, stdout=subprocess.PIPE, text=True,
                              env=os.environ | {"STET_CORES": "1"}, check=True, timeout=10 + 10 * limit)
    after = resource.getrusage(resource.RUSAGE_CHILDREN)
    seconds = after.ru_utime + after.ru_stime - before.ru_utime - before.ru_stime
    print(f"{seconds:6.3f} s  {' '.join(arguments)}")
    assert seconds < limit, f"{' '.join(arguments)} took {seconds:.1f} s, and may take {limit:.1f} s"
    return done.stdout.splitlines(), seconds


def named(kind, count):
    return [f"{kind}{i}" for i in range(count)]


def try_shared_hosts():
    hosts = named("host", 100_000)
    for databases, agents in [(450_000, 0), (400_000, 100_000)]:
        lines = [f"{service}: {host}" for host in hosts for service in ["cluster", "storage"]]
        lines += [f"db{i}: cluster\napp{i}: db{i} storage" for i in range(databases)]
        lines += [f"agent{i}: host{i}" for i in range(agents)]
        reach("build", "-", "index", lines=lines, limit=5)
        others = 2 + 2 * databases + (agents > 0)
        assert reach("count", "index", lines=hosts)[0] == [f"{others} {host}" for host in hosts]


def try_large_circle():
    apps = named("app", 500_000)
    reach("build", "-", "index", lines=(f"{app}: app{(i + 1) % len(apps)} host{i}" for i, app in enumerate(apps)))
    for complaints, limit in [(apps[:100_000], 2), (apps, 5)]:
        lines, _ = reach("triage", "index", lines=complaints, limit=limit)
        assert lines == [f"499999 app0: {' '.join(sorted(complaints))}"]
    assert reach("causes", "--working", "-", "index", "host7", lines=apps[:100_000], limit=2)[0] == []


def try_repeats():
    reach("build", "-", "index", lines=[f"top: {' '.join(named('host', 1_000_000))}"])
    for arguments in [["triage", "index"], ["causes", "--working", "-", "index", "host7"]]:
        once, seconds = reach(*arguments, lines=["top"])
        assert reach(*arguments, lines=["top"] * 5000, limit=2 * seconds + 0.5)[0] == once


def try_no_common_cause():
    machines = [f"pc{i:06}" for i in range(1_000_000)]
    reach("build", "-", "index", lines=(f"{machine}:" for machine in machines))
    assert reach("triage", "index", lines=machines, limit=5)[0] == [f"0 {name}: {name}" for name in machines]

    ids = sorted(named("", 500_000))
    reach("build", "-", "index", lines=(f"app{i}: host{i}" for i in range(len(ids))))
    for kinds, line in [(["app"], "0 app{0}: app{0}"), (["app", "host"], "1 host{0}: app{0} host{0}")]:
        lines, _ = reach("triage", "index", lines=(kind + i for kind in kinds for i in ids), limit=5)
        assert lines == list(map(line.format, ids))


def draw_services(rng):
    """Services on pools of hosts. Each application also uses other services, which scatters their labels."""
    lines = []
    for pool in named("pool", rng.choice([1, 1, 2])):
        hosts, services = named(f"{pool}-host", 30_000), named(f"{pool}-service", rng.choice([2, 2, 3, 12]))
        clusters = services[:rng.choice([1, len(services)])]
        for service in services:
            # One that has no databases may need only some of the hosts.
            relied_on = hosts if service in clusters or rng.random() < 0.5 else rng.sample(hosts, 15_000)
            if rng.random() < 0.3:
                lines += [f"{service}: {service}-base", f"{service}-base: {' '.join(relied_on)}"]
            elif clusters == [service] and rng.random() < 0.5:
                lines += [f"{service}: {host}-vm\n{host}-vm: {host}" for host in relied_on]
            else:
                lines.append(f"{service}: {' '.join(relied_on)}")
            lines += [f"{console}: {service}" for console in named(f"{service}-console", rng.choice([0, 3]))]

        for agent in named("agent", rng.choice([0, 1, 3])):
            lines += [f"{host}-{agent}: {host}" for host in hosts]
        for database in named(f"{pool}-db", 60_000):
            lines += [f"{database}: {rng.choice(clusters)}",
                      f"{database}-app: {database} {' '.join(rng.choices(services, k=2))}"]

    if rng.random() < 0.5:
        rng.shuffle(lines)
    return lines


def try_drawn_builds():
    """A build's time is in proportion to what it reads and writes, as that of a plain tree is."""
    tree = [f"system{i}: system{i // 2}" for i in range(500_000)]
    _, seconds = reach("build", "-", "index", lines=tree)
    per_byte = seconds / (os.path.getsize("input") + os.path.getsize("index"))
    for seed in range(12):
        _, seconds = reach("build", "-", "index", lines=draw_services(random.Random(seed)))
        times = seconds / per_byte / (os.path.getsize("input") + os.path.getsize("index"))
        assert times < 8, f"organization {seed} took {times:.0f} times as long as a tree, for its size"


def draw_large_groups(rng):
    """Circles of any size, or lone systems, with many suppliers or many dependents. Returns their members too."""
    lines, members = [], []
    for group in named("group", rng.choice([1, 2])):
        circle, shape = named(f"{group}-member", rng.choice([1, 100, 50_000])), rng.choice(["ring", "tangle"])
        lines += [f"{member}: {circle[i - 1] if shape == 'ring' else ' '.join(rng.choices(circle, k=4))}"
                  for i, member in enumerate(circle)]
        if rng.random() < 0.7:
            lines += [f"{rng.choice(circle)}: {host}" for host in named(f"{group}-host", 100_000)]
        else:
            lines += [f"{app}: {app}-db {rng.choice(circle)}\n{app}-db: deep" for app in named(f"{group}-app", 50_000)]
        members += circle
    return lines + [f"deep: {' '.join(named('feed', 100))}"], members


def time_to_triage_tree(systems):
    reach("build", "-", "index", lines=(f"{system}: {systems[i // 2]}" for i, system in enumerate(systems)))
    return reach("triage", "index", lines=systems)[1]


def try_drawn_questions():
    """However large a name's group, and however often it's named, a batch takes about as long as on a tree."""
    limit = 5 * time_to_triage_tree(named("system", 300_000))
    for seed in range(8):
        rng = random.Random(seed)
        lines, members = draw_large_groups(rng)
        print(f"organization {seed}:", *reach("build", "-", "index", lines=lines)[0])
        batch = rng.choices(rng.sample(members, min(len(members), rng.choice([3, 100_000]))), k=100_000)
        for command in ["causes", "triage"]:
            reach(command, "index", lines=batch, limit=limit)
            reach(command, "--working", "-", "index", "feed0", lines=batch, limit=limit)
        reach("count", "--total", "index", lines=batch, limit=limit)
        reach("check", "index", lines=map(" ".join, zip(batch, batch[1:])), limit=limit)


def draw_sites(rng, size):
    """Small sites that fail apart. They may all supply one service, whose users the first incident then takes."""
    systems, most = named("system", size), rng.choice([1, 2, 4])
    if rng.random() < 0.5:
        rng.shuffle(systems)
    user_count = rng.choice([0, size // 4])
    lines, start = [f"{user}: service" for user in systems[:user_count]], user_count
    while site := systems[start:start + rng.randint(1, most)]:
        lines += [f"{system}: {rng.choice(site[:i + 1])}" for i, system in enumerate(site)]
        lines += [f"service: {site[0]}"] if user_count else []
        start += len(site)
    return lines, systems


def try_drawn_incidents():
    """However many incidents there are, and in whatever order, triage takes about as long as for one."""
    for seed in range(5):
        lines, systems = draw_sites(random.Random(seed), 600_000)
        limit = 5 * time_to_triage_tree(systems)
        print(f"organization {seed}:", *reach("build", "-", "index", lines=lines)[0])
        incidents, _ = reach("triage", "index", lines=systems, limit=limit)
        assert sum(line.count(" ") - 1 for line in incidents) == len(systems)


try_shared_hosts()
try_large_circle()
try_repeats()
try_no_common_cause()
try_drawn_builds()
try_drawn_questions()
try_drawn_incidents()
