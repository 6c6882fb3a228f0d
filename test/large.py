#!/usr/bin/env python3
# Runs the built program, $PROGRAM, on a million systems, and compares it with a plain search.
import heapq
import os
import random

from program import reach, run

SIZE = 1_000_000
TOTAL_LIMIT, TRIAGE_LIMIT = 5, 10  # The processor's seconds for a usual batch, of about 5,000 names at most.
rng = random.Random(1)


def build(title, suppliers):
    lines = [f"{system}: {' '.join(relied_on)}\n" for system, relied_on in suppliers.items()]
    rng.shuffle(lines)
    with open(title, "w") as file:
        file.writelines(lines)
    print(*reach("build", title, "index"), f"({os.path.getsize('index'):,} bytes)")


def organization():
    """Sites, racks, hosts and storage, and then teams whose applications call each other."""
    suppliers = {}

    def layer(kind, count, choose):
        names = [f"{kind}-{len(suppliers) + i}" for i in range(count)]
        suppliers.update((name, choose()) for name in names)
        return names

    power = layer("power", 20, list)
    switches = layer("switch", 200, lambda: [rng.choice(power)])
    racks = layer("rack", 2_000, lambda: [rng.choice(switches)])
    storage = layer("storage", 500, lambda: [rng.choice(racks)])
    hosts = layer("host", 40_000, lambda: [rng.choice(racks)])
    shared = layer("shared", 30, lambda: rng.sample(hosts, 2))
    while len(suppliers) < SIZE:
        machines = layer("vm", 20, lambda: [rng.choice(hosts), rng.choice(storage)])
        services = layer("db", 5, lambda: [rng.choice(machines)])
        for _ in range(5):
            services += layer("app", 5, lambda: [rng.choice(machines), rng.choice(shared),
                                                 *rng.sample(services, 2)])
        suppliers[rng.choice(services[5:])].append(rng.choice(services[5:]))  # Often a circle.
    return suppliers


def search(edges, *starts):
    found, waiting = set(starts), list(starts)
    while waiting:
        for system in edges.get(waiting.pop(), ()):
            if system not in found:
                found.add(system)
                waiting.append(system)
    return found


def try_organization():
    suppliers = organization()
    build("organization", suppliers)
    systems, dependents = list(suppliers), {}
    for system, relied_on in suppliers.items():
        for supplier in relied_on:
            dependents.setdefault(supplier, []).append(system)

    counts = {line.split()[1]: int(line.split()[0]) for line in reach("count", "index", lines=systems)}
    for failed in ["power-0", "switch-20", "storage-2220", "shared-42720", systems[-50]]:
        down = search(dependents, failed)
        assert counts[failed] == len(down) - 1
        assert reach("affected", "index", failed) == sorted(down - {failed})
        for complaints in [sorted(down)[:2], sorted(down - {failed})]:
            suspects = reach("causes", "index", lines=complaints)
            assert f"{counts[failed]} {failed}" in suspects
            if len(complaints) == 2:
                common = search(suppliers, complaints[0]) & search(suppliers, complaints[1])
                assert suspects == [f"{n} {name}" for n, name in sorted((counts[s], s) for s in common)]

    down = search(dependents, "power-7")
    assert reach("check", "index", "power-7", systems[-1]) == ["yes" if systems[-1] in down else "no"]
    rng.shuffle(systems)
    verdicts = reach("check", "index", lines=(f"power-7 {system}" for system in systems))
    assert verdicts == ["yes" if system in down else "no" for system in systems]

    # The widest failures have the longest labels, and those of hosts barely overlap.
    widest = sorted(systems, key=lambda system: -counts[system])
    hosts = [system for system in systems if system.startswith("host-")]
    for failures in [systems[:5000], widest[:5000], widest[1000:6000], hosts[:5000]]:
        assert total(failures, limit=TOTAL_LIMIT) == len(search(dependents, *failures))
    assert total(systems) == len(search(dependents, *systems))

    # Some batches are arbitrary, and one is a real outage with a few unrelated complaints.
    outage = search(dependents, "storage-2220")
    healthy = [system for system in systems[-110_000:] if system not in outage][:100_000]
    for complaints, working in [(systems[:5000], []), (systems[:5000], healthy[:10]), (systems[:5000], healthy),
                                (sorted(outage) + systems[:20], healthy)]:
        lines = triage(complaints, working, limit=TRIAGE_LIMIT)
        assert lines == plain_triage(suppliers, counts, complaints, working)
    assert lines[0].startswith(f"{counts['storage-2220']} storage-2220: ")

    complaints = sorted(outage)[:2]
    left = search(suppliers, complaints[0]) & search(suppliers, complaints[1]) - search(suppliers, *healthy)
    assert (reach("causes", "--working", "-", "index", *complaints, lines=healthy)
            == [f"{n} {name}" for n, name in sorted((counts[s], s) for s in left)] != [])


def total(failures, limit=None):
    *lines, last = reach("count", "--total", "index", lines=failures, limit=limit)
    assert lines == reach("count", "index", lines=failures) and last.startswith("down: ")
    return int(last[len("down: "):])


def triage(complaints, working=(), limit=None):
    with open("working", "w") as file:
        file.write("\n".join(working))
    return reach("triage", "--working", "working", "index", lines=complaints, limit=limit)


def plain_triage(suppliers, counts, complaints, working):
    """Reads no label: each complaint is credited to all that's upstream of it, until it's explained."""
    cleared, reached, lines = search(suppliers, *working), {}, []
    blamed = {complaint: search(suppliers, complaint) - cleared for complaint in complaints}
    for complaint, causes in blamed.items():
        for cause in causes:
            reached.setdefault(cause, set()).add(complaint)

    ranking = sorted((-len(its), counts[cause], cause) for cause, its in reached.items())
    while ranking:
        size, count, cause = heapq.heappop(ranking)
        if size == -len(reached[cause]) != 0:
            explained = sorted(reached[cause])
            lines.append(f"{count} {cause}: {' '.join(explained)}")
            for complaint in explained:
                for other in blamed[complaint]:
                    reached[other].remove(complaint)
                    heapq.heappush(ranking, (-len(reached[other]), counts[other], other))

    unexplained = sorted(cleared.intersection(complaints))
    return lines + ([f"unexplained: {' '.join(unexplained)}"] if unexplained else [])


def try_comments():
    """Comments and blank lines leave the index the same, wherever a file or a pipe is cut in pieces."""
    def comment():
        text = bytes(rng.choices(b"ab:#, \t\0\xff", k=rng.choice([0, 1, 2, 7, 70])))
        return b"#" + text + rng.choice([b"", b"", b"\r", b"\r \t\r"])

    def build_both_ways(lines):
        text = b"\n".join(lines)
        with open("commented", "wb") as file:
            file.write(text)
        for source, piped in [("commented", b""), ("-", text)]:
            yield run("build", source, "index", stdin=piped)

    def saved():
        with open("index", "rb") as file:
            return file.read()

    bare = [b"system#%d: system#%d" % (i, i // 2) for i in range(SIZE)]
    print(*reach("build", "-", "index", lines=(line.decode() for line in bare)))
    expected = saved()
    os.remove("index")

    lines = []
    for line in bare:
        if rng.random() < 0.2:
            lines.append(rng.choice([b"", b" \r", comment(), b" " + comment()]))
        lines.append(line + b" " + comment() if rng.random() < 0.2 else line)
    for filler in [[b"#" * 1_000_000], [b"# " * 500_000], [b"#"] * 500_000, [b""] * 1_000_000]:
        at = rng.randrange(len(lines))
        lines[at:at] = filler  # Each is longer than a piece.

    for done in build_both_ways(lines):
        assert (done.exit_code, done.errors) == (0, ""), done.errors
        assert saved() == expected
        os.remove("index")
    for slip in [b"b", b"#\r" + b" " * 1_000_000 + b"b: c"]:
        for done in build_both_ways([*lines, b"a: b #note", slip, b""]):
            assert done.exit_code == 1
            assert done.errors.startswith(f"reach: line {len(lines) + 2}: "), done.errors


def try_extremes():
    """A chain has the longest paths and the most causes, and a circle the largest group."""
    names = [f"s{i}" for i in range(SIZE)]
    chain = {names[i]: names[i - 1:i] for i in range(SIZE)}
    build("chain", chain)
    assert reach("causes", "index", names[-1]) == [f"{i} {name}" for i, name in enumerate(names[::-1])]
    assert reach("causes", "index", lines=names) == [f"{SIZE - 1} s0"]
    assert (triage(names[199::200], limit=TRIAGE_LIMIT)
            == [f"{SIZE - 200} s199: {' '.join(sorted(names[199::200]))}"])
    assert triage(names, ["s0"]) == [f"{SIZE - 2} s1: {' '.join(sorted(names[1:]))}", "unexplained: s0"]
    assert triage(["s7"], names[-1:], limit=TRIAGE_LIMIT) == ["unexplained: s7"]
    assert total(names[:6:-1]) == SIZE - 7

    build("circle", chain | {"s0": [names[-1]]})
    assert reach("causes", "index", "s5", "s9") == [f"{SIZE - 1} {name}" for name in sorted(names)]
    assert triage(["s5", "s9"], limit=TRIAGE_LIMIT) == [f"{SIZE - 1} s0: s5 s9"]
    assert total(names[::200], limit=TOTAL_LIMIT) == SIZE

    build("one-line", {"top": names})
    assert reach("count", "index", "top", "s7") == ["0 top", "1 s7"]
    assert reach("causes", "index", "top") == ["0 top"] + [f"1 {name}" for name in sorted(names)]
    apart = sorted(names[::10])
    assert triage(apart + ["top"]) == ["1 s0: s0 top"] + [f"1 {name}: {name}" for name in apart[1:]]
    assert total(names) == SIZE + 1


def try_scattered_circle():
    """All the members of a circle share a label, which here has about a third of a million ranges."""
    members, count = [f"member-{i}" for i in range(5000)], SIZE // 3
    suppliers = {member: [members[i - 1]] for i, member in enumerate(members)}
    suppliers["deep"] = [f"feed-{i}" for i in range(10_000)]
    for i in range(count):
        suppliers |= {f"host-{i}": ["deep"], f"app-{i}": [f"host-{i}", members[0]]}
    build("scattered", suppliers)
    assert total(members, limit=TOTAL_LIMIT) == len(members) + count


try_organization()
try_comments()
try_extremes()
try_scattered_circle()
