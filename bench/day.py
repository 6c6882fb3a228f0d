#!/usr/bin/env python3
"""Times builds of the program on a large service desk's day, and checks that their answers agree.

    bench/day.py FOLDER PROGRAM...

The day's inputs are made in FOLDER on the first run. Each time is the median of the rounds.
"""
import hashlib
import os
import random
import statistics
import subprocess
import sys
import time

SIZE = 1_000_000
ROUNDS = int(os.environ.get("ROUNDS", 5))
WORDS = """ads audit billing cart catalog claims crm docs fleet fraud geo hr invoices ledger logistics
    mail maps media orders payments payroll pricing risk search shipping stock tax video""".split()


def organization(rng):
    suppliers = {}

    def layer(kind, owner, count, choose):
        names = []
        for _ in range(count):
            name = f"{kind}-{owner}-{rng.choice(WORDS)}"[:rng.randint(4, 24)] + f"-{len(suppliers):05x}"
            suppliers[name] = choose()
            names.append(name)
        return names

    sites = []
    for site in ["ams", "dub", "fra", "iad", "lhr", "nrt", "pdx", "sin"]:
        feeds = layer("feed", site, 2, list)
        power = layer("power", site, 100, lambda: [rng.choice(feeds)])
        core = layer("core", site, 8, lambda: [rng.choice(power)])
        switches = layer("switch", site, 500, lambda: [rng.choice(core), rng.choice(power)])
        storage = layer("storage", site, 150, lambda: [rng.choice(switches), rng.choice(power)])
        hosts = layer("host", site, 7_500, lambda: [*rng.sample(switches, 2), rng.choice(power)])
        sites.append((hosts, storage))

    shared = []
    for _ in range(40):
        hosts, storage = rng.choice(sites)
        shared += layer("shared", "corp", 1, lambda: [*rng.sample(hosts, 2), rng.choice(storage),
                                                      *rng.sample(shared[:5], min(len(shared), 1))])

    popularity, public = [1 / (rank + 1) for rank in range(len(shared))], []
    while len(suppliers) < SIZE:
        (hosts, storage), team, size = rng.choice(sites), rng.choice(WORDS), rng.randint(2, 20)
        machines = layer("vm", team, 4 * size, lambda: [rng.choice(hosts), rng.choice(storage)])
        databases = layer("db", team, size, lambda: [rng.choice(machines), rng.choice(storage)])
        apps = []
        for _ in range(5 * size):
            calls = rng.sample(apps, 1) if apps and rng.random() < 0.4 else []
            calls += rng.sample(public, 1) if public and rng.random() < 0.05 else []
            calls += rng.choices(shared, popularity, k=rng.choice([0, 1, 1, 2, 2, 2, 3]))
            apps += layer("app", team, 1, lambda: [rng.choice(machines), rng.choice(databases), *calls])
        public += rng.sample(apps, 2)
        if rng.random() < 0.6:
            circle = rng.sample(apps, rng.randint(2, 4))
            for i, app in enumerate(circle):
                suppliers[app].append(circle[i - 1])
    return suppliers


def downstream(dependents, start):
    found, waiting = {start: None}, [start]
    while waiting:
        for system in dependents.get(waiting.pop(), ()):
            if system not in found:
                found[system] = None
                waiting.append(system)
    return list(found)


def make_inputs():
    def write(name, lines):
        with open(name, "w") as file:
            file.writelines(f"{line}\n" for line in lines)

    def pair():
        """Half are any two systems, and in the others a chain leads from the first to the second."""
        failed = system = rng.choice(systems)
        if rng.random() < 0.5:
            return f"{rng.choice(rng.choice([systems, equipment]))} {system}"
        for _ in range(rng.randint(1, 5)):
            failed = rng.choice(suppliers[failed] or [failed])
        return f"{failed} {system}"

    rng = random.Random(1)
    suppliers, dependents = organization(rng), {}
    for system, relied_on in suppliers.items():
        for supplier in relied_on:
            dependents.setdefault(supplier, []).append(system)
    systems = rng.sample(list(suppliers), len(suppliers))
    kinds = [[s for s in dependents if s.startswith(kind)]
             for kind in "feed powe core swit stor shar host vm db app".split()]
    equipment = sum(kinds[:6], [])

    write("reliances", (f"{system}: {' '.join(suppliers[system])}" for system in systems))
    write("pairs", (pair() for _ in range(3_000_000)))
    write("systems", rng.sample(systems, len(systems)))
    outages = [downstream(dependents, rng.choice(kinds[i % 10])) for i in range(100)]
    write("outages", (down[0] for down in outages))
    write("batches", (" ".join(rng.choices(down if i % 7 else systems, k=round(2 * 250 ** rng.random())))
                      for i, down in enumerate(2 * outages)))
    write("singles", (pair() for _ in range(300)))
    write("complaints", systems[:5000])
    write("working", systems[-100_000:])


def jobs(index):
    """Each part of the day, as the arguments and the standard input of each of its runs."""
    def runs(command, name):
        return [([command, index, *line.split()], os.devnull) for line in open(name)]

    return {
        "build": [(["build", "reliances", index], os.devnull)],
        "pairs": [(["check", index], "pairs")],
        "count": [(["count", index], "systems")],
        "total": [(["count", "--total", index], "complaints")],
        "affected": runs("affected", "outages"),
        "causes": runs("causes", "batches"),
        "triage": [(["triage", index], "complaints")],
        "working": [(["triage", "--working", "working", index], "complaints")],
        "singles": runs("check", "singles"),
    }


def measure(program, runs):
    """Returns the seconds, the peak of memory in MB, and a digest of all that was printed."""
    seconds, peak, digest = 0, 0, hashlib.sha256()
    for arguments, source in runs:
        with open(source) as stdin, open("output", "w+b") as output:
            start = time.perf_counter()
            child = subprocess.Popen([program, *arguments], stdin=stdin, stdout=output, stderr=output)
            _, child.returncode, usage = os.wait4(child.pid, 0)
            seconds += time.perf_counter() - start
            assert child.returncode == 0, arguments
            peak = max(peak, usage.ru_maxrss / 1024)
            output.seek(0)
            while piece := output.read(1 << 16):
                digest.update(piece)
        os.remove("output")
    return seconds, peak, digest.digest()


def main(folder, *programs):
    programs = [os.path.abspath(program) for program in programs]
    os.makedirs(folder, exist_ok=True)
    os.chdir(folder)

    # A child's peak starts from this process's size, so another process makes the inputs.
    if not os.path.exists("working"):
        if os.fork() == 0:
            return make_inputs()
        os.wait()

    print(f"{'':10}" + "".join(f"{os.path.basename(program):>20}" for program in programs))
    totals = [0] * len(programs)
    for part in jobs(""):
        rounds = [[measure(program, jobs(f"{os.path.basename(program)}.index")[part])
                   for program in programs] for _ in range(ROUNDS)]
        assert len({digest for results in rounds for _, _, digest in results}) == 1, f"{part} differs"
        print(f"{part:10}", end="")
        for i, results in enumerate(zip(*rounds)):
            seconds = statistics.median(result[0] for result in results)
            totals[i] += seconds
            print(f"{seconds:10.3f} s {max(result[1] for result in results):4.0f} MB", end="")
        print()
    print(f"{'the day':10}" + "".join(f"{total:10.3f} s{'':8}" for total in totals))


main(*sys.argv[1:])
