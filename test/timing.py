# Runs $PROGRAM against the clock. Scripts run side by side, so it counts the processor's time, on one core.
import os
import resource
import subprocess
from pathlib import Path


def reach(*arguments, lines=(), limit=60):
    """Returns the lines that were printed, and the seconds that it took."""
    Path("input").write_text("".join(f"{line}\n" for line in lines))
    before = resource.getrusage(resource.RUSAGE_CHILDREN)
    with open("input") as source:
        done = subprocess.run([os.environ["PROGRAM"], *arguments], stdin=source, stdout=subprocess.PIPE, text=True,
                              env=os.environ | {"STET_CORES": "1"}, check=True, timeout=10 + 10 * limit)
    after = resource.getrusage(resource.RUSAGE_CHILDREN)
    seconds = after.ru_utime + after.ru_stime - before.ru_utime - before.ru_stime
    print(f"{seconds:6.3f} s  {' '.join(arguments)}")
    assert seconds < limit, f"{' '.join(arguments)} took {seconds:.1f} s, and may take {limit:.1f} s"
    return done.stdout.splitlines(), seconds


def named(kind, count):
    return [f"{kind}{i}" for i in range(count)]


def time_to_triage_tree(systems):
    reach("build", "-", "index", lines=(f"{system}: {systems[i // 2]}" for i, system in enumerate(systems)))
    return reach("triage", "index", lines=systems)[1]
