#!/usr/bin/env python3
# Tries $PROGRAM on inputs that are long enough to be answered on several cores, through real pipes
# and files.
import signal
import subprocess
from pathlib import Path
from subprocess import PIPE

from program import PROGRAM, reach, run

SIZE = 50_000
signal.alarm(60)

with open("tree", "w") as file:
    file.writelines(f"system-{i}: system-{i // 2}\n" for i in range(SIZE))
for index, cores in [("index", 4), ("alone", 1)]:
    reach("build", "tree", index, cores=cores)
assert open("index", "rb").read() == open("alone", "rb").read()

# A caller that waits for each answer gets it, and a mistake ends the command while its input is open.
with subprocess.Popen([PROGRAM, "check", "index"], stdin=PIPE, stdout=PIPE, stderr=PIPE, text=True) as child:
    for i in range(1, 2000):
        print(f"system-2 system-{i}", file=child.stdin, flush=True)
        assert child.stdout.readline() == ("yes\n" if bin(i).startswith("0b10") else "no\n")
    print("system-2", file=child.stdin, flush=True)
    assert child.wait() == 1
    assert child.stderr.read() == "reach: line 2000: expected two names\n"

# Each count comes at once, before the index is loaded and after, and the total when the input ends.
with subprocess.Popen([PROGRAM, "count", "--total", "index"], stdin=PIPE, stdout=PIPE, text=True) as child:
    for i in range(SIZE - 2000, SIZE):
        print(f"system-{i}", file=child.stdin, flush=True)
        assert child.stdout.readline() == f"0 system-{i}\n"
    child.stdin.close()
    assert (child.stdout.read(), child.wait()) == ("down: 2000\n", 0)

# A file is answered in order, up to its first mistake.
with open("pairs", "w") as file:
    file.writelines(f"system-2 system-{i}\n" for i in range(2 * SIZE))
done = run("check", "index", stdin=Path("pairs"))
assert done.output.split() == ["yes" if bin(i).startswith("0b10") else "no" for i in range(SIZE)]
assert (done.exit_code, done.errors) == (1, f'reach: no system is named "system-{SIZE}"\n')
