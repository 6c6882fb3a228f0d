# Runs the built program, $PROGRAM, for the scripts in this folder. They run side by side, so a time limit
# counts the processor's seconds and not the clock's.
import os
import resource
import subprocess
from collections import namedtuple
from contextlib import ExitStack
from pathlib import Path

PROGRAM = os.environ["PROGRAM"]

Outcome = namedtuple("Outcome", "exit_code output errors seconds")


def run(*arguments, stdin="", cores=None, limit=None):
    """Runs it once, however it ends. Standard input is a Path's file, or else a pipe of the text or the bytes."""
    environment = os.environ | ({"STET_CORES": str(cores)} if cores else {})
    before = processor_seconds()
    with ExitStack() as files:
        if isinstance(stdin, Path):
            source = {"stdin": files.enter_context(stdin.open())}
        else:
            source = {"input": stdin.encode() if isinstance(stdin, str) else stdin}
        done = subprocess.run([PROGRAM, *arguments], **source, env=environment, capture_output=True,
                              timeout=10 + 10 * limit if limit else 120)  # In case it hangs.

    seconds = processor_seconds() - before
    print(f"{seconds:6.3f} s  {' '.join(arguments)}")
    assert not limit or seconds < limit, f"{' '.join(arguments)} took {seconds:.1f} s, and may take {limit:.1f} s"
    return Outcome(done.returncode, done.stdout.decode(), done.stderr.decode(), seconds)


def reach(*arguments, lines=(), cores=None, limit=None):
    """Pipes the lines to a command that has to succeed, and returns the lines that it printed."""
    return printed_by(run(*arguments, stdin=joined(lines), cores=cores, limit=limit))


def timed(*arguments, lines=(), limit=60):
    """The same, but on one core and from the file "input", for a steadier time. Returns the seconds too."""
    Path("input").write_text(joined(lines))
    outcome = run(*arguments, stdin=Path("input"), cores=1, limit=limit)
    return printed_by(outcome), outcome.seconds


def processor_seconds():
    usage = resource.getrusage(resource.RUSAGE_CHILDREN)
    return usage.ru_utime + usage.ru_stime


def joined(lines):
    return "".join(f"{line}\n" for line in lines)


def printed_by(outcome):
    assert outcome.exit_code == 0, (outcome.exit_code, outcome.errors)
    return outcome.output.splitlines()
