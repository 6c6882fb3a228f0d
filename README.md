# reach

`reach` helps a service desk during an outage. When a server fails, it tells you which systems are
affected. When complaints come in, it tells you which failures could explain them. You give it a list
of what relies on what, and it saves an index from which it answers quickly. It's designed for a
million systems.

A failure *reaches* the system that failed, and every system that relies on that one, directly or
through a chain of others. The systems that one relies on are its *suppliers*, and one failed supplier
is enough to affect it.

| Command | What it answers |
|-|-|
| `reach build LIST INDEX` | It reads the list of reliances, and saves the index that the other commands use. |
| `reach check INDEX A B` | Would a failure of A reach B? It prints `yes` or `no`. |
| `reach count INDEX A...` | How many other systems would each of these failures affect? |
| `reach affected INDEX A` | Which other systems would a failure of A affect? They're listed in byte order. |
| `reach causes INDEX COMPLAINT...` | Which single failures would explain all of these complaints? |
| `reach triage INDEX COMPLAINT...` | Which incidents do these complaints fall into, and what may have caused each? |

## From a list of reliances to the causes

Run these commands from the top of the project. First build the program:

    $ stet build -o tmp/reach && PATH=$PWD/tmp:$PATH

Write down what relies on what. [office.txt](office.txt) does that for a small office:

    $ cat office.txt
    # Each line has a system, a colon, and the systems that it relies on.
    payroll: database login
    wiki: database
    mail: login
    database: disk power

    # These two form a circle.
    login: directory
    directory: login power

    printer:

Build its index, and do so again whenever the list changes. In the summary, systems that rely on each
other in a circle count as one group, and the number of ranges is a measure of the index's size.

    $ reach build office.txt tmp/office.index
    9 systems in 8 groups, labeled with 10 ranges

Now say that people complain about payroll and the wiki. A complaint is just the name of a system.

    $ reach causes tmp/office.index payroll wiki
    2 database
    3 disk
    6 power

Any one of these three failures would reach both. The number before a name is how many other systems
its failure affects. The smallest numbers come first, and ties are in the byte order of the names. A
system that's complained of may be the cause itself.

If you know that mail is working, then the power can't have failed:

    $ echo mail | reach causes --working - tmp/office.index payroll wiki
    2 database
    3 disk

If someone complains about the printer too, no single failure explains everything. `triage` then sorts
the complaints into incidents, and prints each one's cause and complaints on a line:

    $ reach triage tmp/office.index wiki printer payroll
    2 database: payroll wiki
    0 printer: printer

You can also start from a failure, and ask what it affects:

    $ reach check tmp/office.index disk payroll
    yes
    $ reach count tmp/office.index power printer
    6 power
    0 printer
    $ reach affected tmp/office.index disk
    database
    payroll
    wiki

## More about the questions

Given no names, `count`, `causes` and `triage` read them from standard input, and `check` reads a pair
from each line. Put `--` before a name that starts with a dash. A count or a list of those affected
leaves out the system that failed, even when a circle leads back to it.

**`count --total`** ends with one figure for the whole outage: how many systems are down when all of
the named ones have failed. That takes in the failed systems as well as those that they affect, each
once. From standard input, it comes when the input ends. It isn't printed if a name is unknown, or
if the index is found to be damaged.

    $ reach count --total tmp/office.index disk printer
    3 disk
    0 printer
    down: 5

**`triage`** takes the failure that reaches the most complaints, and repeats with those that are left.
A tie goes to the system that affects the fewest others, and then to the first name in byte order. The
complaints on each line are in byte order.

**`triage` has two limits.** With few working systems, one wide failure may be blamed for unrelated
complaints, as `power` is for `wiki` and `mail`. And the incidents aren't always the fewest possible,
since the failure that reaches the most may leave a rest that's scattered.

**Working systems** rule out causes. `--working FILE` names systems that are known to be working,
separated by blanks or line ends, and may be empty. A system is *cleared* if its failure would reach
one of them. So a working system is cleared, and so is all that it relies on, but not what relies on
it. `causes` and `triage` never name a cleared system as a cause, so `triage` lists the complaints
about those last, as unexplained. FILE may be `-` for standard input, if the complaints are arguments.

    $ echo wiki | reach triage --working - tmp/office.index wiki payroll mail database
    3 directory: mail payroll
    unexplained: database wiki

**A feed that fails looks like an empty one.** If the command that should supply the names prints none,
`count --total` says `down: 0`, and `--working` clears nothing. Neither gives a warning, so save the
names to a file, and ask only if that succeeded.

**The exit code** is 0 for an answer, even "no", no cause or no incident, 1 for an input that's
refused, an unknown name or no complaints, 2 for wrong arguments or a file that can't be used, and 3
for a bad index. It's 101 if the output couldn't be written, as on a full disk.

## More about the list of reliances

The list is the input of `build`, which takes `-` for standard input. Each line has a system, a colon,
and its suppliers, separated by spaces. A system may have several lines, or none of its own. A word
that starts with `#` begins a comment, which runs to the end of its line. Names are UTF-8 and are
compared byte for byte. They can't end in a colon, or have commas or blank, invisible or control
characters.

**A name can't start with `#`,** as the rest of its line is then a comment, and even `--strict` doesn't
notice. A `#` inside a name is part of the name.

**Lines end in LF or CR LF.** A lone carriage return is just a blank, though an editor may show a new
line there. So a comment that has anything but blanks after one is refused, as it could hide a reliance.

**Exports that are joined must each end in a line feed.** Otherwise a comment at the end of one
swallows the first line of the next.

**A misspelled supplier** is just another system, so it gives a wrong "no". `build --strict` catches
it, by accepting an input only if every system has a line of its own. That line may be anywhere, and
may list no suppliers, as `disk:` does. Each system that lacks one is named once, under the line that
first mentions it, and the old index stays. An input that's accepted gives the same index either way.

    $ printf 'payroll: databse\ndatabase: disk\ndisk:\n' | reach build --strict - tmp/office.index
    reach: line 1: "databse" has no line of its own

It can't catch a slip that spells another system's name, or one that has its own line too.

**An input with no systems is refused,** and the old index stays. One that's cut short later can't be
told from a smaller organization, so it builds, and its index may give a wrong "no". So don't pipe an
export into `build`. Export to a file, and build only if the export succeeded, as in
`your-export > systems.txt && reach build systems.txt systems.index`.

## Speed

The index numbers the systems so that all those that a failure reaches usually fall in a few ranges of
numbers. It stores those ranges, and a question reads only the parts of the file that it needs.

[bench/day.py](bench/day.py) times a large service desk's day, on a made-up organization of a million
systems and three million reliances. Its index has 21 ranges for the average system, and is 82 MB.
On four cores:

| Job | Time | Memory |
|-|-|-|
| One build | 0.7 s | 185 MB |
| Three million pairs on standard input | 0.2 s | 82 MB |
| A count of every system | 0.04 s | 32 MB |
| One `count --total`, of 5,000 names | 0.02 s | 28 MB |
| One `affected`, of up to half a million systems | 4 ms on average | 7 MB |
| One `causes`, of up to 500 complaints | 2 ms on average | 3 MB |
| One `triage`, of 5,000 complaints | 0.3 s | 76 MB |
| The same, with 100,000 working systems | 0.3 s | 92 MB |
| One `check` | 1 ms | 2 MB |

A build, a wide `affected` and a long input to `check` or `count` use every core, unless `STET_CORES`
sets a limit. An index from the first version of `reach` still opens, but is slower to ask until it's
built again. In that organization, `triage` takes about 2 s for 100,000 complaints, and about 10 s if
all the million systems complain.

These other shapes of a million systems are quick too. Naming a system again costs little more than
reading its name.

| Shape | Job | Time |
|-|-|-|
| Two services on the same 100,000 hosts, with 900,000 systems behind them | One build | 0.3 s |
| A circle of 500,000, each with a host | `triage` of the whole circle | 0.5 s |
| No reliances at all | `triage` of every system | 1.3 s |

**Tangled reliances are still slow,** since they make many ranges: 200,000 systems that each rely on
up to four earlier ones at random need about 160 each. At worst the index grows with the square of the
number of systems. A build writes all of those ranges, and `triage` reads those of every failure that
could explain a complaint.

| A million systems | Index | One build | `triage` of 5,000 | `triage` of 100,000 |
|-|-|-|-|-|
| Each relies on one to four earlier ones at random | 850 MB | 5 s, 1 GB | 7 s, 1 GB | 23 s, 2 GB |
| A grid of 1,000 by 1,000 | 830 MB | 9 s, 1 GB | 18 s, 3 GB | 38 s, 5 GB |

**A build can be slow for a small index too,** if services share many hosts and their dependents
alternate, with no wide range that covers them. Say that two storage pools rely on the same 100,000
hosts, and 450,000 applications take turns between the pools. If the applications all rely on two other
services too, which have more upstream than the pools do, the build takes 80 s for an index of 27 MB.

## What's proved, and what's tested

The proofs cover the middle of the program, so no rule is proved from end to end. These jobs around it
are only tested:
- reading the options, the list and the names in a question, and passing the right ones on
- finding the circles, and putting the systems in order with a number each
- laying out the index file, reading it back and looking up a name
- printing the answer, and choosing the exit code

Most proofs say that an answer is right if there is one. That a good question gets an answer, with no
refusal or crash, is only tested. The claims stand beside the code, and the longer arguments are in
[src/proofs](src/proofs).

**These rules are proved:**
- For each failure, a build works out just the systems that it reaches, and counts each once. That
  assumes that the circles were found, and the systems ordered and numbered, correctly.
- No command changes a file except by saving an index. It saves only after the list is accepted, at
  least one system is counted, and a last check says that the file is missing, empty or an index. The
  counting, and that the check judges a file rightly, are only tested.
- A strict build saves only if every system that it read has a line of its own, and finds just those
  that don't. The names and line numbers that it reports for them are only tested.
- `check` and `count` give what a well-formed index says. For an index from the first version of
  `reach`, only the search of one failure's well-formed ranges is proved.
- Once a name has been refused as unknown, the command can't succeed. For `check` and `count` on a long
  standard input, that's only tested. Nor is it proved that every unknown name is refused, or that
  nothing is answered after one.

**These are proved, provided that the index tells the truth about the systems,** which is only tested:
- `causes` finds just the systems that explain every complaint and aren't cleared, each once, with its
  count and in the order given above.
- `triage` finds just the incidents that its rule gives, in order. Each complaint appears exactly once:
  under a cause that reaches it and isn't cleared, or as unexplained just when it's cleared. The names
  and order of a line's complaints are only tested.
- Whenever `causes` finds something, `triage` finds one incident, whose cause is the first of those.
- `count --total` counts each system that one of the failures reaches, once, and no other. It works
  that out only if it's asked to, and never after a name has failed to get its answer.

**The rest is only tested,** including all of `affected`:
- Answers are compared with those of a slow, simple search: on generated organizations, on indexes
  that earlier versions wrote, and on samples from a million systems.
- A build reads a list as a simple reader does, whatever its comments, blank lines and line ends.
  Malformed lines and unknown names are refused.
- A build doesn't replace its input. A kill, a power loss or a failing disk leaves the old index or the
  new one, and commands can run at the same time.
- Whichever part of an index is damaged, an answer is right or it's refused.
- A long standard input is answered in order, and as it arrives.
- The quick shapes above keep to time limits, and random ones of those kinds take at most a few times
  as long as a simple tree of systems.

Each command's tests are in [src/commands](src/commands), and the scripts in [test](test) try the built
program on large inputs. `stet prove` checks the proofs, and `stet test --scripts` runs the tests.

**As it runs,** the program checks each part of the index that it reads against a checksum. That catches
accidents but not forgery: an index that's changed, with its checksums mended, may give wrong answers.
It also checks any position in a list, or sum, that the compiler couldn't prove safe.
