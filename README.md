# reach

Tells at once which systems an outage can affect. It reads what relies on what, collapses circular
groups, and numbers a spanning tree, so that everything downstream of a system forms a few ranges
of numbers. Those ranges, packed as gaps, are saved as an index, and a question reads only the pages
of it that it needs.

## Try it

    $ stet build -o tmp/reach && PATH=$PWD/tmp:$PATH

[office.txt](office.txt) describes a small office, in lines such as `payroll: database login`.

    $ reach build office.txt tmp/office.index
    9 systems in 8 groups, labeled with 10 ranges
    $ reach check tmp/office.index disk payroll
    yes
    $ reach count tmp/office.index power printer
    6 power
    0 printer
    $ reach affected tmp/office.index disk
    database
    payroll
    wiki
    $ reach causes tmp/office.index payroll wiki
    2 database
    3 disk
    6 power
    $ reach triage tmp/office.index wiki printer payroll
    2 database: payroll wiki
    0 printer: printer

A failure reaches the system that failed, and so explains a complaint about it. One failed supplier is
enough to affect a system. A number before a name is how many other systems its failure affects, even
when a circle leads back to it. `affected` lists names in byte order, as `causes` does in a tie. Given no names, `count`,
`causes` and `triage` read them from standard input, and `check` reads a pair from each line. `build`
takes `-` for standard input. Put `--` before a name that starts with a dash.

**`count --total`** ends with one figure for the whole outage: how many systems are down when all of
the named ones have failed. That takes in the failed systems as well as those that they affect, each
once. From standard input, it comes when the input ends. It isn't printed if a name is unknown, or
if the index is found to be damaged.

    $ reach count --total tmp/office.index disk printer
    3 disk
    0 printer
    down: 5

**`triage`** sorts a mixed batch of complaints into incidents. It takes the failure that reaches the
most complaints, and repeats with those that are left. A tie goes to the system that affects the
fewest others, and then to the first name in byte order. Each line has a cause and its complaints,
which are in byte order.

**Working systems** rule out causes. `--working FILE` names systems that are known to be working,
separated by blanks or line ends, and may be empty. A system is *cleared* if its failure would reach
one of them. So a working system is cleared, and so is all that it relies on, but not what relies on
it. `causes` and `triage` never name a cleared system as a cause, so `triage` lists the complaints
about those last, as unexplained. FILE may be `-` for standard input, if the complaints are arguments.

    $ echo mail | reach causes --working - tmp/office.index payroll wiki
    2 database
    3 disk
    $ echo wiki | reach triage --working - tmp/office.index wiki payroll mail database
    3 directory: mail payroll
    unexplained: database wiki

**`triage` has two limits.** With few working systems, one wide failure may be blamed for unrelated
complaints, as `power` is for `wiki` and `mail`. And the incidents aren't always the fewest possible,
since the failure that reaches the most may leave a rest that's scattered.

**The input** has a system, a colon, and the systems that it relies on, separated by spaces. A system
may have several lines, or none of its own. A word that starts with `#` begins a comment, which runs
to the end of its line. A `#` inside a name is part of the name. Names are UTF-8 and are compared
byte for byte. They can't end in a colon, or have commas or blank, invisible or control characters.
Build again when the input changes.

**Lines end in LF or CR LF.** A lone carriage return is just a blank, though an editor may show a new
line there. So a comment that has anything but blanks after one is refused, as it could hide a reliance.

**A misspelled supplier** is just another system, so it gives a wrong "no". `build --strict` catches
it, by accepting an input only if every system has a line of its own. That line may be anywhere, and
may list no suppliers, as `disk:` does. Each system that lacks one is named once, under the line that
first mentions it, and the old index stays. An input that's accepted gives the same index either way.

    $ printf 'payroll: databse\ndatabase: disk\ndisk:\n' | reach build --strict - tmp/office.index
    reach: line 1: "databse" has no line of its own

It can't catch a slip that spells another system's name, or one that has its own line too.

**An input with no systems is refused,** and the old index stays. One that's cut short later can't be
told from a smaller organization, so it builds, and its index may give a wrong "no". So don't pipe an
export into `build`. Export to a file, and build only if the export succeeded:

    $ export-systems > systems.txt && reach build systems.txt systems.index

**The exit code** is 0 for an answer, even "no", no cause or no incident, 1 for an input that's
refused, an unknown name or no complaints, 2 for wrong arguments or a file that can't be used, and 3
for a bad index. It's 101 if the output couldn't be written, as on a full disk.

## Speed

The program is designed for a million systems.
[bench/day.py](bench/day.py) times a large service desk's day, on a made-up organization of a million
systems and three million reliances. Its index has 21 ranges for the average system, and is 82 MB.
On four cores:

| Job | Time | Memory |
|-|-|-|
| One build | 0.7 s | 185 MB |
| Three million pairs on standard input | 0.2 s | 82 MB |
| A count of every system | 0.04 s | 32 MB |
| One `count --total`, of 5,000 names | 0.02 s | 28 MB |
| One `affected`, of up to half a million systems | 4 ms on average | 7 MB |
| One `causes`, of up to 500 complaints | 2 ms on average | 3 MB |
| One `triage`, of 5,000 complaints | 0.3 s | 76 MB |
| The same, with 100,000 working systems | 0.3 s | 92 MB |
| One `check` | 1 ms | 2 MB |

A build, a wide `affected` and a long input to `check` or `count` use every core, unless `STET_CORES`
sets a limit. An index from the first version of `reach` still opens, but is slower to ask until it's
built again. In that organization, `triage` takes about 2 s for 100,000 complaints, and about 10 s if
all the million systems complain.

These other shapes of a million systems are quick too. Naming a system again costs little more than
reading its name.

| Shape | Job | Time |
|-|-|-|
| Two services on the same 100,000 hosts, with 900,000 systems behind them | One build | 0.3 s |
| A circle of 500,000, each with a host | `triage` of the whole circle | 0.5 s |
| No reliances at all | `triage` of every system | 1.3 s |

**Tangled reliances are still slow,** since they make many ranges: 200,000 systems that each rely on
up to four earlier ones at random need about 160 each. At worst the index grows with the square of the
number of systems. A build writes all of those ranges, and `triage` reads those of every failure that
could explain a complaint.

| A million systems | Index | One build | `triage` of 5,000 | `triage` of 100,000 |
|-|-|-|-|-|
| Each relies on one to four earlier ones at random | 850 MB | 5 s, 1 GB | 7 s, 1 GB | 23 s, 2 GB |
| A grid of 1,000 by 1,000 | 830 MB | 9 s, 1 GB | 18 s, 3 GB | 38 s, 5 GB |

**A build can be slow for a small index too,** if services share many hosts and their dependents
alternate, with no wide range that covers them. Say that two storage pools rely on the same 100,000
hosts, and 450,000 applications take turns between the pools. If the applications all rely on two other
services too, which have more upstream than the pools do, the build takes 80 s for an index of 27 MB.

## What's proved, and what's tested

The proofs cover the middle of the program. These jobs around it are only tested, so no rule below is
proved from end to end:
- reading the options, the input and the names in a question, and passing the right ones on
- finding the circular groups, and giving each system a number of its own
- laying out the index file, reading it back and looking up a name
- printing the answer, and choosing the exit code

Most proofs say that an answer is right if there is one. That a good question gets an answer, with no
refusal or panic, is only tested. The claims stand beside the code, and the longer arguments are in
[src/proofs](src/proofs).

**Proved of a build:**
- A group's *label*, which is its packed ranges, has just the systems that a chain of reliance leads
  to. Its count has each of them once. That holds on one core or several, provided that the groups are
  ordered and numbered soundly (`Plan.is_sound`), which is only tested.
- Merged ranges are in order, don't touch, and cover just what was merged.
- A label reads back as the ranges that were packed, whatever follows it.
- No command changes a file except by saving an index. It saves only after the input is accepted, the
  index is made, and a check then says that the target is missing, empty or an index. That the check
  judges a file rightly is only tested.
- An index is saved only if the build counted at least one system in it. Counting them is only tested.
- A strict build saves only if every system that it read has a line of its own. It finds just those
  that don't, each once, in the order of their first mentions. The names and line numbers that it
  reports for them are only tested.

**Proved of `check` and `count`:**
- A search of a well-formed label finds a system just when the label has it, and can't fail. No bytes
  can make the search of a block of ranges panic.
- They give what a well-formed index says, whether it's read by pages or loaded for a long input.
- For an index from the first version of `reach`, only the search of a well-formed label is proved.

**Proved of `causes`, `triage` and `count --total`,** provided that the index tells the truth about
names, groups, suppliers, counts and labels. That a saved index does so is only tested.
- `causes` finds just the systems that explain every complaint and aren't cleared, each once and with
  its count. The smallest counts come first, and ties are in the byte order of their names.
- `triage` finds just the incidents that its rule gives, in that order, ties included. Each complaint
  appears exactly once: under a cause that reaches it, or as unexplained just when it's cleared. No
  cause would reach a working system. The names and order of a line's complaints are only tested.
- Whenever `causes` finds something, `triage` finds one incident, whose cause is the first of those.
- The total counts each system that one of the failures reaches, once, and no other. So it's more than
  any one failure's count, and no more than there are systems.
- The total is worked out only if it's asked for, and never after a name has failed to get its answer.

**An unknown name stops a command.** Only part of that is proved: once a name has been refused, the
command can't succeed. That every unknown name is refused, and that nothing is answered after it, are
only tested. For `check` and `count` on a long standard input, the whole rule is only tested.

**Proved of the fast code for text:** it finds just the blanks between words, a build compares every
byte of two names, and a short name in the index is spelled and compared as the same bytes.

**Only tested:**
- Each path gives a plain model's answers on generated organizations: the first format, paged, loaded,
  and the listing on one core or several. All of `affected` is only tested, and so is printing.
- The built program matches a plain search on both sides of the sizes where it changes its method
  ([test/edges.py](test/edges.py)), and on samples from a million systems.
- `triage` prints a plain search's answer on a million systems, with up to 100,000 of them working
  ([test/large.py](test/large.py)).
- Speed: the quick shapes above keep to time limits, and drawn ones take at most a few times as
  long as a plain tree (`test/time_*.py`).
- `count --total` prints what `count` does and then a plain search's figure, on up to a million
  systems. Whichever page is damaged, it prints the same other lines, and the right figure or none.
- A build reads the same names and reliances as a plain build, with any byte at any place in a line.
  It finds the same groups as the graph library, and chooses the same tree as the plain build.
- Comments and blank lines don't change what a build reads, on generated inputs and on a million
  systems, and a malformed line among them is refused under its own number. Whether its lines end in
  LF, CR LF or a lone CR, an input is read as an editor shows it, or else it's refused.
- A strict build names the same systems and lines as a plain reading, or else writes the same index as
  a usual build, on up to a million systems, on one core or several ([test/strict.py](test/strict.py)).
- Saved indexes of both formats, which earlier versions wrote, give the model's answers.
- A long standard input is answered in order, and as it arrives.
- A build doesn't replace an input, even one that begins like an index, and reads a slow pipe in no
  more pieces than its size calls for.
- A kill, a power loss or a failing disk during a build leaves the old index or the new one, and
  commands can run at the same time.
- Malformed lines and unknown names are refused, even a name with another's hash. Whichever page of
  an index is damaged, an answer is right or it's refused.

**Checked at run time:** each page of the index against its checksum when it's read, which catches
accidents but not forgery, and any index or sum that the compiler couldn't prove safe. An index that's
changed, with its checksums mended, may give wrong answers.
