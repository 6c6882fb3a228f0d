# reach

Tells at once which systems an outage can affect. It reads what relies on what, collapses circular
groups, and numbers a spanning tree, so that everything downstream of a system forms a few ranges
of numbers. Those ranges, packed as gaps, are saved as an index, and a question reads only the pages
of it that it needs.

## Try it

    $ stet build -o tmp/reach && PATH=$PWD/tmp:$PATH

[office.txt](office.txt) describes a small office, in lines such as `payroll: database login`.

    $ reach build office.txt tmp/office.index
    9 systems in 8 groups, labeled with 10 ranges
    $ reach check tmp/office.index disk payroll
    yes
    $ reach count tmp/office.index power printer
    6 power
    0 printer
    $ reach affected tmp/office.index disk
    database
    payroll
    wiki
    $ reach causes tmp/office.index payroll wiki
    2 database
    3 disk
    6 power

A number before a name is how many other systems its failure affects. Given no names, `count` and
`causes` read them from standard input, and `check` reads a pair from each line. `build` takes `-`
for standard input.

**The input** has a system, a colon, and the systems that it relies on, separated by spaces. A system
may have several lines, or none of its own. A word that starts with `#` begins a comment, which runs
to the end of its line, whatever it holds. A `#` inside a name is part of the name. Names are UTF-8
and are compared byte for byte. They can't end in a colon, or have commas or blank, invisible or
control characters. Build again when the input changes.

**The exit code** is 0 for an answer, even "no" or no cause, 1 for a bad line, an unknown name or no
complaints, 2 for wrong arguments or a file that can't be used, and 3 for a bad index.

## Speed

[bench/day.py](bench/day.py) times a large service desk's day, on a made-up organization of a million
systems and three million reliances. Its index has 21 ranges for the average system, and is 82 MB.
On four cores:

| Job | Time | Memory |
|-|-|-|
| One build | 0.7 s | 185 MB |
| Three million pairs on standard input | 0.2 s | 82 MB |
| A count of every system | 0.04 s | 32 MB |
| One `affected`, of up to half a million systems | 4 ms on average | 7 MB |
| One `causes`, of up to 500 complaints | 2 ms on average | 3 MB |
| One `check` | 1 ms | 2 MB |

Large jobs use every core, unless `STET_CORES` sets a limit. An index from the first version of
`reach` still opens, but is slower to ask until it's built again.

The more tangled the reliances, the more ranges there are: 200,000 systems that each rely on up to
four earlier ones at random need about 160 each. At worst the index grows with the square of the
number of systems.

## What's proved, and what's tested

Proved:
- The list of causes is in rising order of the counts that it holds, and ranking it loses and adds
  nothing. Finding the causes and their counts is only tested.
- Choosing a block of a packed label and searching it can't panic, whatever their bytes, and a range
  that's found holds the number that was asked for. Finding the label in the index, and finding a
  range whenever there is one, are only tested.
- `build` saves only after the test for "missing, empty or an index" has passed on that path. That
  test itself is only tested.

Tested:
- Who is affected, the counts, and the causes and their order match a plain model on generated
  organizations, and a plain search on samples from a million systems.
- A build reads the same names and reliances as a plain build, and chooses the same tree.
- Comments and blank lines don't change what a build reads, on generated inputs and on a million
  systems, and a malformed line among them is refused under its own number.
- An index that the first version wrote gives the same answers as a new one.
- A long standard input gets the same answers as single questions do, in order and as it arrives.
- A kill, a power loss or a failing disk during a build leaves the old index or the new one, and
  commands can run at the same time.
- Malformed lines, unknown names and damaged indexes are refused.

Checked at run time: each page of the index against its checksum when it's read, which catches
accidents but not forgery, and any index or sum that the compiler couldn't prove safe.
