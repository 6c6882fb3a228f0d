# reach

Tells at once which systems an outage can affect. It reads what relies on what, collapses circular
groups, and numbers a spanning tree, so that everything downstream of a system forms a few ranges
of numbers. Those ranges, packed as gaps, are saved as an index, and a question reads only the pages
of it that it needs.

## Try it

    $ stet build -o tmp/reach && PATH=$PWD/tmp:$PATH

[office.txt](office.txt) describes a small office, in lines such as `payroll: database login`.

    $ reach build office.txt tmp/office.index
    9 systems in 8 groups, labeled with 10 ranges
    $ reach check tmp/office.index disk payroll
    yes
    $ reach count tmp/office.index power printer
    6 power
    0 printer
    $ reach affected tmp/office.index disk
    database
    payroll
    wiki
    $ reach causes tmp/office.index payroll wiki
    2 database
    3 disk
    6 power
    $ reach triage tmp/office.index wiki printer payroll
    2 database: payroll wiki
    0 printer: printer

A number before a name is how many other systems its failure affects. Given no names, `count`,
`causes` and `triage` read them from standard input, and `check` reads a pair from each line. `build`
takes `-` for standard input. Put `--` before a name that starts with a dash.

**`count --total`** ends with one figure for the whole outage: how many systems are down when all of
the named ones have failed. That takes in the failed systems as well as those that they affect, each
once. From standard input, it comes when the input ends. It isn't printed if a name is unknown, or
if the index is found to be damaged.

    $ reach count --total tmp/office.index disk printer
    3 disk
    0 printer
    down: 5

**`triage`** sorts a mixed batch of complaints into incidents. It takes the failure that reaches the
most complaints, and repeats with those that are left. A tie goes to the system that affects the
fewest others, and then to the first name in byte order. Each line has a cause and its complaints,
which are in byte order.

**Working systems** rule out causes. `--working FILE` names systems that are known to be working,
separated by blanks or line ends, and may be empty. A system is *cleared* if its failure would reach
one of them. So a working system is cleared, and so is all that it relies on, but not what relies on
it. `causes` and `triage` never name a cleared system as a cause, so `triage` lists the complaints
about those last, as unexplained. FILE may be `-` for standard input, if the complaints are arguments.

    $ echo mail | reach causes --working - tmp/office.index payroll wiki
    2 database
    3 disk
    $ echo wiki | reach triage --working - tmp/office.index wiki payroll mail database
    3 directory: mail payroll
    unexplained: database wiki

**`triage` has two limits.** With few working systems, one wide failure may be blamed for unrelated
complaints, as `power` is for `wiki` and `mail`. And the incidents aren't always the fewest possible,
since the failure that reaches the most may leave a rest that's scattered.

**The input** has a system, a colon, and the systems that it relies on, separated by spaces. A system
may have several lines, or none of its own. A word that starts with `#` begins a comment, which runs
to the end of its line, whatever it holds. A `#` inside a name is part of the name. Names are UTF-8
and are compared byte for byte. They can't end in a colon, or have commas or blank, invisible or
control characters. Build again when the input changes.

**A misspelled supplier** is just another system, so it gives a wrong "no". `build --strict` catches
it, by accepting an input only if every system has a line of its own. That line may be anywhere, and
may list no suppliers, as `disk:` does. Each system that lacks one is named once, under the line that
first mentions it, and the old index stays. An input that's accepted gives the same index either way.

    $ printf 'payroll: databse\ndatabase: disk\ndisk:\n' | reach build --strict - tmp/office.index
    reach: line 1: "databse" has no line of its own

It can't catch a slip that spells another system's name, or one that has its own line too.

**An input with no systems is refused,** and the old index stays. One that's cut short later can't be
told from a smaller organization, so it builds, and its index may give a wrong "no". So don't pipe an
export into `build`. Export to a file, and build only if the export succeeded:

    $ export-systems > systems.txt && reach build systems.txt systems.index

**The exit code** is 0 for an answer, even "no", no cause or no incident, 1 for an input that's
refused, an unknown name or no complaints, 2 for wrong arguments or a file that can't be used, and 3
for a bad index. It's 101 if the output couldn't be written, as on a full disk.

## Speed

[bench/day.py](bench/day.py) times a large service desk's day, on a made-up organization of a million
systems and three million reliances. Its index has 21 ranges for the average system, and is 82 MB.
On four cores:

| Job | Time | Memory |
|-|-|-|
| One build | 0.7 s | 185 MB |
| Three million pairs on standard input | 0.2 s | 82 MB |
| A count of every system | 0.04 s | 32 MB |
| One `count --total`, of 5,000 names | 0.02 s | 28 MB |
| One `affected`, of up to half a million systems | 4 ms on average | 7 MB |
| One `causes`, of up to 500 complaints | 2 ms on average | 3 MB |
| One `triage`, of 5,000 complaints | 0.3 s | 76 MB |
| The same, with 100,000 working systems | 0.3 s | 92 MB |
| One `check` | 1 ms | 2 MB |

Large jobs use every core, unless `STET_CORES` sets a limit. An index from the first version of
`reach` still opens, but is slower to ask until it's built again. `triage` takes about 2 s for
100,000 complaints, and up to half a minute if all the million systems complain.

The more tangled the reliances, the more ranges there are: 200,000 systems that each rely on up to
four earlier ones at random need about 160 each. At worst the index grows with the square of the
number of systems.

## What's proved, and what's tested

The proofs cover the middle of the program, from the groups to the answers. Reading the input, finding
the groups, laying out the file and looking up a name are only tested. Unless it's said below, a proof
is about a call that gives an answer, and that it gives one, with no refusal or panic, is only tested.
The claims stand beside the code, and the longer arguments are in [src/proofs](src/proofs).

**Proved of a build:**
- Each group's label has just the systems that a chain of reliance leads to, and its count has each
  of them once. That's proved of the packed bytes, on one core or several. It takes for granted that
  the groups are in levels and the tree is numbered as `Plan.is_sound` says, which is only tested, in
  every whole build of the Stet tests. The proof is about the systems' numbers, and that no two
  systems share a number is only tested too.
- Merged ranges rise, don't touch, and cover just what was merged, whether they're sorted or painted.
- A packed label reads back as the ranges that were packed, whatever follows it.
- No command changes a file except by saving an index. It saves only after its input has been
  accepted, the index is made, and the test for "missing, empty or an index" has then passed on that
  path. That test itself is only tested.
- An index is saved only if the build counted at least one system in it. Counting them is only tested.
- A strict build saves only if every system that it read has a line of its own. The search for those
  that don't finds just them, each once, at its first mention and in that order. Reading the option
  and the mentions, and printing each one's name and line number, are only tested.

**Proved of a question:**
- A search of a label finds a range just when the label has the number. Choosing a block and searching
  it can't panic, whatever their bytes, and can't fail if it's given all of a well-formed label.
- `check` and `count` give what the index's bytes say, and so the same answer, whether it's read by
  pages or loaded for a long input. That's given the systems' numbers, a label that's well formed,
  and that what was read or loaded is the index. Reading, loading, and passing each question's
  systems in the right order are only tested.
- A search of a first-format label finds a range just when there is one, if its signposts are right.
- `causes` finds every system that explains all the complaints and isn't cleared, no other, and none
  twice, each with its count. That's given that the index answers truly about groups, names and reach.
  Storing and reading a group's members and suppliers, and the names, are only tested.
- Causes are in rising order of their counts, and ties are in the byte order of their names.
- `triage` finds just the incidents that its rule gives, in that order, ties included. Each complaint
  is in its answer exactly once: under a cause that reaches it, or as unexplained just when it's
  cleared. No cause would reach a working system. Whenever `causes` finds something, `triage` finds
  one incident, whose cause is the first of those. That's given the same of the index, and that a
  whole label reads truly, which is only tested. So are reading the complaints and the working
  systems and passing them on, and spelling, ordering and printing each line's complaints.
- The figure of `count --total` has each system that one of the failures reaches, once, and no other.
  So it's more than any one failure's count, and no more than there are systems. That's given that a
  whole label reads truly. It's worked out only with the option, and only if the answering of the
  names didn't fail. Passing on just the systems that were named, and printing the figure, are only
  tested.
- A command stops at a name that it can't find. For a long standard input that's only tested.

**Proved of the fast paths for text:** the separators that are found are just the blanks, a build's
comparison of two names looks at every byte, and a name that's in a cell is spelled and compared as
the same bytes.

**Only tested:**
- Each path gives a plain model's answers on generated organizations: the first format, paged, loaded,
  and the listing on one core or several. All of `affected` is only tested, and so is printing.
- The built program matches a plain search on both sides of the sizes where it changes its method
  ([test/edges.py](test/edges.py)), and on samples from a million systems.
- `triage` prints a plain search's answer on a million systems, with up to 100,000 of them working
  ([test/large.py](test/large.py)).
- `count --total` prints what `count` does and then a plain search's figure, on up to a million
  systems. Whichever page is damaged, it prints the same other lines, and the right figure or none.
- A build reads the same names and reliances as a plain build, with any byte at any place in a line.
  It finds the same groups as the graph library, and chooses the same tree as the plain build.
- Comments and blank lines don't change what a build reads, on generated inputs and on a million
  systems, and a malformed line among them is refused under its own number.
- A strict build names the same systems and lines as a plain reading, or else writes the same index as
  a usual build, on up to a million systems, on one core or several ([test/strict.py](test/strict.py)).
- Saved indexes of both formats, which earlier versions wrote, give the model's answers.
- A long standard input is answered in order, and as it arrives.
- A build doesn't replace an input, even one that begins like an index, and reads a slow pipe in no
  more pieces than its size calls for.
- A kill, a power loss or a failing disk during a build leaves the old index or the new one, and
  commands can run at the same time.
- Malformed lines and unknown names are refused, even a name with another's hash. Whichever page of
  an index is damaged, an answer is right or it's refused.

**Checked at run time:** each page of the index against its checksum when it's read, which catches
accidents but not forgery, and any index or sum that the compiler couldn't prove safe.
