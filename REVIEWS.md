# Reviews

## 2027-01-07, of b222761

One bug, which is about speed. No answer was wrong for the input that was given, and there was no panic
or lost data.

### Bug: `triage` and `--working` take minutes when many of the names are in one large circle

The input is a million systems and a million reliances. Half of the systems are in one circle, and
each of those has a host:

    awk 'BEGIN { for (i = 0; i < 500000; i++) print "app" i ": app" (i + 1) % 500000, "host" i }' > ring.txt
    reach build ring.txt ring.index
    seq -f 'app%.0f' 0 99999 > some.txt
    seq -f 'app%.0f' 0 499999 > all.txt

| Command | It took | With the circle opened |
|-|-|-|
| `reach triage ring.index < some.txt` | 64 s | 0.6 s |
| `reach triage ring.index < all.txt` | 299 s | 1.0 s |
| `reach causes --working some.txt ring.index host7` | 69 s | 0.2 s |

The last column has the same input, but for `app499999`'s reliance on `app0`.

**The right answer** is the same output, in a second or so. The program is designed for a million
systems, and the spec has circular groups. README.md gives `triage` about 2 s for 100,000 complaints,
half a minute for a million, and 0.3 s with 100,000 working systems. Its only warning is of an index
that grows large, but this one is 33 MB, with one range for each system, and builds in 0.3 s. `triage`
of `app0` alone names the same cause in 0.3 s, and `--working` with `app0` alone clears the same
systems in 0.1 s.

**It doesn't take a contrived ring.** With a million systems that each rely on up to four others at
random, `triage` took 14 s for 5,000 complaints and 100,000 working systems, and 150 s when all but one
complained. Repeats are slow too: for one system that relies on a million others, one complaint took
0.5 s, and the same complaint 5,000 times took 6.8 s.

### For the owner to decide

README.md or NOTES.md allows each of these. Each was tried, and could mislead a user without warning.

1. **A lone carriage return after a comment loses reliances, even with `--strict`.**
   `power:\ndisk: power\npayroll: disk # prod\rwiki: disk\r` builds, and `affected disk` leaves out
   `wiki`. Should a comment that has a carriage return with text after it be refused?
2. **An export that's cut short can pass `--strict`.** `disk:\npayroll: disk\nwiki:\n` builds without
   its last line, `wiki: disk`, and then `check disk wiki` says "no". Should an input have an end mark?
3. **A failed feed to `count --total` looks like no outage.** Empty input gives `down: 0` and exit 0, as
   the ticket asks, and `host12` cut short is counted as `host1`. README.md warns against piping an
   export into `build`, but a status page's script needs the same care.
4. **Names that look alike are different systems.** With `café: disk`, and `pos: café` whose accent is
   a separate character, `check disk pos` says "no". And `disk: power# old` relies on `power#` and
   `old`. Only `--strict` would catch these, and not a slip that spells another system's name.
5. **`triage` can name the wrong cause, or too many.** In office.txt it blames `power` for unrelated
   complaints about `wiki` and `mail`. Where `x` supplies `a b c`, `y` supplies `d e f` and `w` supplies
   `a b d e`, it gives three incidents for those six, and names neither `x` nor `y`.
6. **A small input can make a large index.** 60,000 systems in 0.9 MB, with 20,000 hosts behind one hub
   whose dependents are scattered, made 179 MB. Nothing limits that, or warns of it.
7. **An index that's edited, with its checksum mended, is believed.** `affected` listed a made-up name.

### What was tried

- 1,657 generated organizations of up to 16,385 systems, in six shapes, against a separate model. That
  covered every command, names that are long, non-ASCII or nearly alike, comments, files and pipes, and
  one core or four.
- A million systems as a chain, a star, a ring, a single line, with no reliances, at random and as in
  bench/day.py. `count --total` of 5,000 names took at most 0.04 s on those where it was timed.
- A flipped bit in each header byte and each page of an index, under seven questions. Each answer was
  right or refused, and `--total` changed no earlier line.
- An index that was rebuilt, overwritten, cut short or removed while `count --total` read a pipe, a
  mistake late in a pipe that stays open, and eight builds of one path at once.
- Links, a named pipe and a folder as the index, swapped arguments, a full disk for the output, a closed
  standard input, names that look like options or paths, the same input twice, and `count` piped into
  itself.
- Indexes of the first format were only spot-checked, and a file that's put in place during a build's
  write wasn't tried.

## 2027-01-07, a second review, of 8bd2dcc

The code is as the review above found it, so its bug is still open. This one looked elsewhere, and found
two more. Both are about speed, and neither input has a circle. No answer was wrong for the input that
was given, and there was no panic. Times are on four cores.

### Bug 1: `build` takes minutes when two shared services each rely on many hosts

A cluster and a storage pool run on the same 100,000 hosts. Each database runs on the cluster, and each
application uses its database and the storage. That's a million systems and 1.55 million reliances:

    awk 'BEGIN { for (i = 0; i < 100000; i++) print "cluster: host" i "\nstorage: host" i
                 for (i = 0; i < 450000; i++) print "db" i ": cluster\napp" i ": db" i, "storage" }' > pool.txt
    reach build pool.txt pool.index

| Hosts | Databases, and as many applications | The build took | The index |
|-|-|-|-|
| 10,000 | 450,000 | 6 s | 33 MB |
| 100,000 | 450,000 | 77 s and 86 s, in two runs | 37 MB |
| 500,000 | 250,000 | 217 s | 41 MB |
| 100,000, with `storage` on `host0` alone | 450,000 | 0.3 s | 37 MB |

**The right answer** is the same index, in a second or so. README.md gives 0.7 s for a million systems
with twice as many reliances. It allows for an index that grows large, but this one has under two ranges
for each system, and is less than half the size of that one. Every core is busy throughout, and nothing
is printed.

### Bug 2: `triage` takes a minute and a half when a million complaints have no common cause

    seq -f 'pc%06.0f:' 0 999999 > flat.txt
    reach build flat.txt flat.index
    tr -d : < flat.txt | reach triage flat.index

| Complaints | 125,000 | 250,000 | 500,000 | 1,000,000 |
|-|-|-|-|-|
| It took | 1.1 s | 4.2 s | 15 s | 88 s and 90 s |

**The right answer** is the same output, in seconds. README.md says "up to half a minute if all the
million systems complain", and this index is the simplest there is, with one range for each system. If
they all rely on one `power`, the same complaints take 1.0 s. With 500,000 applications that each have a
host, and all complaining, it took 43 s. The organization in bench/day.py keeps to the half minute, at
7 s to 23 s. This is the lesser bug, as it needs a very large batch.

### For the owner to decide

These follow the seven above. Each was tried.

8. **A file that's put in place during a build's write is lost,** as NOTES.md allows. The build replaced
   it and exited with 0.
9. **An interrupted build leaves half an index, under a hidden name.** Ctrl-C during the write left 34 MB
   in `.INDEX.….saving~`, and `kill` leaves one too. The old index was intact, the leftover is refused as
   damaged, and the next build removes it. Is that within rule 6 of NOTES.md, "never leaves half an index"?
10. **Comments can hide reliances in two more ways, even with `--strict`.** A system whose name starts
    with `#` vanishes: `disk:\n#1-db: disk\napp: #1-db\n` builds, and `check disk app` says "no". And
    when exports are joined by `cat`, one that ends in a comment with no line feed swallows the next
    one's first line: `disk:\nwiki:\n# end` and then `wiki: disk\n` gives "no" for `check disk wiki`.
11. **A failed feed to `--working` clears nothing, without warning,** since the file may be empty. In
    office.txt, `causes` of `payroll wiki` then suspects `power`, which a working `mail` rules out.
12. **On a large index, `triage` can need more memory than the index's size, even for a usual batch.**
    For 5,000 complaints, README.md gives 0.3 s and 76 MB. A million systems that each rely on one to
    four earlier ones (849 MB) took 6 s and 1 GB. A grid of 1,000 by 1,000 (828 MB) took 20 s and 3.2 GB.
    `causes` of the same complaints took 0.02 s at most. README.md warns only of the index's size.

### What was tried

- Indexes from earlier versions, built from the history. 8,560 generated organizations of up to 4,000
  systems were checked against a separate model, under every question. 4,260 were in the first format,
  and 3,271 were from three earlier versions that write the second. On bench/day.py's million systems,
  both formats gave the same answers, and `count --total` of 5,000 names took 0.05 s from the first.
- 141 damaged copies of a first-format index: flipped bits, swapped pages, cut short, doubled and with
  its line ends converted. Each answer was right or refused. Old indexes of no systems still open.
- Eleven large shapes with no circle, among them a chain, a ladder, a tree, a grid and 3,000 systems that
  each rely on all the earlier ones, with batches of 5,000 complaints and up.
- Circles on both sides of 2^8, 2^16 and 2^24 systems, and names of 50 MB.
- A terminal, a socket and non-blocking pipes, with one question at a time on 1 to 64 cores. A slow
  reader, a stopped and resumed process, and a standard input that was already partly read.
- An input that's emptied during a build, which is refused, and one that grows. A limit on file size,
  an index's mode, owner and hard links, and paths that are long or not UTF-8.
- `--working` in each position, with a byte-order mark and CR LF, and one command piped into another.
- The limit of 2^30 systems wasn't tried.
