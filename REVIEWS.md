# Reviews

## 2027-01-07, of b222761

One bug, which is about speed. No answer was wrong for the input that was given, and there was no panic
or lost data.

### Bug: `triage` and `--working` take minutes when many of the names are in one large circle

The input is a million systems and a million reliances. Half of the systems are in one circle, and
each of those has a host:

    awk 'BEGIN { for (i = 0; i < 500000; i++) print "app" i ": app" (i + 1) % 500000, "host" i }' > ring.txt
    reach build ring.txt ring.index
    seq -f 'app%.0f' 0 99999 > some.txt
    seq -f 'app%.0f' 0 499999 > all.txt

| Command | It took | With the circle opened |
|-|-|-|
| `reach triage ring.index < some.txt` | 64 s | 0.6 s |
| `reach triage ring.index < all.txt` | 299 s | 1.0 s |
| `reach causes --working some.txt ring.index host7` | 69 s | 0.2 s |

The last column has the same input, but for `app499999`'s reliance on `app0`.

**The right answer** is the same output, in a second or so. The program is designed for a million
systems, and the spec has circular groups. README.md gives `triage` about 2 s for 100,000 complaints,
half a minute for a million, and 0.3 s with 100,000 working systems. Its only warning is of an index
that grows large, but this one is 33 MB, with one range for each system, and builds in 0.3 s. `triage`
of `app0` alone names the same cause in 0.3 s, and `--working` with `app0` alone clears the same
systems in 0.1 s.

**It doesn't take a contrived ring.** With a million systems that each rely on up to four others at
random, `triage` took 14 s for 5,000 complaints and 100,000 working systems, and 150 s when all but one
complained. Repeats are slow too: for one system that relies on a million others, one complaint took
0.5 s, and the same complaint 5,000 times took 6.8 s.

### For the owner to decide

README.md or NOTES.md allows each of these. Each was tried, and could mislead a user without warning.

1. **A lone carriage return after a comment loses reliances, even with `--strict`.**
   `power:\ndisk: power\npayroll: disk # prod\rwiki: disk\r` builds, and `affected disk` leaves out
   `wiki`. Should a comment that has a carriage return with text after it be refused?
2. **An export that's cut short can pass `--strict`.** `disk:\npayroll: disk\nwiki:\n` builds without
   its last line, `wiki: disk`, and then `check disk wiki` says "no". Should an input have an end mark?
3. **A failed feed to `count --total` looks like no outage.** Empty input gives `down: 0` and exit 0, as
   the ticket asks, and `host12` cut short is counted as `host1`. README.md warns against piping an
   export into `build`, but a status page's script needs the same care.
4. **Names that look alike are different systems.** With `café: disk`, and `pos: café` whose accent is
   a separate character, `check disk pos` says "no". And `disk: power# old` relies on `power#` and
   `old`. Only `--strict` would catch these, and not a slip that spells another system's name.
5. **`triage` can name the wrong cause, or too many.** In office.txt it blames `power` for unrelated
   complaints about `wiki` and `mail`. Where `x` supplies `a b c`, `y` supplies `d e f` and `w` supplies
   `a b d e`, it gives three incidents for those six, and names neither `x` nor `y`.
6. **A small input can make a large index.** 60,000 systems in 0.9 MB, with 20,000 hosts behind one hub
   whose dependents are scattered, made 179 MB. Nothing limits that, or warns of it.
7. **An index that's edited, with its checksum mended, is believed.** `affected` listed a made-up name.

### What was tried

- 1,657 generated organizations of up to 16,385 systems, in six shapes, against a separate model. That
  covered every command, names that are long, non-ASCII or nearly alike, comments, files and pipes, and
  one core or four.
- A million systems as a chain, a star, a ring, a single line, with no reliances, at random and as in
  bench/day.py. `count --total` of 5,000 names took at most 0.04 s on those where it was timed.
- A flipped bit in each header byte and each page of an index, under seven questions. Each answer was
  right or refused, and `--total` changed no earlier line.
- An index that was rebuilt, overwritten, cut short or removed while `count --total` read a pipe, a
  mistake late in a pipe that stays open, and eight builds of one path at once.
- Links, a named pipe and a folder as the index, swapped arguments, a full disk for the output, a closed
  standard input, names that look like options or paths, the same input twice, and `count` piped into
  itself.
- Indexes of the first format were only spot-checked, and a file that's put in place during a build's
  write wasn't tried.
