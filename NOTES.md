# Notes

## What must always hold
1. A system is reported as affected exactly when a chain of reliance leads to it from the failure. It's
   counted once, and listed once, however many chains do.
2. A system is cleared just when its failure would reach one that's known to be working. Neither
   `causes` nor `triage` ever names a cleared system as a cause.
3. `causes` lists just the systems that explain every complaint and aren't cleared. Those that affect
   the fewest other systems come first.
4. Every complaint appears exactly once in the answer of `triage`: under a cause whose failure reaches
   it, or as unexplained just when it's cleared.
5. Each incident's cause is the system, of those that aren't cleared, whose failure reaches the most
   complaints that aren't in an earlier incident, and the incident has all of those. On a tie, it's
   the one that affects the fewest other systems, and then the first name in byte order. So whenever
   `causes` lists something, `triage` of the same complaints and working systems gives one incident,
   whose cause is the first one listed.
6. `count --total` prints just what `count` does, and then the `down:` line, but only if every name was
   answered. Its figure is how many systems the named failures reach, themselves included. Each is
   counted once, however many of the failures reach it and however often it's named.
7. A misspelled name in a question, or a damaged index, is refused. It never becomes "not affected".
8. An index holds exactly the systems and reliances that its input states. An input that states no
   systems is refused. So is one with a malformed line, under that line's own number, which counts
   comments and blank lines too.
9. Adding or removing comments and blank lines, anywhere in an input of any size, never changes an
   answer or whether the input is accepted. There's one exception, so that no reliance is lost: a line
   is malformed if, inside its comment, a carriage return is followed by anything but blanks.
10. `build --strict` refuses a well-formed input that has systems exactly when one of them has no line
    of its own, as a misspelled supplier doesn't. It names just those, each once, under the line that
    first mentions it and in that order, for an input of any size, on any number of cores. An input
    that it accepts gives the same output and the same index as it does without `--strict`.
11. A build that fails or is interrupted never leaves half an index under the index's own name, and
    never harms its input. One that's refused leaves the index that was there exactly as it was, and
    makes none where there was none.
12. An index that an earlier version wrote still opens, even one of no systems.

## Other rules

### Reading an input
- The blanks are space, tab, carriage return and form feed. Only a line feed ends a line, so a file
  whose lines end in lone carriage returns is one line.
- The characters that a name can't have are Unicode's controls, formats, spaces and default-ignorable
  ones, and the blank braille pattern. Others that a font may leave blank are accepted.
- A byte-order mark is passed over only as an input's first bytes, so a comment can't go before it.
- A line with several mistakes is refused for the first. If an input has a malformed line, `--strict`
  reports only that.
- Stating a reliance twice changes nothing, and nor does a system's relying on itself.
- An input can have at most 2^30 systems, and as many reliances, counting repeats. The line that
  the refusal names may be a little after the one that passed the limit.
- `build` reads a pipe or a terminal 256 KB at a time, so it may not refuse a bad line until that
  much has arrived, or the input ends.

### Saving an index
- The same input gives the same index, byte for byte, on any number of cores.
- `build` replaces only an index or an empty file, so that a slip of the arguments loses nothing.
  It knows an index, even a damaged one, by `REACHIX`, a digit and then a zero byte among the first 16
  bytes, or by a file that has just `REACHIX` and a digit. If that zero byte could be in an input's
  comment, the file's size and its first page's checksum have to be right too. A file of another kind
  that passes this test is replaced.
- `build` looks at that file when it starts, and again just before it writes. One that another program
  puts there during the write itself is still replaced.
- An interrupted build may leave a hidden file beside the index, which the next build removes.

### Asking questions
- Standard input is answered up to the first bad line or unknown name, and then the command stops.
  `causes` and `triage` print nothing in that case, or if they find that the index is damaged.
- Naming a complaint or a working system twice changes nothing, and nor does the complaints' order.
- When no single failure explains the complaints, or all that would are cleared, `causes` says so on
  standard error, in the same words.
- The working systems are read before the complaints, so a mistake in them is the one that's reported.
- Giving `--working` twice exits with 2, since to pass over one file could blame a system that it clears.
- Damage to an index is reported only by the questions that read the damaged page. Others are still
  answered correctly. What was printed before the damage was found is right, but may not be all.
- The total reads pages that the other lines of `count` don't, and only once the names have ended. If
  one of those is damaged, every other line is still printed, and then the command exits with 3.
