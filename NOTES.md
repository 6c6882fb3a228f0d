# Notes

## What must always hold
1. A system is reported as affected exactly when a chain of reliance leads to it from the failure.
2. An affected system is counted once, and listed once, however many chains lead to it.
3. Every suspected cause explains every complaint, and no system that does so is left out unless it's
   cleared. A system is cleared just when its failure would reach one that's known to be working.
4. Suspected causes that affect the fewest other systems come first.
5. A misspelled name in a question, a malformed line or a damaged index is refused. It never becomes
   "not affected". With `--strict`, a misspelled supplier in an input is refused too, by rule 12.
6. A build that fails or is interrupted never leaves half an index under the index's own name, and
   never harms its input. One that's refused leaves the index that was there exactly as it was, and
   makes none where there was none.
7. An index that an earlier version wrote still opens, even one of no systems.
8. Adding or removing comments and blank lines, anywhere in an input of any size, never changes an
   answer or whether the input is accepted. The one exception is a comment that rule 21 refuses.
9. An index holds exactly the systems and reliances that its input states.
10. A malformed line is refused under its own line number, which counts comments and blank lines too.
11. An input that states no systems is refused.
12. `build --strict` refuses a well-formed input that has systems exactly when one of them has no line
    of its own. It names just those, each once, under the line that first mentions it and in that
    order, for an input of any size, on any number of cores.
13. An input that `--strict` accepts gives the same output and the same index as it does without it.
14. Neither `causes` nor `triage` ever names a cause whose failure would reach a working system.
15. Every complaint appears exactly once in the answer of `triage`: under a cause whose failure reaches
    it, or as unexplained just when it's cleared.
16. Each incident's cause is the system, of those that aren't cleared, whose failure reaches the most
    complaints that aren't in an earlier incident, and the incident has all of those. On a tie, it's
    the one that affects the fewest other systems, and then the first name in byte order.
17. Whenever `causes` lists something, `triage` of the same complaints and working systems gives one
    incident, whose cause is the first one listed.
18. The figure of `count --total` is how many systems the named failures reach, themselves included.
    Each is counted once, however many of the failures reach it and however often it's named.
19. All that `count --total` prints before its `down:` line is just what `count` prints without it.
20. The `down:` line is printed only if every name was answered.
21. No reliance is lost behind a carriage return in a comment. A line is malformed if, inside its
    comment, a carriage return is followed by anything but blanks before the line ends.

## Other rules
- A failure reaches the system that failed, and so explains a complaint about it. Counts and lists of
  those affected are of *other* systems, even when a circle of reliance leads back to the first. Only
  the `down:` line takes in those that failed.
- One failed supplier is enough: a system that relies on two servers is affected when either fails.
- The program is designed for a million systems.
- Only a line feed ends a line, and so a comment. A carriage return is a blank. So a file whose lines
  end in lone carriage returns is one line. The blanks are space, tab, carriage return and form feed.
- A line with several mistakes is refused for the first, so a bad name is reported before a carriage
  return in the comment that follows it.
- If an input has a malformed line, `--strict` reports only that.
- The characters that a name can't have are Unicode's controls, formats, spaces and default-ignorable
  ones, and the blank braille pattern. Others that a font may leave blank are accepted.
- A byte-order mark is passed over only as an input's first bytes, so a comment can't go before it.
- Suspected causes that affect equally many systems are in the byte order of their names.
- Stating a reliance, a complaint or a working system twice changes nothing, and nor does a system's
  relying on itself, or the order of the complaints.
- `build` replaces only an index or an empty file, so that a slip of the arguments loses nothing.
  It knows an index, even a damaged one, by `REACHIX`, a digit and then a zero byte among the first 16
  bytes, or by a file that has just `REACHIX` and a digit. If that zero byte could be in an input's
  comment, the file's size and its first page's checksum have to be right too. A file of another kind
  that passes this test is replaced.
- `build` looks at that file when it starts, and again just before it writes. One that another program
  puts there during the write itself is still replaced.
- An interrupted build may leave a hidden file beside the index, which the next build removes.
- `build` reads a pipe or a terminal 256 KB at a time, so it may not refuse a bad line until that
  much has arrived, or the input ends.
- Standard input is answered up to the first bad line or unknown name, and then the command stops.
  `causes` and `triage` print nothing in that case, or if they find that the index is damaged.
- When no single failure explains the complaints, `causes` says so on standard error. It says the same
  when all that would are cleared.
- The working systems are read before the complaints, so a mistake in them is the one that's reported.
- Giving `--working` twice exits with 2, since to pass over one file could blame a system that it clears.
- The total reads pages that the other lines of `count` don't, and only once the names have ended. If
  one of those is damaged, every other line is still printed, and then the command exits with 3.
- `affected` lists names in byte order.
- Damage to an index is reported only by the questions that read the damaged page. Others are still
  answered correctly. What was printed before the damage was found is right, but may not be all.
- An index has to withstand accidents, but not tampering. One that's changed, with its checksums mended,
  may give wrong answers.
- It's acceptable that at worst an index grows with the square of the number of systems.
- An input can have at most 2^30 systems, and as many reliances, counting repeats. The line that
  the refusal names may be a little after the one that passed the limit.
- The same input gives the same index, byte for byte, on any number of cores.
