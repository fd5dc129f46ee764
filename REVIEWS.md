# Reviews

## 2027-01-09, of commit 30986af
One small bug, in how lost output is reported. I found no wrong show and no wrong refusal.

### Bugs
**1. A long score that can't be written exits with 101, and doesn't say why.**

    awk -v gestures=150000 -f test/fair_day.awk > day.cups
    tmp/main day.cups > /dev/full; echo $?

- **Right answer:** exit 3, since README.md says that the tool exits "with 3 if output is lost", and
  `cups: the output is incomplete: "standard output": the disk is full`. That's what it does with
  `gestures=15000`, and with `--pictures` on this script.
- **What it did:** it exited with 101, which README.md doesn't list, and printed "The program couldn't
  write its standard output and lost 64 MB of it, so it was stopped." A caller that looks for 3
  misses it, and nothing says that the disk is full.
- A score of 61 MB exits with 3, and one of 72 MB with 101. The day above is README.md's own, at 116 MB.
  It's the same when a file reaches its size limit partway through.

### For the owner to decide
Both are deliberate, and can stop a script that an author would expect to work.
- **The glass cup's balls need pockets, though they can never reach one.** With `table trap trap` and
  `turntable empty empty`, `cup 1 glass red red red` is refused: "the turntable needs a pocket for
  each ball, and has only 2". So three balls in the glass cup leave at most five for the trick.
- **No ball can vanish from the glass cup, or appear in it.** `cup 1 glass red`, `tap 1`, `lift 1 empty`
  is refused. The ticket doesn't say so, but it follows from SPEC.md, since glass hides no trapdoor.

### What I tried
- 30,000 random short scripts, and 400 of 2,047 to 25,000 gestures, with solid spots, resets and the
  glass cup. A checker of my own replayed each printed score against the script, the safety rules and
  the summary's ticks and waits. A search of its own confirmed that each refused script is impossible.
- On those: the rows after a reset against a script that begins there, no hidden move in an honest
  shuffle, the long ones on one core and on four, and the balls in a quarter of the short ones' pictures.
- About 4,000 resets with no cup to load, for a delayed gesture, a needless move or a needless turn.
- 3,000 scripts, many with a typo, written again with tabs, comments and CRLF. Also a byte order mark,
  UTF-16, control bytes, empty input, one script twice over, and a comment of 100 MB.
- A link, a folder, slow pipes, closed and full outputs, the score piped back in, and `--play` on a
  terminal.
- 1,200 repetitive scripts of up to about 300,000 gestures, each under a second, and one of 20 million
  gestures in 11 s.

Two things that I don't count as bugs, since no real script is like them: a 200 GB file of zeros stops
the tool for want of memory, and `yes | tmp/main` reads on without reporting the mistake in line 1.
