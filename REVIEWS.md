# Reviews

## 2027-01-09, a second review, of commit 8578f63
I looked where the review below didn't, and found no new bug. Its one bug, the exit with 101, is still
there.

### For the owner to decide
**1. A reset can delay a cup that's only crossing, which rule 12 of NOTES.md doesn't allow for.**

    table trap solid
    turntable red empty
    cup 2 empty
    slide 2 1
    lift 1 red
    slide 1 2
    slide 2 1
    tap 1
    slide 1 2
    reset

- Line 6 waits 3 ticks for the red ball to sink. Without the `reset` it doesn't wait.
- Rule 12, like the reset's ticket, lets a reset delay a gesture only to load a cup or to order the
  pockets. Here that's line 9, and the ball could have sunk during the tap, with no wait at all.
- But README.md has a reset count as a lift, and a crossing cup sink what its next lift won't show.
  That gives this wait, and a test asks for the early sinking, so I don't count it as a bug. Either
  rule 12 needs another exception, or the cup should keep its ball.
- In about 11,000 random short routines that end in a reset, 280 had a crossing as their first delayed
  gesture. One had a lift, which waited a tick longer for a ball that had been sunk in this way.

**2. An invisible character is refused with a reason that the author can't see.** The line is right.
- A byte order mark is skipped only on line 1. So joining a setup and a routine that was saved with
  one is refused on the routine's first line, even if that's a comment, and the word that's blamed
  looks empty.
- A no-break space after `lift 1 red` gives "a ball is red, blue, green or yellow, not `red `".

### What I tried
- **The reasons for refusals, and what cups take along.** I wrote a model of README.md's and NOTES.md's
  rules, and ran 40,000 short scripts and 800 of 2,049 to 22,000 gestures. All of about 5,500 refusals
  had its line and its words. In 530,000 crossings, no cup gained a ball, kept one that it shouldn't,
  or gave up one that no other cup wanted.
- **The pictures,** 610,000 of them, against the score: captions, arms, trapdoors, pockets and balls in
  tow. The audience's side never depended on anything hidden. 400 shows had the right colors on a
  terminal. The pictures of a day of 150,000 gestures take 14 s, for 1.9 GB.
- **Full machines:** 12,000 scripts of 20,000 gestures, with a reset after every few, and a third with
  no cup on a trapdoor at the reset. None panicked or was refused, and no gesture explored more than
  2,483 states. In 35,000 first lifts on machines of any size, the transfers were the fewest.
- 4,200 waits, each of which went away when taps were put before it.
- 400 long scripts written again with comments, blank lines and CRLF, half of them refused. Only the
  line numbers changed, and those were right.
- 100 long scripts with AVX2 in place of AVX-512, under valgrind. The output was the same.
- Input that breaks off with an error, which exits with 2 and prints no show. Also nonblocking pipes,
  a reader that stalls for 70 s, a script typed at a terminal, a FIFO, odd file names and signals.
- README.md's picture, and its counts of states and ticks.

Two things that I don't count as bugs. A carriage return alone doesn't end a comment, so gestures after
`# note` and a bare CR are dropped without a word, as far as the next line feed. And the pictures are
drawn from the front, so the near hand sometimes covers the far one, though they're in different lanes.

## 2027-01-09, of commit 30986af
One small bug, in how lost output is reported. I found no wrong show and no wrong refusal.

### Bugs
**1. A long score that can't be written exits with 101, and doesn't say why.**

    awk -v gestures=150000 -f test/fair_day.awk > day.cups
    tmp/main day.cups > /dev/full; echo $?

- **Right answer:** exit 3, since README.md says that the tool exits "with 3 if output is lost", and
  `cups: the output is incomplete: "standard output": the disk is full`. That's what it does with
  `gestures=15000`, and with `--pictures` on this script.
- **What it did:** it exited with 101, which README.md doesn't list, and printed "The program couldn't
  write its standard output and lost 64 MB of it, so it was stopped." A caller that looks for 3
  misses it, and nothing says that the disk is full.
- A score of 61 MB exits with 3, and one of 72 MB with 101. The day above is README.md's own, at 116 MB.
  It's the same when a file reaches its size limit partway through.

### For the owner to decide
Both are deliberate, and can stop a script that an author would expect to work.
- **The glass cup's balls need pockets, though they can never reach one.** With `table trap trap` and
  `turntable empty empty`, `cup 1 glass red red red` is refused: "the turntable needs a pocket for
  each ball, and has only 2". So three balls in the glass cup leave at most five for the trick.
- **No ball can vanish from the glass cup, or appear in it.** `cup 1 glass red`, `tap 1`, `lift 1 empty`
  is refused. The ticket doesn't say so, but it follows from SPEC.md, since glass hides no trapdoor.

### What I tried
- 30,000 random short scripts, and 400 of 2,047 to 25,000 gestures, with solid spots, resets and the
  glass cup. A checker of my own replayed each printed score against the script, the safety rules and
  the summary's ticks and waits. A search of its own confirmed that each refused script is impossible.
- On those: the rows after a reset against a script that begins there, no hidden move in an honest
  shuffle, the long ones on one core and on four, and the balls in a quarter of the short ones' pictures.
- About 4,000 resets with no cup to load, for a delayed gesture, a needless move or a needless turn.
- 3,000 scripts, many with a typo, written again with tabs, comments and CRLF. Also a byte order mark,
  UTF-16, control bytes, empty input, one script twice over, and a comment of 100 MB.
- A link, a folder, slow pipes, closed and full outputs, the score piped back in, and `--play` on a
  terminal.
- 1,200 repetitive scripts of up to about 300,000 gestures, each under a second, and one of 20 million
  gestures in 11 s.

Two things that I don't count as bugs, since no real script is like them: a 200 GB file of zeros stops
the tool for want of memory, and `yes | tmp/main` reads on without reporting the mistake in line 1.
