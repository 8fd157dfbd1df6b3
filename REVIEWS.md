# Reviews

## 2027-01-08, at ffe8bd6
No bug was found.

### What was tried
- **Reports and headers.** 13,000 random links of up to 9 bits, half with `--dead-line`, through
  test/audit.py's checks. They had ties, levels that are never sent, rates from 0 to 1 and costs from
  1e-200 to 1e95. Another 3,400 had random recordings, through test/recordings.py's. All agreed.
- **Odd input.** Wrong patterns, options at their limits, and links that are cut short, repeat a field
  or have extreme numbers. Recordings with midpoints of 100,000 digits, huge exponents, UTF-16, bare
  carriage returns or a second byte-order mark. Pipes, a symbolic link, a folder, and full or closed
  output. Each got the right answer or a clear refusal.
- **The search.** About 400 small links against trying every assignment. The default search was within
  0.1% of the least harm on all but three, which were 3.5% to 11% above it.
- **The largest link,** in 15 shapes. Most of those with clean bits, costly holds or a short recording
  took 16 to 86 s, and the slowest 131 s, as README.md warns. An hour's recording took 3 s in all.

### For the owner to decide
README.md names each of these gaps, so none counts as a bug, but each could hurt a user.

1. **Only one dead-line pattern is safe.** With `examples/fingertip.json --dead-line 0000`, a line that's
   stuck at `1111` is felt as a pressure of 30 until it's mended. The ticket says that a dead line is
   "usually all zeros or all ones". Should a team be able to name both?
2. **Holds aren't limited, and the summary can look safer for having more of them.** Set every
   `hold_cost` in examples/fingertip.json to 0, and all 24 flips are held, under "Largest jump from a
   single flip: 0 of the 40 allowed". One flip can then leave the wearer feeling 0 when 100 was sent.
   Should that line say that it leaves holds out?
3. **A recording that doesn't suit the link gets no warning.** Give examples/unmeasured.json the samples
   0, 50, 150, 300, 600, 1000, 1000, 600, 300 and 0, which are in a unit ten times too small. Seven count
   as the firmest level, and levels 1 to 3 get a frequency of 0, so the search ignores harm to them. The
   report's sample counts show it, but `--c-header` prints none. Should levels with no samples, or
   samples far beyond the firmest level, get a warning?
4. **With no spare bit, a looser jump can fail where a tighter one works.** For test/load.py's
   `make_link(129, 8, jump)`, the default search finds tables at jumps of 8, 9 and 11 levels. At 10 it
   exits with 1, though the tables for 8 and 9 would do. The message says to search longer, and
   `--swaps 500000` finds some, but a team might add a bit that it doesn't need. Should the search go on
   by itself before it gives up?
