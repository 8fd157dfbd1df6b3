# Reviews

## 2027-01-08, at ffe8bd6
No bug was found.

### What was tried
- **Reports and headers.** 13,000 random links of up to 9 bits, half with `--dead-line`, through
  test/audit.py's checks. They had ties, levels that are never sent, rates from 0 to 1 and costs from
  1e-200 to 1e95. Another 3,400 had random recordings, through test/recordings.py's. All agreed.
- **Odd input.** Wrong patterns, options at their limits, and links that are cut short, repeat a field
  or have extreme numbers. Recordings with midpoints of 100,000 digits, huge exponents, UTF-16, bare
  carriage returns or a second byte-order mark. Pipes, a symbolic link, a folder, and full or closed
  output. Each got the right answer or a clear refusal.
- **The search.** About 400 small links against trying every assignment. The default search was within
  0.1% of the least harm on all but three, which were 3.5% to 11% above it.
- **The largest link,** in 15 shapes. Most of those with clean bits, costly holds or a short recording
  took 16 to 86 s, and the slowest 131 s, as README.md warns. An hour's recording took 3 s in all.

### For the owner to decide
README.md names each of these gaps, so none counts as a bug, but each could hurt a user.

1. **Only one dead-line pattern is safe.** With `examples/fingertip.json --dead-line 0000`, a line that's
   stuck at `1111` is felt as a pressure of 30 until it's mended. The ticket says that a dead line is
   "usually all zeros or all ones". Should a team be able to name both?
2. **Holds aren't limited, and the summary can look safer for having more of them.** Set every
   `hold_cost` in examples/fingertip.json to 0, and all 24 flips are held, under "Largest jump from a
   single flip: 0 of the 40 allowed". One flip can then leave the wearer feeling 0 when 100 was sent.
   Should that line say that it leaves holds out?
3. **A recording that doesn't suit the link gets no warning.** Give examples/unmeasured.json the samples
   0, 50, 150, 300, 600, 1000, 1000, 600, 300 and 0, which are in a unit ten times too small. Seven count
   as the firmest level, and levels 1 to 3 get a frequency of 0, so the search ignores harm to them. The
   report's sample counts show it, but `--c-header` prints none. Should levels with no samples, or
   samples far beyond the firmest level, get a warning?
4. **With no spare bit, a looser jump can fail where a tighter one works.** For test/load.py's
   `make_link(129, 8, jump)`, the default search finds tables at jumps of 8, 9 and 11 levels. At 10 it
   exits with 1, though the tables for 8 and 9 would do. The message says to search longer, and
   `--swaps 500000` finds some, but a team might add a bit that it doesn't need. Should the search go on
   by itself before it gives up?

## 2027-01-08, at 1d4ef6b
No bug was found. This review looked where the one above didn't.

### What was tried
- **Wide links.** 15,000 random links of 8 to 12 bits and up to 256 levels, with short searches and odd
  rates, costs and frequencies. None panicked or hung, and all their tables and flips passed
  test/audit.py's checks. In 200, the harm was under 1e-200 and its digits differed from Python's. Those
  had rates or costs so small that their products underflow.
- **The fast search.** 21,900 random links of up to 10 bits printed the same as with a build that only
  uses the full scorer. Forty short searches printed the same under valgrind, which hides AVX-512.
- **The header in a receiver.** Nine links of 2 to 256 levels, with a recording and a dead line, compiled
  as C99 and as C++. With random flips and 6 million samples each, the receiver's harm and its samples
  beyond the jump were within two standard errors of the replayed figures.
- **Known answers.** With enough clean bits hidden among noisy ones, the harm was always 0. Of 198 links
  with no spare bit that were built from acceptable tables, the default search missed 11, as in question
  4 above. `--rounds 32 --swaps 1000000` solved those.
- **One change at a time.** Scaling the costs or frequencies, or shifting the pressures, left the harm
  alone. Reversing the bits moved it by about 2% at most, and an added bit always lowered it. On eight
  links of 8 to 100 levels, 20 times the swaps lowered it by up to 13%.
- **Files and options.** A recording that's cut short, ends in NULs or is replaced during the run. The two
  files in each other's place, both on one pipe, the report piped back in, names that aren't UTF-8, and
  repeated options.

### For the owner to decide
These go on from the four above. An owner could have wanted each, or README.md names its cause.

5. **A repeated option silently drops the earlier one.** Give examples/fingertip.json the options
   `--dead-line 0000 --dead-line 1111`. It exits with 0 and no warning, and `0000` is felt as a pressure
   of 30. A team that tries this for question 1 could believe that both are safe. Likewise,
   `--recording A --recording B` measures only B, even if A doesn't exist. Should a repeat be refused?
6. **Writing in the exact average can give other tables than the recording does.** Take this link, with
   the samples 0, 10, 10 and 10:

       {"allowed_jump": 20, "bit_error_rates": [0.01, 0.01], "levels": [
         {"pressure": 0, "costs": [0, 0.3, 0.6]},
         {"pressure": 10, "costs": [0.3, 0, 0.3]},
         {"pressure": 20, "costs": [0.6, 0.3, 0]}]}

   The frequencies are 1, 3 and 0, and the hold costs are exactly 0, 0.1 and 0.6, as the report says. The
   recording gives the codewords `11`, `00` and `01`, but writing those numbers in gives `00`, `01` and
   `10`. So a sender that's built one way and a receiver that's built the other would disagree on every
   level. Writing 0.09999999999999999, which is 0.3 / 3 in floats, gives the recording's tables. Tables
   differed for 97 of about 3,400 small links with costs in tenths, always with the same printed harm.
   README.md says that rounding may rank such tables either way, but it and rule 11 of NOTES.md also
   promise the same tables. Should the report give every digit of a measured `hold_cost`, or should that
   promise be narrowed?
7. **Two fingertips' headers can't be included in one C file.** Every header defines `gentle_encode` and
   `gentle_decode`, so the compiler refuses the second. Should a team be able to choose the prefix?
