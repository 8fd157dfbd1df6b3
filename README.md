# gentle

Assigns bit patterns to a prosthetic hand's pressure levels, so that likely transmission errors cause
only small changes in sensation. It prints an encode table, a decode table that marks where to hold
the previous level, and the worst outcomes of a single flipped bit.

    stet build -o gentle
    ./gentle examples/fingertip.json
    ./gentle examples/fingertip.json --rounds 64 --swaps 200000 --seed 7 --worst 3
    ./gentle examples/fingertip.json --c-header
    ./gentle examples/fingertip.json --dead-line 0000
    ./gentle examples/unmeasured.json --recording examples/grasp.txt

The first report begins like this, and goes on to the tables:

    Expected harm per sample: 0.032836
    With plain binary codewords, which jump too far: 0.298872
    Largest jump from a single flip, holds left out: 40 of the 40 allowed
    Single flips: 6 corrected, 6 held, 12 felt as another level

Since holds are left out of the largest jump, a held level can be further from the true pressure than that.
Here, one flip can leave the wearer feeling a pressure of 0 when 100 was sent. Neither a hold nor a run
of holds is limited. To see what they do, [replay a recording](#using-a-recording).

If you write the receiver's firmware, start its previous level at level 0. That's what is felt if the
first sample is held.

It exits with 1 if it finds no acceptable tables, with 2 for a wrong option or input, and with 3 if
its output can't be written. An option that takes a value is refused if it's given twice, even with the
same value.

## Describing a link
The input is JSON, from a file or standard input, as in [examples/fingertip.json](examples/fingertip.json).

| Field | Meaning |
|-|-|
| `allowed_jump` | How far a single flip may move the felt pressure, up or down |
| `bit_error_rates` | The chance that each bit flips, lowest bit first. Flips are independent, and as likely for a 0 as for a 1. The list's length, 1 to 12, is the codewords' |
| `levels` | 1 to 256 levels, lightest first. They're numbered from 0 |
| a level's `pressure` | A whole number, in the same unit as `allowed_jump` |
| its `frequency` | How often it's sent, as a count or a share. A recording can measure it |
| its `costs` | The harm of feeling each level when this one was sent. Its own entry is 0 |
| its `hold_cost` | The harm of still feeling the previous level when this one was sent. A recording can measure it |

## Making a dead line feel like no touch
When a wire breaks or the fingertip loses power, the same pattern arrives on every sample. In the first
example's tables, `0000` is the firmest level. `--dead-line PATTERN` makes that pattern level 0's
codeword, so that it's felt as level 0:

    ./gentle examples/fingertip.json --dead-line 0000

    Encode
    level  pressure  codeword
        0         0      0000
        1         5      1010
        2        15      1110
        3        30      1011
        4        60      1101
        5       100      0101

Write PATTERN as patterns are printed, with one `0` or `1` for each of the link's bits and bit 0 on the
right. Any such pattern will do, and anything else is refused before the search. Only one pattern can be
given. The option also works with `--c-header` and `--recording`.

It adds no expected harm. The search runs as usual, and then the same bits are inverted in every pattern
of both tables, which changes no outcome's chance. The line about plain binary codewords stays as it is.

## Using a recording
`--recording FILE` measures the link by real pressures, and replays them through the tables.

    ./gentle examples/unmeasured.json --recording examples/grasp.txt

The file has one pressure on each line, in time order, written as a JSON number. Decimals and negatives
are allowed, and spaces, tabs and a carriage return around it are ignored. Blank lines separate takes,
and each take starts from level 0. A sample is sent as the level with the nearest pressure, or the
lighter of two that tie. A file with no samples is refused, and so is a line that isn't a number.

The link may then leave out these. Numbers that it does give are used as written.
- `frequency`, for all levels or for none. It's then the level's number of samples.
- `hold_cost`, for any level. It's then the average, over that level's samples, of its `costs` entry for
  the previous sample's level. A level with no samples gets the largest of its `costs`.

A level whose measured `frequency` is 0 counts for nothing in the search. So if there are any, a line on
standard error says so before the search, with or without `--c-header`:

    gentle: warning: the recording has no samples for 3 of the 6 levels, starting with level 3, so their harm is ignored. Check its unit, or write in the frequencies

A recording in the wrong unit goes unnoticed if every level still gets a sample, or if the frequencies are
written.

The summary gains three lines, and a table follows it with each level's samples and the `hold_cost` that
was used:

    Replayed harm per sample: 0.0389011
    Samples expected beyond the allowed jump: 0.00374811 of 22
    Furthest from a single flip, holds included: 100, on line 19

    Recording
    level  samples  hold_cost
        0        8        7.5
        1        2        1.5
        2        2          1
        3        4        0.5
        4        2          2
        5        4        1.5

Writing in the printed numbers, where they were measured, gives the same tables as the recording. Copy
every digit: a `hold_cost` has more than six if it needs them to read back exactly, as in
0.09999999999999999. An average that's worked out by hand, such as 0.1, may give other codewords.

The first two added lines are expectations at the link's error rates, with any number of flips and no
random draws. A hold keeps the level that was last felt, even a wrong or held one. A sample's harm is the
`costs` entry for the level that's then felt, so `hold_cost` plays no part, and a held sample can be
beyond the jump too.

The third is the furthest that one flipped bit, even one whose rate is 0, can put the felt level's
pressure from the sent one's, and the earliest line where it does. Lines count from 1, with the blank
ones. Here the hand lets go on line 19, and a hold would leave the wearer still feeling 100.

The replay only reports, and never chooses or refuses tables. With `--c-header`, only the header is
printed. On the largest link, an hour at 1,000 samples a second adds 1 to 3 s and about 10 MB.

## The search
Each round swaps codewords by simulated annealing, with every spare pattern given its best action.
A swap is rescored from the few terms that it changes (src/scorer.stet). The search can miss the best
tables, and with no spare bit it can miss acceptable ones, so more rounds and swaps may help.

Without `--rounds`, there are 16 rounds. If those find no tables, the search goes on, and answers as
`--rounds N` would for the smallest N that finds some. It gives up after 256 rounds in all. A given
`--rounds` is obeyed exactly, even if it's 16.

Rounding hides gains below about 10^-15 of the largest cost from the search. So to mark a sensation as
never wanted, give it about a million times the usual cost. With 1e18, the swaps may gain nothing, and
leave many times the harm that they could have. If the largest number among all the `costs` and
written `hold_cost`s is over 1e12 times the smallest one above 0, a line on standard error says so, and
names both with their levels. The search then runs as usual.

For speed, most swaps are refused from a lower bound, and the rest are rescored from a sketch that has
eight risks for each pattern (src/sketch.stet). If rounding could tip a decision, as when two layouts
tie, that stage of the round is repeated with the full scorer, so the tables come out the same
(src/judge.stet). That's common on a very clean link, or if some levels are very rare. The full scorer
also takes over if there are many levels, and either holding costs far more than being three levels
out, or costs don't grow with distance. It's 5 to 100 times slower, so the largest link can take over
two minutes, and it needs up to 70 MB.

These times are for the links in test/load.py, on four cores with AVX-512. With only AVX2, they're up
to twice as long.

| Levels | Bits | Search | Time | Memory |
|-|-|-|-|-|
| 16 | 6 | 32 rounds of 500,000 swaps | 0.6 s | 2.9 MB |
| 32 | 8 | the same | 1.7 s | 2.9 MB |
| 64 | 10 | the same | 5.0 s | 3.5 MB |
| 256 | 12 | the default | 1.4 s | 8.4 MB |

## What's proved
Each of these holds for every link, on any run that finishes.

- **The rules.** Tables are checked on every run before they're accepted. The check passes exactly when
  every level has its own codeword, each codeword decodes to its own level, and every single flip is
  either held or felt within the allowed jump. Only the tables that the search returns are passed on to
  be printed, and only `--dead-line` changes them on the way.
- **The best tables so far are kept.** They're only ever replaced by cheaper ones. The result costs no
  more than plain binary codewords, or the tables that any round begins or ends with, if those are
  acceptable. With the same seed and swaps, more rounds never give costlier tables. It isn't proved that
  the result is the cheapest possible, that swaps gain anything, or that a round ends with the best
  codewords that it tried.
- **Going on.** Extra rounds never change the answer if the usual ones found tables. Otherwise the tables
  are those of the fewest rounds that find some, and there are none only if no round within the limit does.
  That the numbers are 16 and 256, and that a given `--rounds` gets no extra ones, is only tested.
- **Harm.** The expected harm counts every level and every pattern that it could arrive as. Each adds the
  level's share of the samples, times the chance of that pattern, times the cost of what's then felt or
  the level's `hold_cost` (src/harm_formula.stet). It's never negative or NaN, and for acceptable tables
  it's 0 if no bit ever flips.
- **Holds.** A spare pattern, which is one that's no level's codeword, is held exactly when no level that
  the jump allows would do less harm there. Otherwise it gets the allowed level that does least, or the
  lightest of those that tie (src/best_action.stet). The plain binary tables are built the same way.
  These choices never make tables unacceptable. Only two codewords can, by being one flip apart when
  their levels are beyond the jump.
- **The worst flips.** Each one that's listed is a real, uncorrected flip, with its true jump and cost.
  They're ranked by cost, jump, level and bit, with no repeats. An uncorrected flip is only left out if
  the list is full of ones that rank above it.
- **Swaps.** A swap moves at most two levels, and leaves each level its own codeword.
- **The warnings.** A link gets one warning, before the search, exactly when its largest written cost is
  too far above its smallest one above 0. Those two costs are rightly found, each with the lightest level
  that has it (src/spread.stet). That "too far" means over 1e12 times is only tested. It gets another
  exactly when some level has a frequency of 0 that wasn't written, and those levels are rightly found
  (src/measure.stet).
- **Measuring.** Numbers that are written in the link are used as written, and all of the above holds
  with a recording too. A measured `frequency` is the level's number of samples. A measured `hold_cost`
  is never above the largest of its `costs`, but that it's the average is only tested.
- **The furthest flip.** No single flip in the recording, held or not, leaves the wearer further out than
  the figure that's given, then or later. The named line is the first sample where a flip reaches it
  (src/furthest.stet). The tables that are replayed are the ones that are printed.
- **A dead line.** With `--dead-line`, level 0 is sent as the pattern, and the pattern is felt as level 0.
  The tables still keep the rules and the choices of hold above. Their harm is the search's, apart from
  rounding, and it's the search's figure that's given. A pattern is accepted exactly when it's a `0` or
  `1` for each bit, and one that's refused gets no search or warning (src/dead_line.stet).

The proofs share these gaps:
- They start once the link and the recording's levels have been read. They end before the results are put
  into the report or the C header, so reading and printing are only tested.
- They don't show that tables are found whenever some exist, or that a run never panics. Overflow and
  indexes are checked at run time.
- Harms are 64-bit floats, added up in a fixed order. So two actions or tables whose exact harms differ
  only by rounding may be ranked either way.

## What's only tested
- Incremental scores agree with scoring afresh, apart from rounding, and no swap adds less harm than
  its lower bounds. That's tested on random links of up to 12 bits, and for the sketch, on a few with
  256 levels.
- The fast search gives exactly the tables of the plain one, which is kept in the tests, on links of up
  to 12 bits. That rests on an estimated margin for rounding, and on 64-bit hashes of layouts not
  colliding. If either failed, the search would take another path, and all that's proved above would
  still hold. Longer searches are compared with digests of the tables that the full scorer finds by
  itself (test/load.py and test/same_tables.py).
- On a set of small links, the search finds the same least harm as trying every assignment. With a bit
  to spare it finds tables, however small the jump. The number of cores doesn't change them.
- The formula for harm agrees with following each word through the link a bit at a time, and choosing
  each pattern's best action gives the least harm for the table as a whole.
- The cost warning's limit and wording, on costs of every size, and that it leaves standard output and the
  exit code alone, even if it can't be written (test/huge_costs.py).
- The same of the warning about levels with no samples, on random recordings (test/recordings.py), and
  that it comes after the cost warning.
- The replayed harm and the samples beyond the jump agree, apart from rounding, with playing every way
  that a short recording can be damaged. One test follows a run of 100,000 holds.
- Reading a recording, each sample's nearest level, and the measured `hold_cost`. test/recordings.py
  checks that the built program prints the same as with the measured numbers written in, and recomputes
  the added figures from the printed tables, on random recordings. It also recomputes those of an hour's
  replay on the largest link.
- A report's counts and hold costs read back as exactly the numbers that were used, on random recordings
  with costs of every size.
- An option that's given a value twice is refused, for each option in `--help`.
- The exit code and message for a wrong `--dead-line`, and that the option leaves the plain binary line
  alone. test/audit.py and test/recordings.py repeat their checks with random patterns.
- Reading the input, the summary's largest jump and counts of flips, and printing. test/audit.py
  recomputes every number in the built program's reports and headers, with its own arithmetic, on
  random links and one of the largest size.
