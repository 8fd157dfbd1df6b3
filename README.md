# gentle

Assigns bit patterns to a prosthetic hand's pressure levels, so that likely transmission errors cause
only small changes in sensation. It prints an encode table, a decode table that marks where to hold
the previous level, and the worst outcomes of a single flipped bit.

    stet build -o gentle
    ./gentle examples/fingertip.json
    ./gentle examples/fingertip.json --rounds 64 --swaps 200000 --seed 7 --worst 3
    ./gentle examples/fingertip.json --c-header

The first report begins like this, and goes on to the tables:

    Expected harm per sample: 0.032836
    With plain binary codewords, which jump too far: 0.298872
    Largest jump from a single flip: 40 of the 40 allowed
    Single flips: 6 corrected, 6 held, 12 felt as another level

It exits with 1 if it finds no acceptable tables, with 2 for a wrong option or input, and with 3 if
its output can't be written.

## Describing a link
The input is JSON, from a file or standard input, as in [examples/fingertip.json](examples/fingertip.json).

| Field | Meaning |
|-|-|
| `allowed_jump` | How far a single flip may move the felt pressure, up or down |
| `bit_error_rates` | The chance that each bit flips, lowest bit first. Its length, 1 to 12, is the codewords' |
| `levels` | 1 to 256 levels, lightest first. They're numbered from 0 |
| a level's `pressure` | A whole number, in the same unit as `allowed_jump` |
| its `frequency` | How often it's sent, as a count or a share |
| its `costs` | The harm of feeling each level when this one was sent. Its own entry is 0 |
| its `hold_cost` | The harm of still feeling the previous level when this one was sent. From a recording, that's the average of its `costs` for the levels that came just before it |

## The search
Each round swaps codewords by simulated annealing, with every spare pattern given its best action.
A swap is rescored from the few terms that it changes (src/scorer.stet). The search can miss the best
tables, and with no spare bit it can miss acceptable ones, so more rounds and swaps may help. Rounding
also hides gains below about 10^-15 of the largest cost from it.

For speed, most swaps are refused from a lower bound, and the rest are rescored from a sketch that has
eight risks for each pattern (src/sketch.stet). If rounding could tip a decision, as when two layouts
tie, that stage of the round is repeated with the full scorer, so the tables come out the same
(src/judge.stet). The full scorer also takes over if there are many levels, and either holding costs
far more than being three levels out, or costs don't grow with distance. It's 5 to 20 times slower,
and needs up to 70 MB.

These times are for the links in test/load.py, on four cores with AVX-512. With only AVX2, they're up
to twice as long.

| Levels | Bits | Search | Time | Memory |
|-|-|-|-|-|
| 16 | 6 | 32 rounds of 500,000 swaps | 0.6 s | 2.9 MB |
| 32 | 8 | the same | 1.7 s | 2.9 MB |
| 64 | 10 | the same | 5.0 s | 3.5 MB |
| 256 | 12 | the default | 1.4 s | 7.8 MB |

## What's proved
- Tables are checked on every run before they're accepted, and only accepted ones reach the code that
  prints them. The check is proved to pass exactly when every level has its own codeword, each
  codeword decodes to its own level, and every single flip is either held or felt within the allowed
  jump.
- The best accepted tables are only ever replaced by ones with a lower harm, and acceptable tables
  are only passed over for ones whose harm is no higher. The formula for harm is only tested.
- Given each action's harm and which levels are allowed, a pattern is held exactly when no allowed
  level does less harm, and otherwise gets an allowed level that does least. Working out those harms
  and levels, and leaving out beforehand the levels that can't beat holding, is only tested.

## What's only tested
- Incremental scores agree with scoring afresh, apart from rounding, and no swap adds less harm than
  its lower bounds.
- The fast search and decoder give exactly the tables of the plain ones, which are kept in the tests.
  That rests on an estimated margin for rounding, and on 64-bit hashes of layouts not colliding. If
  either failed, the search would take another path, and its tables would still be checked.
- On a set of small links, the search finds the same least harm as trying every assignment.
- Reading the input, ranking the flips and printing. test/audit.py recomputes what the built program's
  reports say, with its own arithmetic, on random links and one of the largest size.

Overflow and indexes are checked at run time.
