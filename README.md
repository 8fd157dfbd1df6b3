# gentle

A prosthetic hand sends each fingertip's pressure as a few bits, with no time to send them again if one
is flipped on the way. `gentle` chooses the bits for each pressure level, so that likely errors cause
only small changes in what the wearer feels.

You describe the link: its levels, how often each is sent, how often each bit flips, and what each wrong
sensation costs. It gives you two lookup tables, one for the sender and one for the receiver. With those
tables, no single flipped bit is decoded as a level that's further off than the jump that you allow.

## A first run
Build the program, and run it on [the example link](examples/fingertip.json), which has six levels on
four bits:

    stet build -o gentle
    ./gentle examples/fingertip.json --worst 3

It prints this report:

    Expected harm per sample: 0.032836
    With plain binary codewords, which jump too far: 0.298872
    Largest jump from a single flip, holds left out: 40 of the 40 allowed
    Single flips: 6 corrected, 6 held, 12 felt as another level

    Encode
    level  pressure  codeword
        0         0      0101
        1         5      1111
        2        15      1011
        3        30      1110
        4        60      1000
        5       100      0000

    Decode
    received  felt
        0000     5
        0001  hold
        0010     4
        0011     2
        0100  hold
        0101     0
        0110     3
        0111     1
        1000     4
        1001  hold
        1010     3
        1011     2
        1100     4
        1101     0
        1110     3
        1111     1

    Worst single flips
    sent  bit  received  felt  jump  cost
       3    0      1111     1    25     9
       5    0      0001  hold     -     9
       5    2      0100  hold     -     9

### Reading the report
- **The summary** begins with the expected harm, which is the average cost of a sample, counting any
  number of flipped bits. For comparison, it gives the harm of sending each level's number in plain binary,
  with the best decode table for that. It then sums up what happens when one bit of a codeword flips.
- **Encode** gives the codeword to send for each level. Patterns are printed with bit 0 on the right.
- **Decode** gives the level to feel for each pattern that could arrive. "hold" means that it's better to
  keep the previous level.
- **Worst single flips** lists the costliest flips that aren't corrected, however likely they are. In the
  first row, level 3 is sent as `1110` and bit 0 flips. So `1111` arrives and is felt as level 1, which is
  a jump of 25 in pressure and costs 9.

### Using the tables in firmware
`--c-header` prints the same tables as a C header:

    ./gentle examples/fingertip.json --c-header > gentle.h

The sender and the receiver have to be built from the same header:

```c
#include "gentle.h"

/* The sender transmits the low GENTLE_BITS bits of this. */
unsigned codeword_for(unsigned level) { return gentle_encode[level]; }

/* The receiver starts at level 0, which is what's felt if the first sample is held. */
static unsigned felt = 0;

unsigned level_for(unsigned received) {
  unsigned entry = gentle_decode[received & ((1u << GENTLE_BITS) - 1)];
  if (entry != GENTLE_HOLD) felt = entry;
  return felt;
}
```

## Describing your link
A link is written in JSON, with these fields.

| Field | Meaning |
|-|-|
| `allowed_jump` | The most that a single flip may move the felt pressure, up or down. It covers every bit and level, even one whose rate or frequency is 0. |
| `bit_error_rates` | The chance that each bit flips, lowest bit first. A codeword has one bit for each rate. |
| `levels` | The levels, lightest first. They're numbered from 0, and each has the four fields below. |
| `pressure` | A whole number, in the same unit as `allowed_jump`, and above the previous level's. |
| `frequency` | How often the level is sent, as a count or a share. At least one level's has to be above 0. |
| `costs` | The harm of feeling each level when this one was sent. Its own entry is 0. |
| `hold_cost` | The harm of still feeling the previous level when this one was sent. |

## Options
Run it as `./gentle [options] [FILE]`. Without FILE, it reads the link from standard input.

| Option | What it does |
|-|-|
| `--c-header` | Prints the tables as C, in place of the report. |
| `--worst N` | Lists up to N of the worst single flips. The default is 10. |
| `--dead-line PATTERN` | Makes [a dead line](#making-a-dead-line-feel-like-no-touch) feel like level 0. |
| `--recording FILE` | Measures the link by [a recording](#using-a-recording), and replays that through the tables. |
| `--rounds N` | Starts the search afresh exactly N times, and keeps the best tables. Without it there are 16 rounds, and if those find no tables, the search goes on to the first round that does, up to 256 in all. |
| `--swaps N` | Tries N swaps of codewords in each round. The default is 50,000. |
| `--seed N` | Gives another search. The default is 1, and the same input and options always give the same output. |
| `--help` | Lists the options. |

An option that takes a value is refused if it's given twice. The program exits with 1 if it finds no
acceptable tables, with 2 for a wrong option or input, and with 3 if its output can't be written.

## Making a dead line feel like no touch
When a wire breaks or the fingertip loses power, the same pattern arrives on every sample. In the tables
above, `0000` is the firmest level. `--dead-line` makes the pattern that you name level 0's codeword:

    ./gentle examples/fingertip.json --dead-line 0000

The report then has these codewords:

    Encode
    level  pressure  codeword
        0         0      0000
        1         5      1010
        2        15      1110
        3        30      1011
        4        60      1101
        5       100      0101

Write one `0` or `1` for each of the link's bits, with bit 0 on the right. Any such pattern will do, and it
adds no expected harm. The search runs as usual, and then the same bits are inverted in every pattern of
both tables, which changes no outcome's chance.

## Using a recording
A recording of real pressures can measure each level's `frequency` and `hold_cost` for you, and show what
holds would do to the wearer:

    ./gentle examples/unmeasured.json --recording examples/grasp.txt

The file has one pressure on each line, in time order, written as a JSON number. Decimals and negatives
are allowed, and so are spaces around them. Blank lines separate takes, and each take starts from level 0.
A sample is sent as the level with the nearest pressure, or the lighter of two that tie. A file with no
samples is refused, and so is a line that isn't a number.

The link may then leave out these numbers. Those that it does give are used as written.
- `frequency` may be left out for all levels or for none. It's then the level's number of samples.
- `hold_cost` may be left out for any level. It's then the average, over that level's samples, of its
  `costs` entry for the previous sample's level. A level with no samples gets the largest of its `costs`.

The report gains three lines and a table:

    Replayed harm per sample: 0.0389011
    Samples expected beyond the allowed jump: 0.00374811 of 22
    Furthest from a single flip, holds included: 100, on line 19

    Recording
    level  samples  hold_cost
        0        8        7.5
        1        2        1.5
        2        2          1
        3        4        0.5
        4        2          2
        5        4        1.5

The first two lines are what to expect at the link's error rates, with any number of flips. Here a hold
keeps the level that was last felt, even a wrong one, and is charged the `costs` entry for that level.
The third is the furthest that one flipped bit can put the felt pressure from the sent level's, and the
first line of the file where it does. In this grasp the hand lets go on line 19, and a hold would leave
the wearer still feeling 100. The replay only reports, and never chooses or refuses tables.

Writing the table's numbers into the link, where they were measured, gives the same tables as the
recording. Copy every digit, since 0.1 in place of 0.09999999999999999 may give other codewords.

## Limits
**What the tables don't protect against**
- A hold isn't a jump, and neither it nor a run of holds is limited. In the first example, one flip can
  leave the wearer feeling a pressure of 0 when 100 was sent. Replay a recording to see what holds do.
- Several flips in one sample count toward the expected harm, but their jump isn't limited.
- Flips are taken to be independent, and as likely for a 0 as for a 1.
- Only one dead-line pattern can be made safe. In the example with `--dead-line 0000`, a line that's
  stuck at `1111` is felt as a pressure of 30.

**Sizes and names**
- A link has 1 to 256 levels and 1 to 12 bits. Pressures and the jump are below 2^32, and costs and
  frequencies are from 0 to 1e100.
- Every header uses the same names, so two can't be included in one C file.

**What the search can miss**
- It can miss the best tables. With one more bit than the levels need, it always finds acceptable ones,
  however small the jump, but without that bit it can miss those too. More rounds and swaps may help.
- Rounding hides gains below about 10^-15 of the largest cost. So to mark a sensation as never wanted,
  give it about a million times the usual cost, and not 1e18. You get a warning on standard error if the
  largest written cost or `hold_cost` is over 1e12 times the smallest one above 0.
- A level whose frequency is 0 counts for nothing in the expected harm. You get a warning if that's because
  the recording has no samples for it, which often means that it's in the wrong unit. A wrong unit goes
  unnoticed if every level still gets a sample, or if the frequencies are written.

**Time and memory**

These times are for the links in test/load.py, on four cores with AVX-512. With only AVX2, they're up
to twice as long.

| Levels | Bits | Search | Time | Memory |
|-|-|-|-|-|
| 16 | 6 | 32 rounds of 500,000 swaps | 0.6 s | 2.9 MB |
| 32 | 8 | the same | 1.7 s | 2.9 MB |
| 64 | 10 | the same | 5.0 s | 3.5 MB |
| 256 | 12 | the default | 1.4 s | 8.4 MB |

- Some links are 5 to 100 times slower, so the largest can take over two minutes and need up to 70 MB.
  That's common if the link is very clean or some levels are very rare. It also happens with many levels,
  if holding costs far more than being three levels out, or if costs don't grow with distance.
- On the largest link, an hour's recording at 1,000 samples a second adds 1 to 3 s and about 10 MB. That
  covers only reading and replaying it, and measured numbers can slow the search itself. On 256 levels and
  12 bits, a link that took 2 s with its own numbers took about a minute with those measured from
  simulated grasps.

## What's proved
Stet's prover shows that these hold for every link, on any run that finishes.

- **The rules are checked on every run.** Tables pass exactly when every level has its own codeword, each
  codeword decodes to its own level, and every single flip is held or felt within the allowed jump. Only
  tables that pass are handed on to be printed.
- **The best tables so far only give way to cheaper ones.** The result costs no more than plain binary
  codewords, or the tables that any round begins or ends with, if those are acceptable. More rounds never
  give costlier tables, and a search that goes on gets those of the fewest rounds that find some.
- **The expected harm counts every level and every pattern that it could arrive as.** It's never negative
  or NaN, and it's 0 if no bit ever flips.
- **A pattern that isn't a codeword gets its best action.** It's held exactly when no level that the jump
  allows would do less harm, and otherwise gets the allowed level that does least.
- **The worst flips are real and in order.** One that isn't corrected is only left out if the list is full
  of ones that rank above it.
- **A dead line's pattern is level 0's codeword, and is felt as level 0.** The tables still keep the rules
  and the best actions, and their harm is the same apart from rounding.
- **Written numbers are used as written,** and a measured `frequency` is the level's number of samples.
- **No single flip in a recording goes further than the figure that's given,** held or not, and the named
  line is the first where one reaches it.
- **Each warning is given once, before the search, exactly when it's due.** That the limit on costs is
  1e12 times is only tested.

The proofs start once the input has been read, and end before the results are put into text. They don't
show that the tables are the best possible, that tables are found whenever some exist, or that a run never
panics. Harms are 64-bit floats, so two choices whose harms differ only by rounding may be ranked either way.

## What's only tested
- **Reading and printing are tested,** including the options, the messages, the exit codes and the summary's
  figures for single flips. Scripts recompute the numbers in the built program's reports and headers with
  their own arithmetic, on random links and one of the largest size.
- **The search's quality is tested.** On a set of small links it finds the same least harm as trying every
  assignment, and with a bit to spare it finds tables. Tests also check the limits of 16 and 256 rounds,
  that a given `--rounds` is obeyed, and that the number of cores changes nothing.
- **The search's shortcuts are tested** against a plain search, whose tables they have to match exactly.
  They rest on an estimated margin for rounding, and on 64-bit hashes not colliding. If either failed, the
  search would take another path, and all that's proved above would still hold.
- **The rest of what a recording gives is tested:** each sample's nearest level, the measured `hold_cost`,
  the replayed harm, the samples beyond the jump, and that writing in the report's numbers gives the same
  tables.
- **A warning is tested to leave the output and the exit code alone,** even if it can't be written.

## Working on it
Start at src/main.stet. [NOTES.md](NOTES.md) has the rules that a change has to keep, and the top of
src/judge.stet says how the parts of the fast search fit together. These two commands run the proofs and
all the tests:

    stet prove --thorough
    stet test --thorough --scripts
