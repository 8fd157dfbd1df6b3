# Notes

## Rules that must always hold
1. Every level has its own codeword, which is felt as exactly that level if it arrives undamaged.
2. No single flipped bit is felt as a level further from the one sent than the allowed jump, whether
   it's a fall or a rise. If no such table is found, none is printed.
3. The search never replaces its best accepted table with a costlier one, and a round that begins
   with acceptable tables never ends with costlier ones.
4. Without `--rounds`, the answer is that of the fewest rounds from 16 to 256 that find tables. A given
   `--rounds` is obeyed exactly.
5. A pattern that isn't a codeword is marked "hold" exactly when no level that the jump allows would
   do less harm. Otherwise it decodes to the allowed level that does least.
6. The expected harm, the worst flips and the replayed figures are those of the printed tables. The
   replay follows runs of holds to their end, and never chooses or refuses tables.
7. No single flip anywhere in a recording, held or not, leaves the wearer further out than the printed
   furthest, and one on the named line reaches it.
8. Numbers that are written in the link are used as written. A recording gives the same tables as
   writing in its report's sample counts and hold costs, where they were measured.
9. In any tables printed with `--dead-line`, level 0 is sent as the given pattern, and that pattern is
   felt as level 0.
10. A team is warned of its costs exactly when the largest written one is over 1e12 times the smallest
    above 0, and of missed levels exactly when frequencies are measured and some level has no samples.
    A warning never changes the tables, standard output or the exit code, even if it can't be written.
11. No option's value is dropped. An option that's given a value twice is refused.

## Other rules
- When actions tie for a pattern, holding wins, and then the lighter level. Their harms are compared
  as floats, so rounding can break what's a tie on paper.
- Worst flips that tie in cost are ranked by jump, and then by level and bit.
- The warning about costs comes before the one about missed levels, and each names the lightest level
  that fits. A level's costs count toward it even if its frequency is 0. "1e12 times" goes by a cost's
  decimal digits, so 2.01 and 2.01e12 get no warning, though digits past the 15th may not count.
- Input that's refused gets one error and no warning. The link is checked first, then the recording, of
  which the first wrong line is named, and then the `--dead-line` pattern.
- A link's unknown fields are refused, and so is a null, even for a number that may be left out.
- A byte-order mark at the start of a link or a recording is ignored. A recording's line is blank if it
  has only spaces, tabs and carriage returns.
- A sample's nearest level goes by all its digits, so 2.50000000000000000001 is nearer 5 than 0. A
  number of any size is a sample, even 1e999.
- The Recording table gives every `hold_cost` exactly, whether it was measured or written.
- `--c-header` may be repeated, since it takes no value.
