# Notes

## Open questions
None.

## Rules that must always hold
1. Every level has its own codeword.
2. A codeword that arrives undamaged is felt as exactly the level that was sent.
3. No single flipped bit is felt as a level further from the one sent than the allowed jump, whether
   it's a fall or a rise. If no such table is found, none is printed.
4. The search never replaces its best accepted table with a costlier one, and a round that begins
   with acceptable tables never ends with costlier ones.
5. A pattern that isn't a codeword is marked "hold" exactly when no level that the jump allows would
   do less harm. Otherwise it decodes to the allowed level that does least.
6. The expected harm and the worst flips that are printed are those of the printed tables.
7. A team is warned of its costs exactly when the largest is over 1e12 times the smallest above 0. Every
   level's `costs` and written `hold_cost` count, even if its frequency is 0. A measured one doesn't.
8. A warning never changes the tables, standard output or the exit code, even if it can't be written.
9. No single flip anywhere in a recording, held or not, leaves the wearer further out than the printed
   furthest, and one on the named line reaches it.
10. The replayed figures are those of the printed tables, with runs of holds followed to their end.
    The replay never chooses or refuses tables.
11. A recording gives the same tables as writing in its report's sample counts and hold costs, where
    they were measured, under every rule above. Numbers that are written are used as written.
12. In any tables printed with `--dead-line`, level 0 is sent as the given pattern, and that pattern is
    felt as level 0.
13. No option's value is dropped. An option that's given a value twice is refused.
14. A team is warned of missed levels exactly when frequencies are measured and some level has no samples.
15. Without `--rounds`, the answer is that of the fewest rounds from 16 to 256 that find tables, so going
    on never changes tables that 16 found. A given `--rounds` is obeyed exactly.

## Other rules
- A jump that equals the limit is allowed.
- A hold isn't a jump, and neither it nor a run of holds is limited.
- Before the first sample, and before each take of a recording, the previous level is level 0.
- The team gives each level's `frequency` and `hold_cost`, unless a recording measures them.
- A codeword has at most 12 bits, and there are at most 256 levels.
- Errors are independent. Each bit position has its own rate, the same for a 0 and a 1.
- When actions tie for a pattern, holding wins, and then the lighter level. Their harms are compared
  as floats, so rounding can break what's a tie on paper.
- The allowed jump also covers bits whose error rate is 0, and levels whose frequency is 0.
- Several flips in one sample count toward expected harm, but their jump isn't limited.
- The worst flips are ranked by cost, then by jump, and then by level and bit. How likely they are
  doesn't count. Holds are listed, and corrected flips aren't.
- Plain binary codewords are scored with their own best decode table. If they're acceptable, the
  result never costs more than they do.
- With one more bit than the levels need, tables are always found, however small the allowed jump.
- The same input and options give the same output, and more rounds never give costlier tables.
- `--c-header` may be repeated, since it takes no value.
- Patterns are printed with bit 0 on the right.
- Each warning is given once, before the search, with or without `--c-header`. The one about costs comes
  first. Input that's refused gets only its error.
- If several levels have the largest or the smallest cost, the warning names the lightest. The one about
  missed levels names the lightest of those.
- "1e12 times" goes by a cost's decimal digits, so 2.01 and 2.01e12 get no warning. Digits that a 64-bit
  float can't keep, usually those past the 15th, may not count.
- Unknown fields are refused. Pressures and the jump are below 2^32, and costs and frequencies are
  from 0 to 1e100.
- A sample's nearest level goes by all its digits, so 2.50000000000000000001 is nearer 5 than 0. A
  number of any size is a sample, even 1e999.
- A recording's line is blank if it has only spaces, tabs and carriage returns. A byte-order mark at the
  file's start is ignored, as it is in the link.
- With a recording, a `frequency` or a `hold_cost` may be left out, but not be null. Frequencies that are
  written still can't all be 0.
- The Recording table gives a written `hold_cost` exactly too. The worst flips' costs keep six digits.
- If the link and the recording are both wrong, only the link's error is given. Only the first line that
  isn't a number is named.
- `--dead-line` gives the tables that the same search gives without it, with the same bits inverted in
  every pattern. The expected harm keeps all its digits, so rounding can't lift it above plain binary's.
- A wrong `--dead-line` pattern is only reported once the link and any recording have been read without
  an error.
