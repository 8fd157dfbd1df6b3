# Notes

## Open questions
- **Does the allowed jump limit falls as well as rises?** The spec says "above the allowed jump". It's
  read as the size of the change, in either direction, since a grip that suddenly feels light is
  squeezed harder. A jump that equals the limit is allowed.
- **Is a hold a jump?** Not here, since the wearer goes on feeling what they felt. But if the real
  pressure moved just then, the held level can be further from it than the allowed jump. That harm
  is counted by the hold's cost, and isn't limited. Nor is a run of holds. In the example, one flip
  can hold a pressure of 0 when 100 was sent, though the report's largest jump is 40. Limiting that
  would need the most that the pressure can move between samples.
- **What's held on the first sample?** There's no previous level, and the tables leave that to the
  firmware.
- **What does a hold cost?** That depends on how the signal moves, which frequencies don't tell. A
  stale sensation is taken as one more wrong sensation, so the team gives its cost for each level.
- **How tiny is a table?** A codeword has at most 12 bits, and there are at most 256 levels.
- **Are errors independent?** Each bit position has its own rate, the same for a 0 and a 1. Bursts
  aren't modeled.

## Rules that must always hold
1. Every level has its own codeword.
2. A codeword that arrives undamaged is felt as exactly the level that was sent.
3. No single flipped bit is felt as a level further from the one sent than the allowed jump. If no
   such table is found, none is printed.
4. The search never replaces its best accepted table with a costlier one, and a round that begins
   with acceptable tables never ends with costlier ones.
5. A pattern that isn't a codeword is marked "hold" exactly when no level that the jump allows would
   do less harm. Otherwise it decodes to the allowed level that does least.
6. The expected harm and the worst flips that are printed are those of the printed tables.
7. A team is warned exactly when its largest cost is over 1e12 times its smallest one above 0. Every
   level's `costs` and `hold_cost` count, even if its frequency is 0.
8. A warning never changes the tables, standard output or the exit code, even if it can't be written.

## Other rules
- When actions tie for a pattern, holding wins, and then the lighter level. Their harms are compared
  as floats, so rounding can break what's a tie on paper.
- The allowed jump also covers bits whose error rate is 0, and levels whose frequency is 0.
- Several flips in one sample count toward expected harm, but their jump isn't limited.
- The worst flips are ranked by cost, then by jump, and then by level and bit. How likely they are
  doesn't count. Holds are listed, and corrected flips aren't.
- Plain binary codewords are scored with their own best decode table. If they're acceptable, the
  result never costs more than they do.
- With one more bit than the levels need, tables are always found, however small the allowed jump.
- The same input and options give the same output, and more rounds never give costlier tables.
- Patterns are printed with bit 0 on the right.
- The warning is given once, before the search, with or without `--c-header`. Input that's refused gets
  only its error. If several levels have the largest or the smallest cost, it names the lightest.
- "1e12 times" goes by a cost's decimal digits, so 2.01 and 2.01e12 get no warning. Digits that a 64-bit
  float can't keep, usually those past the 15th, may not count.
- Unknown fields are refused. Pressures and the jump are below 2^32, and costs and frequencies are
  from 0 to 1e100.
