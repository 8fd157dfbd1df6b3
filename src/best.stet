// The best accepted tables so far. Whatever the search proposes has to get in through here.
import ./link { Link }
import ./tables { Tables, keeps_rules }

pub data Scored { tables: Tables, harm: F64 }

pub type Best { pub readonly kept: Scored? }

pub fn Best.new() -> Best { Best { kept: none } }

// Whether the tables keep the rules on this link, and the harm beside them is theirs.
pub spec fn is_sound(link: Link, scored: Scored) -> Bool {
  keeps_rules(link, scored.tables) and identical(scored.harm, scored.tables.harm(link))
}

pub fn Best.offer(edit self, link: Link, take tables: Tables) {
  // Tables that were accepted are never lost, and only give way to cheaper ones.
  claim if old @kept is some(before) {
    @kept is some(after) and (identical(after, before) or after.harm < before.harm)
  }

  // Only sound tables get in.
  claim identical(@kept, old @kept)
    or (@kept is some(after) and after.tables == old tables and is_sound(link, after))

  // Acceptable tables are only passed over for ones that cost no more.
  claim if keeps_rules(link, old tables) {
    @kept is some(after) and not ((old tables).harm(link) < after.harm)
  }

  if not tables.is_acceptable(link) { return }
  harm = tables.harm(link)
  if @kept is some(before) and not (harm < before.harm) { return }
  @kept = Scored { tables, harm }
}
