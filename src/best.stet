// The best accepted tables so far. Whatever the search proposes has to get in through `score`.
import ./link { Link }
import ./tables { Tables, expected_harm, is_inversion, keeps_rules }

pub data Scored { tables: Tables, harm: F64 }

// Whether the tables keep the rules on this link, and the harm beside them is theirs.
pub spec fn is_sound(link: Link, scored: Scored) -> Bool {
  keeps_rules(link, scored.tables) and identical(scored.harm, expected_harm(link, scored.tables))
}

// Whether they're sound, except that the harm may have been added up before some bits were
// inverted. `inversion_keeps_harms` shows that it's then still the sum of these tables' own terms.
pub spec fn is_printable(link: Link, scored: Scored) -> Bool {
  is_sound(link, scored)
    or (keeps_rules(link, scored.tables) and any before: Scored {
      is_sound(link, before)
        and identical(scored.harm, before.harm)
        and is_inversion(
          before.tables,
          scored.tables,
          before.tables.encode[0] ^ scored.tables.encode[0],
        )
    })
}

// Whether nothing is lost by passing over `tables`: they break a rule, or what's kept costs no
// more.
pub spec fn is_no_worse(link: Link, kept: Scored?, tables: Tables) -> Bool {
  if keeps_rules(link, tables) {
    kept is some(best) and best.harm <= expected_harm(link, tables)
  }
}

// Returns the tables with their harm, or none if they break a rule.
pub fn score(link: Link, take tables: Tables) -> Scored? {
  claim (result is not none) == keeps_rules(link, old tables)
  claim if result is some(scored) { scored.tables == old tables and is_sound(link, scored) }

  if not tables.is_acceptable(link) { return none }
  harm = tables.harm(link)
  Scored { tables, harm }
}

pub type Best { pub readonly kept: Scored? }
  claim if @kept is some(scored) { scored.harm >= 0.0 }

pub fn Best.new() -> Best { Best { kept: none } }

pub fn Best.offer(edit self, link: Link, take tables: Tables) {
  // Tables that were accepted are never lost, and only give way to cheaper ones.
  claim if old @kept is some(before) {
    @kept is some(after) and (identical(after, before) or after.harm < before.harm)
  }

  // Only sound tables get in.
  claim identical(@kept, old @kept)
    or (@kept is some(after) and after.tables == old tables and is_sound(link, after))

  // Acceptable tables are only passed over for ones that cost no more.
  claim is_no_worse(link, @kept, old tables)

  offered = score(link, tables) else return
  if @kept is some(before) and not (offered.harm < before.harm) { return }
  @kept = offered
}
