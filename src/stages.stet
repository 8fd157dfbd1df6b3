// One round of the search. It starts afresh, swaps codewords until no flip jumps too far, anneals
// them to lower the harm, and then polishes them.
import random
import ./annealing { lower_harm, polish, relieve_strain }
import ./decoder { has_best_actions }
import ./draws { Draws }
import ./judge { Judge, QuickJudge }
import ./layout { Layout }
import ./link { Link, Pattern }
import ./scorer { Scorer }
import ./starts { Start }
import ./tables { Tables, expected_harm, keeps_rules }
import ./views { Views }

// Polishing starts from codewords that are nearly settled, so it gets only a fraction of the swaps.
const polishing_divisor = 8

// A round has its own random numbers, so its result doesn't depend on the number of rounds or
// cores.
pub fn begin_round(link: Link, seed: Int, round: Int) -> (Tables, random.Rng) {
  var rng = random.stream(seed, round)
  codewords = Start.all[round % Start.all.size].codewords(link, edit rng)
  (decoder.complete(link, codewords), rng)
}

// Whether `after` is acceptable and no costlier than `before`, if that was acceptable.
pub spec fn loses_nothing(link: Link, before: Tables, after: Tables) -> Bool {
  if keeps_rules(link, before) {
    keeps_rules(link, after) and expected_harm(link, after) <= expected_harm(link, before)
  }
}

pub fn propose(link: Link, all_views: Views, swaps: Int, seed: Int, round: Int) -> Tables {
  claim has_best_actions(link, result)
  claim loses_nothing(link, begin_round(link, seed, round).0, result)

  (start, rng) = begin_round(link, seed, round)
  var draws = Draws.new(rng)
  relieved = if start.is_acceptable(link) {
    start
  } else {
    decoder.complete(link, relieve_strain(Layout.new(link, start.encode), swaps, edit draws))
  }

  if not relieved.is_acceptable(link) { return relieved }
  rough = Stage.annealing.improve(link, all_views, relieved, swaps, edit draws)
  Stage.polishing.improve(link, all_views, rough, swaps / polishing_divisor, edit draws)
}

type Stage = annealing | polishing

// A huge risk that comes and goes can leave the incremental scores meaningless, so what they lead
// to is scored afresh before it's kept.
fn Stage.improve(
  self,
  link: Link,
  all_views: Views,
  before: Tables,
  swaps: Int,
  edit draws: Draws,
) -> Tables {
  proved require keeps_rules(link, before) and has_best_actions(link, before)
  claim loses_nothing(link, before, result) and has_best_actions(link, result)

  harm = before.harm(link)
  if harm == 0.0 { return before }
  after = decoder.complete(link, @run(link, all_views, before.encode, swaps, edit draws))
  if after.is_acceptable(link) and after.harm(link) <= harm { after } else { before }
}

// The codewords, and the random numbers that are left, are the same whichever judge finishes.
fn Stage.run(
  self,
  link: Link,
  all_views: Views,
  start: [Pattern],
  swaps: Int,
  edit draws: Draws,
) -> List<Pattern> {
  unused = copy draws
  @run_with(QuickJudge.new(all_views, Layout.new(link, start)), swaps, edit draws) catch _ {
    draws = unused
    @run_with(Scorer.new(link, Layout.new(link, start)), swaps, edit draws) catch _ {
      panic("a Scorer never gives up")
    }
  }
}

fn Stage.run_with<J: Judge>(self, take judge: J, swaps: Int, edit draws: Draws) -> List<Pattern> {
  match self {
    :annealing => lower_harm(edit judge, swaps, edit draws)
    :polishing => polish(edit judge, swaps, edit draws)
  }
}
