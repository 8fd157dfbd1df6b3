// One round of the search with none of its shortcuts, for stages.tests to compare with.
import random
import ./decoder
import ./layout { Layout, Swap }
import ./link { Link, Pattern }
import ./scorer { Scorer }
import ./starts { Start }
import ./tables { Tables }
import ./search { Effort }

pub fn propose(link: Link, effort: Effort, round: Int) -> Tables {
  var rng = random.stream(effort.seed, round)
  var layout = Layout.new(link, Start.all[round % Start.all.size].codewords(link, edit rng))
  relieve_strain(edit layout, effort.swaps, edit rng)
  if layout.strain > 0 or harm_of(link, layout.codewords) == 0.0 {
    return decoder.complete(link, layout.codewords)
  }

  annealed = lower_harm(link, layout, effort.swaps, edit rng)
  rough = cheaper(link, layout.codewords, annealed)
  if harm_of(link, rough) == 0.0 { return decoder.complete(link, rough) }
  polished = polish(link, Layout.new(link, rough), effort.swaps / 8, edit rng)
  decoder.complete(link, cheaper(link, rough, polished))
}

fn harm_of(link: Link, words: [Pattern]) -> F64 { decoder.complete(link, words).harm(link) }

fn cheaper(link: Link, before: [Pattern], after: [Pattern]) -> List<Pattern> {
  if harm_of(link, before) < harm_of(link, after) { before } else { after }
}

fn relieve_strain(edit layout: Layout, swaps: Int, edit rng: random.Rng) {
  var schedule = Schedule.new(1.0, 0.1, swaps)
  for _ in 0..swaps {
    if layout.strain == 0 { return }
    swap = pick_swap(layout, edit rng)
    if F64(layout.strain_after(swap) - layout.strain) <= schedule.slack(edit rng) {
      layout.apply(swap)
    }
  }
}

fn lower_harm(link: Link, take layout: Layout, swaps: Int, edit rng: random.Rng) -> List<Pattern> {
  var scorer = Scorer.new(link, layout)
  var best = copy scorer.layout.codewords, least = scorer.harm

  levels = F64(best.size)
  var schedule = Schedule.new(1.0 / levels, 0.01 / levels, swaps)
  for _ in 0..swaps {
    swap = pick_swap(scorer.layout, edit rng)

    added = scorer.layout.strain_after(swap) - scorer.layout.strain
    slack = schedule.slack(edit rng) - F64(added) / levels
    if slack < 0.0 { continue }

    limit = scorer.harm + scorer.harm.abs() * slack
    if scorer.try_swap(swap, limit) and scorer.layout.strain == 0 and scorer.harm < least {
      best.copy_from(scorer.layout.codewords)
      least = scorer.harm
    }
  }

  best
}

fn polish(link: Link, take layout: Layout, swaps: Int, edit rng: random.Rng) -> List<Pattern> {
  var scorer = Scorer.new(link, layout)
  for _ in 0..swaps {
    swap = pick_swap(scorer.layout, edit rng)
    if scorer.layout.strain_after(swap) == 0 { _ = scorer.try_swap(swap, scorer.harm) }
  }

  scorer.layout.codewords
}

fn pick_swap(layout: Layout, edit rng: random.Rng) -> Swap {
  count = layout.codewords.size
  level = rng.below(count)
  similar = layout.codewords[rng.between(max(level - 2, 0), min(level + 2, count - 1))]
  own = layout.codewords[level]
  target = match rng.below(4) {
    0 => similar
    1 => similar ^ (1 << rng.below(layout.bits))
    2 => own ^ (1 << rng.below(layout.bits)) ^ (1 << rng.below(layout.bits))
    else => own
  }

  if target != own { return Swap { level, target } }
  Swap { level, target: own ^ rng.between(1, (1 << layout.bits) - 1) }
}

type Schedule { temperature: F64, cooling: F64 }

fn Schedule.new(first: F64, last: F64, steps: Int) -> Schedule {
  Schedule { temperature: first, cooling: (last / first).pow(1.0 / F64(steps)) }
}

fn Schedule.slack(edit self, edit rng: random.Rng) -> F64 {
  @temperature *= @cooling
  -@temperature * (1.0 - rng.float()).ln()
}
