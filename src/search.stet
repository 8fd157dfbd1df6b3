// Looks for the tables with the least expected harm, by simulated annealing.
//
// Each round starts afresh, swaps codewords until no flip jumps too far, and then swaps them to
// lower the harm. The rounds only propose tables. It's Best that accepts them.
import parallel
import random
import ./best { Best, Scored, is_sound }
import ./decoder
import ./judge { GaveUp, Judge, QuickJudge }
import ./layout { Layout, Swap }
import ./link { Link, Pattern }
import ./scorer { Scorer }
import ./starts { Start }
import ./tables { Tables, keeps_rules }
import ./views { Views }

// Each round's tables stay in memory until its batch has been offered.
const rounds_per_batch = 256

pub data Effort {
  rounds: u16,
  swaps: u32,  // to try in each round as it lowers the harm. Its other stages are in proportion
  seed: Int,
}

// Returns none if it found no acceptable tables, which doesn't show that there are none.
pub fn run(link: Link, effort: Effort) -> Scored? {
  claim if result is some(found) { is_sound(link, found) }

  all_views = Views.new(link)
  var best = Best.new()
  best.offer(link, decoder.complete(link, starts.counting(link)))
  for first in 0..Int(effort.rounds) by rounds_per_batch {
    count = min(rounds_per_batch, effort.rounds - first)
    offer_all(
      edit best,
      link,
      parallel.filled_by(count, at => propose(link, all_views, effort, first + at)),
    )
  }

  best.kept
}

fn offer_all(edit best: Best, link: Link, proposals: [Tables]) {
  claim identical(best.kept, old best.kept) or (best.kept is some(after) and is_sound(link, after))
  claim if old best.kept is some(before) {
    best.kept is some(after) and (identical(after, before) or after.harm < before.harm)
  }

  claim every tables in proposals {
    if keeps_rules(link, tables) {
      best.kept is some(after) and not (tables.harm(link) < after.harm)
    }
  }

  for tables in proposals { best.offer(link, tables) }
}

// A round has its own random numbers, so its result doesn't depend on the number of rounds or
// cores.
fn propose(link: Link, all_views: Views, effort: Effort, round: Int) -> Tables {
  var rng = random.stream(effort.seed, round)
  var layout = Layout.new(link, Start.all[round % Start.all.size].codewords(link, edit rng))
  relieve_strain(edit layout, effort.swaps, edit rng)
  if layout.strain > 0 { return decoder.complete(link, layout.codewords) }
  rough = Stage.annealing.run(link, all_views, layout, effort.swaps, edit rng)
  polished =
    Stage.polishing.run(link, all_views, Layout.new(link, rough), effort.swaps / 8, edit rng)
  decoder.complete(link, polished)
}

type Stage = annealing | polishing

// The codewords, and the random numbers that are left, are the same whichever judge finishes.
fn Stage.run(
  self,
  link: Link,
  all_views: Views,
  layout: Layout,
  swaps: Int,
  edit rng: random.Rng,
) -> List<Pattern> {
  unused = copy rng
  @run_with(QuickJudge.new(all_views, layout), swaps, edit rng) catch _ {
    rng = unused
    @run_with(Scorer.new(link, layout), swaps, edit rng) catch _ {
      panic("a Scorer never gives up")
    }
  }
}

fn Stage.run_with<J: Judge>(
  self,
  take judge: J,
  swaps: Int,
  edit rng: random.Rng,
) -> List<Pattern> {
  match self {
    :annealing => lower_harm(edit judge, swaps, edit rng)
    :polishing => polish(edit judge, swaps, edit rng)
  }
}

fn relieve_strain(edit layout: Layout, swaps: Int, edit rng: random.Rng) {
  var schedule = Schedule.new(1.0, 0.1, swaps)
  for _ in 0..swaps {
    if layout.strain == 0 { return }
    swap = pick_swap(layout, edit rng)
    if F64(layout.strain_after(swap) - layout.strain) <= schedule.slack(edit rng) {
      layout.apply(swap)
    }
  }
}

// Returns the least harmful codewords without strain that it passes through.
fn lower_harm<J: Judge>(edit judge: J, swaps: Int, edit rng: random.Rng) -> List<Pattern> {
  var best = copy judge.current_layout().codewords, least = judge.current_harm(), is_tied = false

  // The slack is a fraction of the harm, and a swap touches a smaller part of it with more levels.
  levels = F64(best.size)
  var schedule = Schedule.new(1.0 / levels, 0.01 / levels, swaps)
  for _ in 0..swaps {
    swap = pick_swap(judge.current_layout(), edit rng)

    // Strain uses up slack but isn't ruled out, since a tight jump leaves the layouts without any
    // on islands that no single swap connects.
    added = judge.current_layout().strain_after(swap) - judge.current_layout().strain
    slack = schedule.slack(edit rng) - F64(added) / levels
    if slack < 0.0 { continue }

    limit = judge.current_harm() + judge.current_harm().abs() * slack
    if not judge.decide(swap, limit) or judge.current_layout().strain > 0 { continue }

    harm = judge.current_harm()
    if (harm - least).abs() < judge.margin() {
      is_tied = is_tied or best != judge.current_layout().codewords
      least = min(least, harm)
    } else if harm < least {
      best.copy_from(judge.current_layout().codewords)
      (least, is_tied) = (harm, false)
    }
  }

  if is_tied { fail GaveUp.too_close }
  best
}

// Makes only the swaps that help, to find the gains that were too small to show through the slack.
fn polish<J: Judge>(edit judge: J, swaps: Int, edit rng: random.Rng) -> List<Pattern> {
  for _ in 0..swaps {
    swap = pick_swap(judge.current_layout(), edit rng)
    if judge.current_layout().strain_after(swap) == 0 {
      _ = judge.decide(swap, judge.current_harm())
    }
  }

  judge.current_layout().codewords
}

// Most useful swaps keep a level near its old codeword or near a similar level's, so those are
// favored. But any swap can be picked.
fn pick_swap(layout: Layout, edit rng: random.Rng) -> Swap {
  count = layout.codewords.size
  level = rng.below(count)
  similar = layout.codewords[rng.between(max(level - 2, 0), min(level + 2, count - 1))]
  own = layout.codewords[level]
  target = match rng.below(4) {
    0 => similar
    1 => similar ^ (1 << rng.below(layout.bits))
    2 => own ^ (1 << rng.below(layout.bits)) ^ (1 << rng.below(layout.bits))
    else => own
  }

  if target != own { return Swap { level, target } }
  Swap { level, target: own ^ rng.between(1, (1 << layout.bits) - 1) }
}

// A temperature that falls by the same factor at each step.
type Schedule { temperature: F64, cooling: F64 }

fn Schedule.new(first: F64, last: F64, steps: Int) -> Schedule {
  Schedule { temperature: first, cooling: (last / first).pow(1.0 / F64(steps)) }
}

// Returns how much worse the next swap may make things, which lets a search out of a dead end.
fn Schedule.slack(edit self, edit rng: random.Rng) -> F64 {
  @temperature *= @cooling
  -@temperature * (1.0 - rng.float()).ln()
}
