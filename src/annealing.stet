// The loops that swap codewords: one to keep the allowed jump, and two to lower the harm.
import ./cooling { Schedule, Slack }
import ./draws { Draws }
import ./judge { GaveUp, Judge }
import ./layout { Layout, Swap }
import ./link { Pattern }
import ./picking { pick_swap }

// A temperature is a swap's average slack. A loop starts where it often accepts one more level of
// strain, and ends where it almost never does.
const hottest = 1.0
const coolest_for_strain = 0.1
const coolest_for_harm = 0.01

// The rough slack is rounded differently from the exact one, and this keeps it the larger.
const rounding_room = 1e-9

// Returns the codewords that it ends with, which may still have strain.
pub simd fn relieve_strain(take layout: Layout, swaps: Int, edit draws: Draws) -> List<Pattern> {
  var schedule = Schedule.new(hottest, coolest_for_strain, swaps)
  for _ in 0..swaps {
    if layout.strain == 0 { break }
    swap = pick_swap(layout, edit draws)
    if F64(layout.strain_after(swap) - layout.strain) <= schedule.next(edit draws).exact() {
      layout.apply(swap)
    }
  }

  layout.codewords
}

// Returns the least harmful codewords without strain that it passes through.
pub simd fn lower_harm<J: Judge>(edit judge: J, swaps: Int, edit draws: Draws) -> List<Pattern> {
  var best = copy judge.current_layout().codewords, least = judge.current_harm(), is_tied = false

  // The slack is a fraction of the harm, and a swap touches a smaller part of it with more levels.
  levels = F64(best.size)
  var schedule = Schedule.new(hottest / levels, coolest_for_harm / levels, swaps)
  for _ in 0..swaps {
    swap = pick_swap(judge.current_layout(), edit draws)

    // Strain uses up slack but isn't ruled out, since a tight jump leaves the layouts without any
    // on islands that no single swap connects.
    added = judge.current_layout().strain_after(swap) - judge.current_layout().strain
    slack = schedule.next(edit draws)
    if not try_swap(edit judge, swap, slack, F64(added), levels) { continue }
    if judge.current_layout().strain > 0 { continue }

    harm = judge.current_harm()
    if (harm - least).abs() < judge.margin() {
      is_tied = is_tied or best != judge.current_layout().codewords
      least = min(least, harm)
    } else if harm < least {
      best.copy_from(judge.current_layout().codewords)
      (least, is_tied) = (harm, false)
    }
  }

  if is_tied { fail GaveUp.too_close }
  best
}

// Most swaps are so bad that a rough upper limit on the slack is enough to refuse them.
inline fn try_swap<J: Judge>(
  edit judge: J,
  swap: Swap,
  slack: Slack,
  added_strain: F64,
  levels: F64,
) -> Bool {
  harm = judge.current_harm()
  most = slack.at_most() + rounding_room - added_strain * (1.0 / levels)
  if most < 0.0 or judge.rules_out(swap, harm + harm.abs() * most) { return false }
  left = slack.exact() - added_strain / levels
  left >= 0.0 and judge.decide(swap, harm + harm.abs() * left)
}

// Makes only the swaps that help, to find the gains that were too small to show through the slack.
pub simd fn polish<J: Judge>(edit judge: J, swaps: Int, edit draws: Draws) -> List<Pattern> {
  for _ in 0..swaps {
    swap = pick_swap(judge.current_layout(), edit draws)
    if judge.current_layout().strain_after(swap) > 0 { continue }
    harm = judge.current_harm()
    if not judge.rules_out(swap, harm) { _ = judge.decide(swap, harm) }
  }

  judge.current_layout().codewords
}
