// Sums up all of a pattern's actions in one row, however many levels there are.
//
// View v has a lane for each of the levels 2v to 2v + 4, and one for holding. Its two outer lanes
// stand for all the lighter levels and all the firmer ones. They charge each sender the least that
// any of those levels would, so an outer lane's risk is never above that of a level that it stands
// for.
import math
import ./arrivals { Arrivals, NibbleChances }
import ./damage
import ./link { Level, LevelId, Link, Pattern }
import ./rows { Row, greater, lesser }

pub const span = 5    // the number of levels that have their own lanes
pub const stride = 2  // from one view's first level to the next one's

pub const hold_lane = 5
pub const lighter_lane = 6
pub const firmer_lane = 7

// A bit for each lane.
pub type Lanes = u8

pub const outer_lanes: Lanes = 1 << lighter_lane | 1 << firmer_lane

// A pattern's view is kept in a byte. A list of views that has a slot for every value of one can be
// indexed without a guard, though the later slots are never used.
pub const view_slots = 1 << 8

// Nearly all swaps of two codewords are between levels that are fewer than this many apart.
const nearby = 8

pub type Views {
  pub readonly count: Size,

  // An undamaged codeword does no harm, so as in scorer.stet, that chance is left as 0.
  pub readonly chances: List<F64>,
  pub readonly chance_rows: List<Row>,    // the same, eight to a row
  pub readonly rival_chances: List<F64>,  // the same, but 1 for a single flip or none
  pub readonly nibbles: NibbleChances,
  pub readonly any_damage: List<damage.Group>,
  pub readonly far_damage: List<damage.Group>,  // of two flips or more

  // These have an entry for each level.
  pub readonly shares: List<F64>,
  share_rows: List<Row>,         // the same, eight to a row
  heaviest: List<F64>,           // its largest weight
  spreads: List<[F64; nearby]>,  // with itself and the next few

  // Both have an entry for each view of each sender, and then zeros for a spare pattern.
  weights: List<Row>,
  too_far: List<Lanes>,
}

pub fn Views.new(link: Link) -> Views {
  count = max(link.levels.size - span, 0).ceil_div(stride) + 1
  shares = link.shares()
  var weights = List<Row>(), too_far = List<Lanes>()
  for sent, share in shares {
    weights.grow_by(count, rows.zeros)
    too_far.grow_by(count, 0)
    fill_weights(edit weights[sent * count..], link, sent, share)
    fill_too_far(edit too_far[sent * count..], link, sent)
  }

  // `risks` reads the levels in eights, and `weights_of` reads on past the last view.
  weights.grow_to(shares.size.round_up(8) * count + view_slots, rows.zeros)
  too_far.grow_by(count, 0)

  var chances = link.damage_chances()
  chances[0] = 0.0
  Views {
    count,
    rival_chances: List.filled_by(chances.size, mask => if mask & (mask - 1) == 0 {
      1.0
    } else {
      chances[mask]
    }),
    chance_rows: rows.pack(chances),
    any_damage: damage.likeliest_first(chances, 1),
    far_damage: damage.likeliest_first(chances, 2),
    chances,
    nibbles: arrivals.nibble_chances(link),
    share_rows: rows.pack(shares),
    heaviest: List.filled_by(shares.size, sent => shares[sent] * highest_cost(link.levels[sent])),
    spreads: List.filled_by(shares.size, sent => spreads_from(link.levels[sent..], shares[sent..])),
    shares,
    weights,
    too_far,
  }
}

fn spreads_from(levels: [Level], shares: [F64]) -> [F64; nearby] {
  var spreads = [0.0; nearby]
  for gap, other in levels.first_items(nearby) {
    var low = shares[0] * levels[0].hold_cost - shares[gap] * other.hold_cost, high = low
    for felt, cost in levels[0].costs {
      shift = shares[0] * cost - shares[gap] * other.costs[felt]
      (low, high) = (lesser(low, shift), greater(high, shift))
    }

    spreads[gap] = high - low
  }

  spreads
}

fn highest_cost(level: Level) -> F64 {
  var highest: F64 = level.hold_cost
  for cost in level.costs { highest = greater(highest, cost) }
  highest
}

fn fill_weights(edit weights: [Row], link: Link, sent: LevelId, share: F64) {
  costs = link.levels[sent].costs

  // A lane that stands for no level repeats the hold, so it never wins.
  weights.fill([share * link.levels[sent].hold_cost; 8])
  for view, edit row in weights {
    for lane, cost in costs[stride * view..].first_items(span) { row[lane] = share * cost }
  }

  var least = F64.infinity()
  for view in 1..weights.size {
    for cost in costs[..stride * view].last_items(stride) { least = lesser(least, cost) }
    weights[view][lighter_lane] = share * least
  }

  least = F64.infinity()
  for view in reverse 0..weights.size - 1 {
    for cost in costs[stride * view + span..].first_items(stride) { least = lesser(least, cost) }
    weights[view][firmer_lane] = share * least
  }
}

fn fill_too_far(edit too_far: [Lanes], link: Link, sent: LevelId) {
  for view, edit lanes in too_far {
    // Of an outer lane's levels, only the one that's nearest the sender needs to be tried.
    var allowed = Lanes(1 << hold_lane | 1 << lane_of(view, sent))
    for felt in max(stride * view - 1, 0)..min(stride * view + span + 1, link.levels.size) {
      if link.allows(sent, felt) { allowed |= Lanes(1 << lane_of(view, felt)) }
    }

    lanes = ~allowed
  }
}

pub fn lane_of(view: Int, level: Int) -> Int {
  lane = level - stride * view
  if lane < 0 { lighter_lane } else if lane >= span { firmer_lane } else { lane }
}

// Returns the view whose middle lane is this level or the next, as near as the ends allow.
pub fn Views.centered_on(self, level: Int) -> Int { ((level - 1) / stride).clamp(0, @count - 1) }

// The number that `Layout.sender` gives for a spare pattern. It has no weight and no allowed jump.
pub fn Views.no_sender(self) -> Int { @shares.size }

// Returns, for each view, the sender's share of the samples times each lane's cost. The slice runs
// on past the last view, to fill its slots.
pub inline fn Views.weights_of(self, sender: Int) -> [Row] {
  @weights[sender * @count..][..view_slots]
}

// Returns the lanes that have no level within the sender's allowed jump.
pub inline fn Views.too_far_for(self, sender: Int, view: Int) -> Lanes {
  @too_far[sender * @count + view]
}

// Returns at least the range, over all actions, of the difference between two senders' weights.
pub inline fn Views.spread(self, level: Int, other: Int) -> F64 {
  if other == @no_sender() { return @heaviest[level] }
  gap = (level - other).abs()
  if gap < nearby { @spreads[min(level, other)][gap] } else { @heaviest[level] + @heaviest[other] }
}

// Works out each lane's risk at a pattern afresh.
pub inline fn Views.risks(self, view: Int, senders: Arrivals, pattern: Pattern) -> Row {
  // With four sums, no addition has to wait for the one before.
  var sums = [rows.zeros; 4], at = view
  senders.each_row(pattern, (_, chances) => {
    for k in 0..8 {
      sums[k % 4] = rows.add_scaled(sums[k % 4], chances[k], @weights[at])
      at += @count
    }
  })

  rows.add(rows.add(sums[0], sums[1]), rows.add(sums[2], sums[3]))
}

// Returns the average of the levels that turn into a pattern, or NaN if none does.
pub inline fn Views.mean_level(self, senders: Arrivals, pattern: Pattern) -> F64 {
  var levels = rows.of(k => F64(k)), total = rows.zeros, moment = rows.zeros
  senders.each_row(pattern, (at, chances) => {
    shares = @share_rows[at]
    sent = rows.of(k => shares[k] * chances[k])
    total = rows.add(total, sent)
    moment = rows.of(k => sent[k].mul_add(levels[k], moment[k]))
    levels = rows.add(levels, [8.0; 8])
  })

  rows.total(moment) / rows.total(total)
}

// Estimates the root of the sum of squares of every pattern's highest risk, which sets the scale of
// rounding errors. One term is for each sender alone, and the other is for their overlaps.
pub fn Views.typical_risks(self) -> F64 {
  alone = concentration(@heaviest) * concentration(@chances)
  math.sum(@heaviest) * math.sum(@chances) * (alone + 1.0 / F64(@chances.size)).sqrt()
}

fn concentration(amounts: [F64]) -> F64 {
  total = math.sum(amounts)
  amounts.sum(amount => (amount / total) * (amount / total))
}
