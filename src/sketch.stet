// Keeps a layout's harm up to date as scorer.stet does, but with one row of risks for each pattern
// in place of a risk for every action.
//
// Each pattern has its own view (views.stet). If no outer lane is the row's least, the pattern is
// settled: that least lane is its best action of all. A swap unsettles only a handful of patterns,
// and only those are worked out afresh, in another view.
part bounds, moves

import masks
import math
import ./arrivals { Arrivals }
import ./damage
import ./layout { Layout, Swap }
import ./link { Pattern, max_bits }
import ./rows { Row, greater, lesser }
import ./views {
  Lanes, Views, firmer_lane, hold_lane, lighter_lane, outer_lanes, span, stride, view_slots,
}

// Patterns are rescored eight at a time.
pub const min_bits = 3

pub type Sketch {
  views: read Views,
  pub readonly layout: Layout,
  pub readonly harm: F64 = 0.0,
  pub readonly swaps: Int = 0,  // the number that it has made
  pub readonly work: Int = 0,   // the number of rows that it has added
  rows: List<Row>,              // each pattern's risks, in its view
  spots: List<Spot>,            // for each pattern
  vetoes: List<Vetoes>,         // for each pattern
  least: List<F64>,             // the risk of each pattern's best action
  arrivals: Arrivals,
  savings: List<Saving>,  // for each level

  // These are only used while a swap is being made.
  shifts: List<Row> = List.filled(view_slots, rows.zeros),  // a swap's factors, for each view
  unsettled: [u8; 1 << (max_bits - 3)] = [0; 1 << (max_bits - 3)],  // a bit for each pattern
} where spots.size == rows.size, vetoes.size == rows.size, least.size == rows.size

data Spot { view: u8, barred: Lanes }

// A byte for each lane, which counts the neighbors whose allowed jump rules that lane out. It
// starts from a bias, so that its top bit says whether the lane is barred.
type Vetoes = u64

const spare_bias: Vetoes = 0x7f7f_7f7f_7f7f_7f7f
const top_bits: Vetoes = 0x8080_8080_8080_8080

// A codeword is always felt as its own level, whatever its neighbors say.
fn owner_bias(lane: Int) -> Vetoes { top_bits ^ (u64(0x80) << (8 * lane)) }

// The product gathers the eight top bits into its highest byte.
inline fn barred_by(vetoes: Vetoes) -> Lanes {
  Lanes(((vetoes & top_bits) *% 0x0002_0408_1020_4081) >> 56)
}

// For each set of lanes, a 1 in the byte of each.
const one_veto_each: [Vetoes; 256] = veto_table()

fn veto_table() -> [Vetoes; 256] {
  var entries = [u64(0); 256]
  for lanes in 0..256 {
    for k in 0..8 { entries[lanes] |= u64((lanes >> k) & 1) << (8 * k) }
  }

  entries
}

inline fn without(barred: Lanes, row: Row) -> Row {
  rows.of(k => if (barred >> k) & 1 != 0 { F64.infinity() } else { row[k] })
}

// Returns none if the patterns that don't settle at first sight take more than `patience` rows.
pub fn Sketch.new(views: Views, take layout: Layout, patience: Int = Int.max_value()) -> Sketch? {
  require layout.bits >= min_bits

  patterns = views.chances.size
  var sketch = Sketch {
    views,
    arrivals: Arrivals.new(views.nibbles, layout.codewords),
    layout,
    rows: List.filled(patterns, rows.zeros),
    spots: List.filled(patterns, Spot { view: 0, barred: 0 }),
    vetoes: List.filled(patterns, spare_bias),
    least: List.filled(patterns, 0.0),
    savings: List.filled(views.shares.size, Saving { swaps: -1, groups: 0, so_far: 0.0 }),
  }

  for pattern in 0..patterns {
    sketch.settle(pattern)
    if sketch.work - (pattern + 1) * views.shares.size > patience { return none }
  }

  sketch.harm = math.sum(sketch.least)
  sketch
}

pub simd fn Sketch.apply(edit self, swap: Swap) {
  source = @layout.codewords[swap.level]
  other = @layout.sender(swap.target)
  @layout.apply(swap)
  @arrivals.set_codeword(swap.level, swap.target)
  if other != @views.no_sender() { @arrivals.set_codeword(other, source) }
  @replace_owner(source, swap.level, other)
  @replace_owner(swap.target, other, swap.level)

  arriving = @views.weights_of(swap.level)
  leaving = @views.weights_of(other)
  for view in 0..@views.count { @shifts[view] = rows.subtract(arriving[view], leaving[view]) }
  @harm = shift_rows(
    edit @rows,
    edit @least,
    edit @unsettled,
    @spots,
    @shifts,
    @views.chance_rows,
    source,
    swap.target,
  )
  @work += @rows.size
  @swaps += 1

  for first in 0..@rows.size by 64 {
    var unsettled = @unsettled.load_le64(first / 8)
    while unsettled != 0 {
      pattern = first + masks.first_set_bit(unsettled)
      unsettled = masks.clear_first_set_bit(unsettled)
      @settle(pattern)
      @harm += @least[pattern]
    }
  }
}

inline fn Sketch.bias(self, owner: Int, view: Int) -> Vetoes {
  if owner == @views.no_sender() { spare_bias } else { owner_bias(views.lane_of(view, owner)) }
}

// Returns a pattern's vetoes once one of its neighbors has a new owner.
inline fn Sketch.vetoes_after(self, pattern: Int, before: Int, after: Int) -> Vetoes {
  view = @spots[pattern].view
  @vetoes[pattern]
    + one_veto_each[@views.too_far_for(after, view)]
    - one_veto_each[@views.too_far_for(before, view)]
}

inline fn Sketch.set_vetoes(edit self, pattern: Int, vetoes: Vetoes) {
  @vetoes[pattern] = vetoes
  @spots[pattern].barred = barred_by(vetoes)
}

fn Sketch.replace_owner(edit self, word: Pattern, before: Int, after: Int) {
  view = @spots[word].view
  @set_vetoes(word, @vetoes[word] - @bias(before, view) + @bias(after, view))
  for bit in 0..@layout.bits {
    neighbor = word ^ (1 << bit)
    @set_vetoes(neighbor, @vetoes_after(neighbor, before, after))
  }
}

// Adds a swap's rank-one change to every row, and marks the patterns that it unsettles. Returns the
// harm of the rest.
simd fn shift_rows(
  edit risks: [Row],
  edit least: [F64],
  edit unsettled: [u8],
  spots: [Spot],
  shifts: [Row],
  chances: [Row],
  source: Pattern,
  target: Pattern,
) -> F64 {
  require risks.size == 8 * chances.size, least.size == risks.size, spots.size == risks.size
  require unsettled.size >= chances.size, shifts.size == view_slots

  var harm = rows.zeros
  for block in 0..chances.size {
    scales =
      rows.subtract(chances_from(chances, target, block), chances_from(chances, source, block))
    var allowed = [rows.zeros; 8]
    for at in 0..8 {
      spot = spots[8 * block + at]
      row = rows.add_scaled(risks[8 * block + at], scales[at], shifts[spot.view])
      risks[8 * block + at] = row
      allowed[at] = without(spot.barred, row)
    }

    (inner, outer) = rows.least_of_each(allowed)
    for k in 0..8 { least[8 * block + k] = inner[k] }
    harm = rows.of(k => if outer[k] < inner[k] { harm[k] } else { harm[k] + inner[k] })

    var marks = u8(0)
    for k in 0..8 {
      marks |= if outer[k] < inner[k] { u8(1) << k } else { 0 }
    }

    unsettled[block] = marks
  }

  rows.total(harm)
}

// Returns the chances that `word` turns into each of a block of eight patterns.
inline fn chances_from(chances: [Row], word: Pattern, block: Int) -> Row {
  unordered = copy chances[(word >> 3) ^ block]
  var order = [u64(0); 8]
  for k in 0..8 { order[k] = u64(k ^ word) }
  rows.of(k => unordered[Int(order[k] & 7)])
}

// Works out a pattern afresh, in a view that settles it if one can be found.
simd fn Sketch.settle(edit self, pattern: Pattern) {
  // A view that's further along has a lower lighter lane and a higher firmer one, so an outer lane
  // that's too low rules out all the views to one side.
  var view = @views.centered_on(@likely_level(pattern)), low = 0, high = @views.count - 1, step = 1
  while low <= high {
    row = @look(pattern, view)
    least = inner_least(row)
    @least[pattern] = least
    if lesser(row[lighter_lane], row[firmer_lane]) >= least { return }
    if row[lighter_lane] < least { high = view - 1 }
    if row[firmer_lane] < least { low = view + 1 }
    view = ((low + high) / 2).clamp(view - step, view + step)
    step *= 2
  }

  @least[pattern] = @least_in_any_view(pattern)
}

// Guesses a pattern's best level, as the average of the levels that turn into it.
inline fn Sketch.likely_level(self, pattern: Pattern) -> Int {
  if @layout.owner(pattern) is some(level) { return level }
  mean = @views.mean_level(@arrivals, pattern)

  // If no level is allowed, a view between the neighbors has both its outer lanes barred.
  window = @layout.window(pattern)
  (first, last) = (Int(window.start), Int(window.end) - 1)
  (mean + 0.5).to_int_clamped(min(first, last), max(first, last))
}

// Gives a pattern this view, and returns the risks of the lanes that it's allowed.
inline fn Sketch.look(edit self, pattern: Pattern, view: Int) -> Row {
  @spots[pattern].view = u8(view)
  @set_vetoes(pattern, @count_vetoes(pattern, view))
  @rows[pattern] = @fresh_row(pattern, view)
  without(@spots[pattern].barred, @rows[pattern])
}

inline fn Sketch.fresh_row(edit self, pattern: Pattern, view: Int) -> Row {
  @work += @layout.codewords.size
  @views.risks(view, @arrivals, pattern)
}

inline fn Sketch.count_vetoes(self, pattern: Pattern, view: Int) -> Vetoes {
  var vetoes = @bias(@layout.sender(pattern), view)
  for bit in 0..@layout.bits {
    neighbor = @layout.sender(pattern ^ (1 << bit))
    vetoes += one_veto_each[@views.too_far_for(neighbor, view)]
  }

  vetoes
}

// For a pattern that no one view settles, walks outward until neither outer lane could be least.
simd fn Sketch.least_in_any_view(edit self, pattern: Pattern) -> F64 {
  var least = @least[pattern]
  for (lane, step) in [(lighter_lane, -span / stride), (firmer_lane, span / stride)] {
    var view = Int(@spots[pattern].view), row = without(@spots[pattern].barred, @rows[pattern])
    while row[lane] < least {
      view = (view + step).clamp(0, @views.count - 1)
      row = without(barred_by(@count_vetoes(pattern, view)), @fresh_row(pattern, view))
      least = lesser(least, inner_least(row))
    }
  }

  least
}

inline fn inner_least(row: Row) -> F64 { rows.least(without(outer_lanes, row)) }
