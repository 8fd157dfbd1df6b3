// Eight floats that are worked on as one vector. None of them is ever NaN.

pub type Row = [F64; 8]

pub const zeros: Row = [0.0; 8]

// Unlike min and max, each of these is a single instruction.
pub inline fn lesser(a: F64, b: F64) -> F64 {
  if a < b { a } else { b }
}

pub inline fn greater(a: F64, b: F64) -> F64 {
  if a > b { a } else { b }
}

pub inline fn of(lane: fn(Int) -> F64) -> Row {
  var row = zeros
  for k in 0..8 { row[k] = lane(k) }
  row
}

// The last row is filled out with zeros.
pub fn pack(numbers: [F64]) -> List<Row> {
  List.filled_by(numbers.size.ceil_div(8), at => of(k => numbers.get(8 * at + k) else 0.0))
}

pub inline fn add(a: Row, b: Row) -> Row { of(k => a[k] + b[k]) }
pub inline fn subtract(a: Row, b: Row) -> Row { of(k => a[k] - b[k]) }
pub inline fn lesser_lanes(a: Row, b: Row) -> Row { of(k => lesser(a[k], b[k])) }

pub inline fn add_scaled(row: Row, scale: F64, other: Row) -> Row {
  of(k => other[k].mul_add(scale, row[k]))
}

pub inline fn total(row: Row) -> F64 {
  fours = add(row, of(k => row[k ^ 4]))
  twos = add(fours, of(k => fours[k ^ 2]))
  twos[0] + twos[1]
}

// Returns the lesser of lanes 0 and 1 of each row, then that of lanes 2 and 3, and so on.
inline fn fold_pairs(a: Row, b: Row) -> Row {
  lesser_lanes(
    [a[0], b[0], a[2], b[2], a[4], b[4], a[6], b[6]],
    [a[1], b[1], a[3], b[3], a[5], b[5], a[7], b[7]],
  )
}

// Returns the least of `a` in the even lanes, and the least of `b` in the odd ones.
pub inline fn least_of_two(a: Row, b: Row) -> Row {
  pairs = fold_pairs(a, b)
  fours = lesser_lanes(pairs, of(k => pairs[k ^ 2]))
  lesser_lanes(fours, of(k => fours[k ^ 4]))
}

pub inline fn least(row: Row) -> F64 { least_of_two(row, row)[0] }

inline fn even_pairs(a: Row, b: Row) -> Row { [a[0], a[1], a[4], a[5], b[0], b[1], b[4], b[5]] }
inline fn odd_pairs(a: Row, b: Row) -> Row { [a[2], a[3], a[6], a[7], b[2], b[3], b[6], b[7]] }

// Returns the least of each row's first six lanes, and the least of its last two. Taking eight rows
// at once keeps every lane busy.
pub inline fn least_of_each(block: [Row; 8]) -> (Row, Row) {
  (a, b) = (fold_pairs(block[0], block[1]), fold_pairs(block[2], block[3]))
  (c, d) = (fold_pairs(block[4], block[5]), fold_pairs(block[6], block[7]))
  (even_ab, even_cd) = (even_pairs(a, b), even_pairs(c, d))
  (odd_ab, odd_cd) = (odd_pairs(a, b), odd_pairs(c, d))
  evens = lesser_lanes(even_pairs(even_ab, even_cd), odd_pairs(even_ab, even_cd))
  (lesser_lanes(evens, even_pairs(odd_ab, odd_cd)), odd_pairs(odd_ab, odd_cd))
}

test "folding rows agrees with reading them a lane at a time" (numbers: [[u8; 8]; 8]) {
  var block = [zeros; 8]
  for at in 0..8 { block[at] = of(k => F64(numbers[at][k])) }
  (first_six, last_two) = least_of_each(block)
  for at, row in block {
    expect row[..6].min() == first_six[at] and row[6..].min() == last_two[at]
    expect total(row) == row.sum()
  }
}
