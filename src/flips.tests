import ./samples { even_link }

test "flips are ranked by cost, then by jump, and then in the tables' order" {
  var link = even_link(3, [0.1, 0.1], 20, hold_cost: 4.0)
  link.levels[1].costs[0] = 7.0
  tables = Tables { encode: [0b00, 0b01, 0b10], decode: [:feel(0), :feel(1), :feel(2), :hold] }
  expect worst(link, tables, 6) == [
    Flip { sent: 1, bit: 0, received: 0b00, action: :feel(0), jump: 10, cost: 7.0 },
    Flip { sent: 0, bit: 1, received: 0b10, action: :feel(2), jump: 20, cost: 4.0 },
    Flip { sent: 2, bit: 1, received: 0b00, action: :feel(0), jump: 20, cost: 4.0 },
    Flip { sent: 1, bit: 1, received: 0b11, action: :hold, jump: 0, cost: 4.0 },
    Flip { sent: 2, bit: 0, received: 0b11, action: :hold, jump: 0, cost: 4.0 },
    Flip { sent: 0, bit: 0, received: 0b01, action: :feel(1), jump: 10, cost: 1.0 },
  ]
}

test "a cost of -0 ties with 0, and corrected flips aren't listed" {
  var link = even_link(2, [0.1, 0.1], 10, hold_cost: 0.0)
  link.levels[1].costs[0] = -0.0
  tables = Tables { encode: [0b00, 0b11], decode: [:feel(0), :feel(0), :hold, :feel(1)] }
  count = each(0..5)
  ranked: List<(Int, Int)> = [(1, 1), (0, 1), (1, 0)]
  expect worst(link, tables, count).map(flip => (Int(flip.sent), flip.bit))
    == ranked.first_items(count)
}
