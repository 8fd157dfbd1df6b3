import ./samples { even_link }

test "flips are ranked by cost, then by jump, and then in the tables' order" {
  var link = even_link(3, [0.1, 0.1], 20, hold_cost: 4.0)
  link.levels[1].costs[0] = 7.0
  tables = Tables { encode: [0b00, 0b01, 0b10], decode: [:feel(0), :feel(1), :feel(2), :hold] }
  expect worst_first(link, tables) == [
    Flip { sent: 1, bit: 0, received: 0b00, action: :feel(0), jump: 10, cost: 7.0 },
    Flip { sent: 0, bit: 1, received: 0b10, action: :feel(2), jump: 20, cost: 4.0 },
    Flip { sent: 2, bit: 1, received: 0b00, action: :feel(0), jump: 20, cost: 4.0 },
    Flip { sent: 1, bit: 1, received: 0b11, action: :hold, jump: 0, cost: 4.0 },
    Flip { sent: 2, bit: 0, received: 0b11, action: :hold, jump: 0, cost: 4.0 },
    Flip { sent: 0, bit: 0, received: 0b01, action: :feel(1), jump: 10, cost: 1.0 },
  ]
}
