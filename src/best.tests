import ./decoder
import ./samples { even_link }

test "only acceptable and cheaper tables replace the best" {
  link = even_link(2, [0.1, 0.1, 0.1], 0)
  var best = Best.new()
  best.offer(link, decoder.complete(link, [0b000, 0b001]))
  expect best.kept is none

  best.offer(link, decoder.complete(link, [0b000, 0b011]))
  expect best.kept?.tables.encode == [0b000, 0b011]

  // Codewords that are further apart cost less.
  best.offer(link, decoder.complete(link, [0b000, 0b111]))
  best.offer(link, decoder.complete(link, [0b000, 0b110]))
  expect best.kept?.tables.encode == [0b000, 0b111]
}

test "cheaper tables that jump too far are refused" {
  link = even_link(2, [0.0, 0.1], 0)
  var best = Best.new()
  best.offer(link, decoder.complete(link, [0b00, 0b11]))

  // These differ only in a bit that wasn't seen to flip, so they're expected to do no harm at all.
  risky = Tables { encode: [0b00, 0b01], decode: [:feel(0), :feel(1), :feel(0), :feel(1)] }
  best.offer(link, risky)
  expect best.kept is some(kept)
    and kept.tables.encode == [0b00, 0b11]
    and kept.harm > risky.harm(link)
}
