import random
import ./samples { even_link }

test "a layout has its own fingerprint, whichever swaps led to it" {
  var rng = random.new(1), fingerprint = Fingerprint(0)
  var walker = Layout.new(even_link(3, [0.1; 3], 10), [0, 1, 2])
  var seen = Map<List<Pattern>, Fingerprint>()
  for _ in 0..2000 {
    swap = Swap { level: rng.below(3), target: rng.below(8) }
    fingerprint ^= change(walker, swap)
    walker.apply(swap)
    expect seen.get_or_insert(walker.codewords, fingerprint) == fingerprint
  }

  expect Set.of(seen.values()).size == seen.size
}

test "a floor is only given for its own layout, even if another shares its slot" {
  var floors = Memo.new()
  floors.put(1, 0.5)
  expect floors.floor(1) == 0.5 and floors.floor(2) == 0.0
  floors.put(2, 0.25)
  expect floors.floor(1) == 0.0 and floors.floor(2) == 0.25
}
