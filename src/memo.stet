// Remembers a lower bound on the harm of layouts that were tried lately. As a search cools, it
// keeps returning to a few layouts and trying the same swaps on them.
import ./layout { Layout, Swap }
import ./link { Pattern, max_bits }

// The entries take 32 KB, so that they can stay in a processor's cache.
const slot_bits = 11

// A 64-bit hash of how a layout differs from the one that the search began with.
pub type Fingerprint = u64

data Entry { layout: Fingerprint, floor: F64 }

pub type Memo { entries: List<Entry> } where entries.size == 1 << slot_bits

// No harm is below 0, so that's a floor for any layout.
pub fn Memo.new() -> Memo {
  Memo { entries: List.filled(1 << slot_bits, Entry { layout: 0, floor: 0.0 }) }
}

pub inline fn Memo.floor(self, layout: Fingerprint) -> F64 {
  entry = @entries[slot(layout)]
  if entry.layout == layout { entry.floor } else { 0.0 }
}

pub inline fn Memo.put(edit self, layout: Fingerprint, floor: F64) {
  @entries[slot(layout)] = Entry { layout, floor }
}

inline fn slot(layout: Fingerprint) -> Int { Int(layout >> (64 - slot_bits)) }

// Returns the bits of the fingerprint that a swap flips.
pub inline fn change(before: Layout, swap: Swap) -> Fingerprint {
  source = before.codewords[swap.level]
  other = before.sender(swap.target)
  mark(swap.level, source)
    ^ mark(swap.level, swap.target)
    ^ mark(other, source)
    ^ mark(other, swap.target)
}

// Hashes a pattern and its sender, with SplitMix64's multipliers. Adding 1 keeps level 0 at
// pattern 0 from hashing to 0.
inline fn mark(sender: Int, word: Pattern) -> Fingerprint {
  mixed = u64((sender << max_bits | word) + 1) *% 0xbf58_476d_1ce4_e5b9
  (mixed ^ (mixed >> 29)) *% 0x94d0_49bb_1331_11eb
}
