// The ways that bits can flip, likeliest first, in groups that fill a vector.

// A lane that's left over has a mask of 0 and no chance.
pub data Group {
  masks: [u16; 8] = [0; 8],
  chances: [F64; 8] = [0.0; 8],
  chance_from_here: F64 = 0.0,  // of these masks and all the later ones
}

// The last group is always empty.
pub fn likeliest_first(chances: [F64], min_flips: Int) -> List<Group> {
  var masks = List.filled_by(chances.size, mask => u16(mask))
  masks.retain(mask => mask.count_ones() >= min_flips)
  masks.sort_by(mask => -chances[mask])

  var groups = List.filled(masks.size.ceil_div(8) + 1, Group {}), total = 0.0
  for rank, mask in reverse masks {
    total += chances[mask]
    edit group = groups[rank / 8]
    group.masks[rank % 8] = mask
    group.chances[rank % 8] = chances[mask]
    group.chance_from_here = total
  }

  groups
}

test "double and triple flips, in order" {
  [first, last] =
    likeliest_first([0.0, 9.0, 9.0, 1.0, 9.0, 4.0, 2.0, 8.0], 2) else panic("not two groups")
  expect first.masks == [7, 5, 6, 3, 0, 0, 0, 0] and first.chance_from_here == 15.0
  expect first.chances == [8.0, 4.0, 2.0, 1.0, 0.0, 0.0, 0.0, 0.0] and last == Group {}
}
