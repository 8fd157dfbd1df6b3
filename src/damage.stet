// The ways that two or more bits can flip, likeliest first.

// The last group is filled out with masks of 0 that have no chance.
pub data Group {
  masks: [u16; 4],
  chances: [F64; 4],
  chance_from_here: F64,  // of these masks and all the later ones
}

pub fn likeliest_first(chances: [F64]) -> List<Group> {
  var masks = List.filled_by(chances.size, mask => u16(mask))
  masks.retain(mask => mask.count_ones() >= 2)
  masks.sort_by(mask => -chances[mask])

  var groups = List<Group>(), total = 0.0
  for index in reverse 0..masks.size.ceil_div(4) {
    var group = Group { masks: [0; 4], chances: [0.0; 4], chance_from_here: 0.0 }
    for at, mask in masks[4 * index..].first_items(4) {
      group.masks[at] = mask
      group.chances[at] = chances[mask]
      total += chances[mask]
    }

    group.chance_from_here = total
    groups.push(group)
  }

  groups.reverse()
  groups
}

expect likeliest_first([0.0, 9.0, 9.0, 1.0, 9.0, 4.0, 2.0, 8.0])
  == [Group { masks: [7, 5, 6, 3], chances: [8.0, 4.0, 2.0, 1.0], chance_from_here: 15.0 }]
