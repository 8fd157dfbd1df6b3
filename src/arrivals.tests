import ./samples { even_link }

test "the chances are the link's, on every width of codeword" {
  bits = each(4..=12)
  link = even_link(11, List.filled_by(bits, bit => 0.01 * F64(bit + 1)), 0)
  whole = link.damage_chances()
  codewords = List.filled_by(11, level => Pattern(level * 731 % link.pattern_count()))
  var found = List<F64>()
  Arrivals.new(nibble_chances(link), codewords)
    .each_row(codewords[9], (_, row) => found.extend(row))
  for level, word in codewords {
    expected = if level == 9 { 0.0 } else { whole[word ^ codewords[9]] }
    expect (found[level] - expected).abs() <= 1e-15 * expected
  }
}
