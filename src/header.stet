// The tables as a C header, for the firmware at each end of the link.
import ./best { Scored, is_printable }
import ./decoder { has_best_actions }
import ./link { Link }

const entries_per_line = 16

pub fn text(link: Link, found: Scored) -> Text {
  proved require is_printable(link, found) and has_best_actions(link, found.tables)

  // One past the last level stands for a hold, so a single comparison guards the use of an entry.
  hold = link.levels.size
  actions = found.tables.decode.map(action => match action {
    :feel(level) => Int(level)
    :hold => hold
  })

  """
    #pragma once
    #include <stdint.h>

    /* Send the low GENTLE_BITS bits of gentle_encode[level], and look up what arrives in
       gentle_decode. On GENTLE_HOLD, keep the previous level. */
    #define GENTLE_BITS {link.bits()}
    #define GENTLE_HOLD {hold}

    {array("gentle_encode", found.tables.encode.map(word => Int(word)))}
    {array("gentle_decode", actions)}
    """
}

fn array(name: Str, entries: [Int]) -> Text {
  item_type = if entries.all(entry => entry <= 255) { "uint8_t" } else { "uint16_t" }
  var out = "static const {item_type} {name}[{entries.size}] = \{\n"
  for line in entries.chunks(entries_per_line) {
    out.add("  {line.map(entry => "{entry}").join(", ")},\n")
  }

  out + "};\n"
}

test "an array is only as wide as its entries need" {
  expect array("a", [0, 255]) == "static const uint8_t a[2] = \{\n  0, 255,\n};\n"
  expect array("a", [0, 256]) == "static const uint16_t a[2] = \{\n  0, 256,\n};\n"
}
