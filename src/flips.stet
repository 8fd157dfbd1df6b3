// What each single flipped bit does to the sensation.
import ./link { LevelId, Link, Pattern }
import ./tables { Action, Tables, cost_of }

pub data Flip {
  sent: LevelId,
  bit: Int,
  received: Pattern,
  action: Action,
  jump: Int,  // 0 for a hold
  cost: F64,
}

pub fn Flip.is_corrected(self) -> Bool {
  claim result == (@action is :feel(felt) and felt == @sent)

  @action == :feel(u8(@sent))
}

// Whether all that it says is what happens with these tables.
spec fn is_true_of(link: Link, tables: Tables, flip: Flip) -> Bool {
  0 <= flip.bit < link.bit_error_rates.size
    and tables.encode.get(flip.sent) is some(word)
    and flip.received == word ^ (1 << flip.bit)
    and tables.decode.get(flip.received) == flip.action
    and identical(flip.cost, cost_of(link, flip.sent, flip.action))
    and match flip.action {
      :feel(id) => link.levels.get(flip.sent) is some(meant)
        and link.levels.get(id) is some(felt)
        and flip.jump == max(felt.pressure, meant.pressure) - min(felt.pressure, meant.pressure)
      :hold => flip.jump == 0
    }
}

spec fn comes_before(a: Flip, b: Flip) -> Bool {
  a.sent < b.sent or (a.sent == b.sent and a.bit < b.bit)
}

spec fn ranks_above(a: Flip, b: Flip) -> Bool {
  a.cost > b.cost
    or (a.cost == b.cost and (a.jump > b.jump or (a.jump == b.jump and comes_before(a, b))))
}

// Lists every flip of every codeword, by level and then by bit.
pub fn list(link: Link, tables: Tables) -> List<Flip> {
  claim every flip in result { is_true_of(link, tables, flip) }
  claim every j in 0..result.size {
    every i in 0..j { comes_before(result[i], result[j]) }
  }

  claim every sent in 0..tables.encode.size {
    every bit in 0..link.bit_error_rates.size {
      any flip in result { flip.sent == sent and flip.bit == bit }
    }
  }

  var flips = List<Flip>()
  for sent, word in tables.encode {
    for bit in 0..link.bits() {
      // The flips so far all come before this one, so pushing it keeps them in order.
      invariant every flip in flips {
        is_true_of(link, tables, flip)
          and (flip.sent < sent or (flip.sent == sent and flip.bit < bit))
      }

      invariant every s in 0..sent {
        every b in 0..link.bits() {
          any flip in flips { flip.sent == s and flip.bit == b }
        }
      }

      received = word ^ (1 << bit)
      action = tables.decode[received]
      jump = match action {
        :feel(felt) => link.jump(sent, felt)
        :hold => 0
      }

      flips.push(Flip { sent, bit, received, action, jump, cost: action.cost(link, sent) })
    }
  }

  flips
}

// Returns the `count` worst flips that aren't corrected, with the worst first.
pub fn worst(link: Link, tables: Tables, count: Size) -> List<Flip> {
  claim result.size <= count
  claim every flip in result { is_true_of(link, tables, flip) and not flip.is_corrected() }
  claim every j in 0..result.size {
    every i in 0..j { ranks_above(result[i], result[j]) }
  }

  // A flip that isn't corrected is only left out if the list is full of worse ones.
  claim every flip in list(link, tables) {
    flip.is_corrected()
      or (any listed in result { identical(listed, flip) })
      or (result.size == count and every listed in result { ranks_above(listed, flip) })
  }

  var wrong = list(link, tables).filter(flip => not flip.is_corrected())
  prove every j in 0..wrong.size {
    every i in 0..j { comes_before(wrong[i], wrong[j]) }
  }

  prove every flip in wrong { is_true_of(link, tables, flip) and flip.cost >= 0.0 }
  wrong.sort_by(flip => (-flip.cost, -flip.jump))
  prove every j in 0..wrong.size {
    every i in 0..j { ranks_above(wrong[i], wrong[j]) }
  }

  wrong.truncate(count)
  wrong
}
