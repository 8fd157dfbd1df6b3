// What each single flipped bit does to the sensation.
import ./link { LevelId, Link, Pattern }
import ./tables { Action, Tables }

pub data Flip {
  sent: LevelId,
  bit: Int,
  received: Pattern,
  action: Action,
  jump: Int,  // 0 for a hold
  cost: F64,
}

pub fn Flip.is_corrected(self) -> Bool { @action == :feel(u8(@sent)) }

// Lists every flip of every codeword, by cost and then by jump, with the worst first.
pub fn worst_first(link: Link, tables: Tables) -> List<Flip> {
  var flips = List<Flip>()
  for sent, word in tables.encode {
    for bit in 0..link.bits() {
      received = word ^ (1 << bit)
      action = tables.decode[received]
      jump = match action {
        :feel(felt) => link.jump(sent, felt)
        :hold => 0
      }

      flips.push(Flip { sent, bit, received, action, jump, cost: action.cost(link, sent) })
    }
  }

  flips.sort_by(flip => (-flip.cost, -flip.jump))
  flips
}
