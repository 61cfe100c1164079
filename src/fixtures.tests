// What the tests of several modules share.
import ./cards
import ./line { Line }
import ./village { Village }

// The miller and the quill are at the mill, the king and the ring at the spring, the queen and the
// tureen on the green, the maid and the spade in the glade, the goat, the snail and the ale in the
// jail, and the coat is in the moat.
pub fn sample_village() -> Village {
  Village.new(
    [:mill, :spring, :green, :glade, :jail, :jail],
    [:moat, :spring, :green, :glade, :jail, :mill],
  )
}

pub fn read_line(text: Str) -> Line { Line.of(cards.spell(text)) }
