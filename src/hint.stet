// Chooses the lines that a hint suggests. It's given no ending, so a hint is legal but not wise.
import random { Rng }
import ./game { WaitingLine }
import ./hand { Hand }
import ./line { Line }
import ./search
import ./village { Village }

pub data Hint { answer: (Int, Line)?, offer: Line? }

pub fn suggest(
  hand: Hand,
  village: Village,
  waiting: [WaitingLine],
  may_offer: Bool,
  seed: u64,
) -> Hint {
  var rng = random.new(seed)
  answer = answer_to(waiting, hand, village, edit rng)
  offer = if may_offer { line_to_offer(hand, village, edit rng) } else { none }
  Hint { answer, offer }
}

pub fn line_to_offer(hand: Hand, village: Village, edit rng: Rng) -> Line? {
  paddings = search.simple_paddings(hand)
  for sketch in search.shuffled_sketches(hand, edit rng) {
    if sketch.can_happen_in(village) and sketch.first_wording(paddings) is some(line) {
      return line
    }
  }

  none
}

// Returns the number of one of these lines, and an answer to it.
fn answer_to(waiting: [WaitingLine], hand: Hand, village: Village, edit rng: Rng) -> (Int, Line)? {
  // The shuffle comes first, since skipping it would change which line a seed then offers.
  sketches = search.shuffled_sketches(hand, edit rng)
  if waiting.is_empty() { return none }

  paddings = search.simple_paddings(hand)
  for sketch in sketches {
    answered = waiting.first_where(each => sketch.answers(each.signed.line, village)) else continue
    if sketch.first_wording(paddings) is some(line) { return (answered.number, line) }
  }

  none
}
