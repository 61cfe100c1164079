// What the tests of several modules share.
import ./cards { Card }
import ./game { Entrant, Game }
import ./hand { Hand }
import ./identity { PlayerId }
import ./line { Line }
import ./typing
import ./village { Event, Village }

// The ids that a room gives to the first three who sit down.
pub const ann = PlayerId(0)
pub const bob = PlayerId(1)
pub const cy = PlayerId(2)

pub fn entrants(names: [Text]) -> List<Entrant> {
  List.filled_by(names.size, at => Entrant { id: PlayerId(at), name: names[at] })
}

pub fn new_game(players: Int, rounds: Size, seed: Int) -> Game {
  Game.new(entrants(List.filled_by(players, i => "P{i}")), rounds, seed)
}

// The miller and the quill are at the mill, the king and the ring at the spring, the queen and the
// tureen on the green, the maid and the spade in the glade, the goat, the snail and the ale in the
// jail, and the coat is in the moat.
pub fn sample_village() -> Village {
  Village.new(
    [:mill, :spring, :green, :glade, :jail, :jail],
    [:moat, :spring, :green, :glade, :jail, :mill],
  )
}

// The sample village, once these events have happened.
pub fn village_after(events: [Event]) -> Village {
  var village = sample_village()
  for event in events {
    village = village.after(event) else panic("{event} can't happen")
  }

  village
}

// The cards that a player would mean by this text.
pub fn cards_in(text: Str) -> List<Card> {
  cards.spell(typing.words_of_line(typing.plain_command(text)))
}

pub fn read_line(text: Str) -> Line { Line.of(cards_in(text)) }

// Every line that a person could type with this hand. It lays down any card that keeps the beat,
// and lets `Line.of` judge the result, so it shares nothing with the search in search.stet.
pub fn every_line(hand: Hand) -> List<Line> {
  deck = cards.all_cards().filter(card => card is not :phrase(phrase) or hand.phrases.has(phrase))
  lines_from([], deck).filter(each => hand.missing_for(each) is none)
}

fn lines_from(start: [Card], deck: [Card]) -> List<Line> {
  marks = line.marks_of(start)
  for at, mark in marks {
    if at >= 8 or mark == (if at % 2 == 0 { '/' } else { 'x' }) { return [] }
  }

  if marks.size == 8 {
    return [Line.of(start) catch _ { return [] }]
  }

  deck.filter(card => may_follow(start, card)).flat_map(card => lines_from(start + [card], deck))
}

// This only saves time. A line has two names, each just after "the" or a describer, and a verb.
fn may_follow(start: [Card], card: Card) -> Bool {
  names = start.count(each => each is :noun(_))
  is_naming = start.last() is some(last) and (last is :the or has_role(last, :describer))
  if card is :noun(_) or has_role(card, :describer) { return is_naming and names < 2 }
  not is_naming and (names == 1 or card is not :phrase(phrase) or phrase.role is not :verb(_))
}

fn has_role(card: Card, role: cards.Role) -> Bool {
  card is :phrase(phrase) and phrase.role == role
}
