// A line of verse: cards that make a sentence about the village, and keep the meter.
import ./cards { Action, Card, Noun, Phrase, Role }
import ./prose { capitalized }
import ./village { Event }

pub const meter = "x/x/x/x/"

pub type Line { pub readonly cards: List<Card>, pub readonly event: Event }
  // Every line has eight syllables, and none of them fights the beat.
  claim keeps_meter(marks_of(@cards))

spec fn keeps_meter(marks: [u8]) -> Bool {
  marks.size == 8 and every i in 0..8 {
    marks[i] != if i % 2 == 0 { '/' } else { 'x' }
  }
}

// Why some cards aren't a line.
pub type Flaw =
  | misshapen
  | senseless(verb: Phrase, action: Action)
  | wrong_length(List<Card>)
  | off_beat(cards: List<Card>, syllable: Int)  // counting from 0

pub fn Line.of(cards: [Card]) -> Line {
  claim if succeeds { result.cards == cards }

  event = meaning(cards)
  marks = marks_of(cards)
  if marks.size != meter.size { fail Flaw.wrong_length(cards) }
  for syllable, mark in marks {
    if mark != '?' and mark != meter[syllable] { fail Flaw.off_beat(cards, syllable) }
  }

  Line { cards, event }
}

pub fn marks_of(cards: [Card]) -> List<u8> { cards.flat_map(card => copy card.marks().bytes) }

// The card that has to rhyme.
pub fn Line.last_card(self) -> Card { @cards.last() else panic("a line has eight syllables") }

// The cards that have to come from the player's hand.
pub fn Line.phrases(self) -> List<Phrase> {
  @cards.filter_map(card => if card is :phrase(phrase) { phrase } else { none })
}

pub fn Line.text(self) -> Text {
  var text = ""
  for at, card in @cards {
    if at > 0 {
      text.add(if has_pause(@cards[at - 1], card) { ", " } else { " " })
    }

    text.add(card.text())
  }

  capitalized(text)
}

table has_pause(before: Card, after: Card) -> Bool {
  :phrase(:alas) | _                                  => true
  _              | :phrase(:poor_thing | :grown_pale) => true
  _              | :phrase(:serene | :afraid | :unpaid | :unseen) => true
  _              | _                                  => false
}

// ## Grammar
//
//     [opener] the [describers] NOUN [then] VERB the [describers] NOUN [closer]

type Reader { cards: [Card], at: Size = 0 }

fn meaning(cards: [Card]) -> Event {
  var reader = Reader { cards }
  if reader.next_role() is some(:opener) { reader.at += 1 }
  subject = reader.read_noun()
  _ = reader.skip(:then)
  some(:phrase(verb)) = cards.get(reader.at) else fail Flaw.misshapen
  :verb(action) = verb.role else fail Flaw.misshapen
  reader.at += 1
  object = reader.read_noun()
  if reader.next_role() is some(:closer(_)) { reader.at += 1 }
  if reader.at < cards.size { fail Flaw.misshapen }
  event_of(subject, action, object) else fail Flaw.senseless(verb, action)
}

fn Reader.next_role(self) -> Role? {
  if @cards.get(@at) is some(:phrase(phrase)) { phrase.role } else { none }
}

fn Reader.skip(edit self, card: Card) -> Bool {
  is_next = @cards.get(@at) == card
  if is_next { @at += 1 }
  is_next
}

fn Reader.read_noun(edit self) -> Noun {
  if not @skip(:the) { fail Flaw.misshapen }
  while @next_role() is some(:describer) { @at += 1 }
  some(:noun(noun)) = @cards.get(@at) else fail Flaw.misshapen
  @at += 1
  noun
}

pub table event_of(subject: Noun, action: Action, object: Noun) -> Event? {
  :being(being) | :go     | :place(place) => :go(being, place)
  :being(being) | :fall   | :place(place) => :fall(being, place)
  :thing(thing) | :fall   | :place(place) => :roll(thing, place)
  :being(being) | :seek   | :being(other) => :follow(being, other)
  :being(being) | :seek   | :thing(thing) => :seek(being, thing)
  :being(being) | :summon | :being(other) => :summon(being, other)
  :being(being) | :grab   | :thing(thing) => :grab(being, thing)
  :being(being) | :drop   | :thing(thing) => :drop(being, thing)
  :being(being) | :wed    | :being(other) => :wed(being, other)
  :being(being) | :jilt   | :being(other) => :jilt(being, other)
  _             | _       | _             => none
}
