// A line of verse: cards that make a sentence about the village, and keep the meter.
import ./cards { Action, Card, Noun, Phrase, Role }
import ./prose { capitalized }
import ./village { Event }

pub const meter = "x/x/x/x/"

pub type Line { pub readonly cards: List<Card>, pub readonly event: Event }
  // Every line has eight syllables, and none of them fights the beat.
  claim keeps_meter(@cards.flat_map(card => card.marks().bytes))

  // What happens is what the cards say: the first name does the verb to the second.
  claim says(@cards, @event)

  // It ends on a card that has a rhyme sound.
  claim @cards.last() is some(card) and card.sound() is not none

spec fn keeps_meter(marks: [u8]) -> Bool {
  marks.size == 8 and every i in 0..8 {
    marks[i] != if i % 2 == 0 { '/' } else { 'x' }
  }
}

spec fn says(cards: [Card], event: Event) -> Bool {
  names_and_verbs(cards) is [:noun(subject), :phrase(verb), :noun(object)]
    and verb.role is :verb(action)
    and (subject, action, object) == sentence_for(event)
}

spec fn names_and_verbs(cards: [Card]) -> [Card] {
  cards.filter(card => card is :noun(_) or (card is :phrase(phrase) and phrase.role is :verb(_)))
}

// This goes the opposite way to `event_of`, and is kept apart from it so as to check it.
spec fn sentence_for(event: Event) -> (Noun, Action, Noun) {
  match event {
    :go(being, place) => (:being(being), :go, :place(place))
    :fall(being, place) => (:being(being), :fall, :place(place))
    :roll(thing, place) => (:thing(thing), :fall, :place(place))
    :follow(being, other) => (:being(being), :seek, :being(other))
    :summon(being, other) => (:being(being), :summon, :being(other))
    :seek(being, thing) => (:being(being), :seek, :thing(thing))
    :grab(being, thing) => (:being(being), :grab, :thing(thing))
    :drop(being, thing) => (:being(being), :drop, :thing(thing))
    :wed(being, other) => (:being(being), :wed, :being(other))
    :jilt(being, other) => (:being(being), :jilt, :being(other))
  }
}

// Why some cards aren't a line.
pub type Flaw =
  | misshapen
  | senseless(verb: Phrase, action: Action)
  | wrong_length(List<Card>)
  | off_beat(cards: List<Card>, syllable: Int)  // counting from 0

pub fn Line.of(cards: [Card]) -> Line {
  claim if succeeds { result.cards == cards }

  event = meaning(cards)
  marks = marks_of(cards)
  if marks.size != meter.size { fail Flaw.wrong_length(cards) }
  for syllable, mark in marks {
    if mark != '?' and mark != meter[syllable] { fail Flaw.off_beat(cards, syllable) }
  }

  Line { cards, event }
}

pub fn marks_of(cards: [Card]) -> List<u8> { cards.flat_map(card => copy card.marks().bytes) }

// The card that has to rhyme.
pub fn Line.last_card(self) -> Card {
  claim result == @cards[@cards.size - 1]

  @cards.last() else panic("a line has eight syllables")
}

// The cards that have to come from the player's hand.
pub fn Line.phrases(self) -> List<Phrase> {
  claim every phrase: Phrase { result.count_of(phrase) == @cards.count_of(:phrase(phrase)) }

  @cards.filter_map(card => if card is :phrase(phrase) { phrase } else { none })
}

pub fn Line.text(self) -> Text {
  var text = ""
  for at, card in @cards {
    if at > 0 {
      text.add(if has_pause(@cards[at - 1], card) { ", " } else { " " })
    }

    text.add(card.text())
  }

  capitalized(text)
}

table has_pause(before: Card, after: Card) -> Bool {
  :phrase(:alas) | _                                  => true
  _              | :phrase(:poor_thing | :grown_pale) => true
  _              | :phrase(:serene | :afraid | :unpaid | :unseen) => true
  _              | _                                  => false
}

// ## Grammar
//
//     [opener] the [describers] NOUN [then] VERB the [describers] NOUN [closer]

type Reader { cards: [Card], at: Size = 0 }

// The names and verbs that have been read so far.
spec fn Reader.gist(self) -> [Card] { names_and_verbs(@cards.first_items(@at)) }

fn meaning(cards: [Card]) -> Event {
  claim if succeeds { says(cards, result) }
  claim if succeeds { cards.last() is some(card) and card.sound() is not none }

  var reader = Reader { cards }
  if reader.next_role() is some(:opener) { reader.at += 1 }
  subject = reader.read_noun()
  _ = reader.skip(:then)
  prove reader.gist() == [:noun(subject)]
  some(:phrase(verb)) = cards.get(reader.at) else fail Flaw.misshapen
  :verb(action) = verb.role else fail Flaw.misshapen
  reader.at += 1
  prove reader.gist() == [:noun(subject), :phrase(verb)]
  object = reader.read_noun()
  prove reader.gist() == [:noun(subject), :phrase(verb), :noun(object)]
  if reader.next_role() is some(:closer(_)) { reader.at += 1 }
  prove reader.gist() == [:noun(subject), :phrase(verb), :noun(object)]
  if reader.at < cards.size { fail Flaw.misshapen }
  event_of(subject, action, object) else fail Flaw.senseless(verb, action)
}

fn Reader.next_role(self) -> Role? {
  if @cards.get(@at) is some(:phrase(phrase)) { phrase.role } else { none }
}

fn Reader.skip(edit self, card: Card) -> Bool {
  is_next = @cards.get(@at) == card
  if is_next { @at += 1 }
  is_next
}

fn Reader.read_noun(edit self) -> Noun {
  claim @cards == old @cards
  claim if succeeds {
    0 < @at <= @cards.size
      and @cards[@at - 1] == :noun(result)
      and @gist() == (old self).gist() + [:noun(result)]
  }

  if not @skip(:the) { fail Flaw.misshapen }
  while @next_role() is some(:describer) { @at += 1 }
  some(:noun(noun)) = @cards.get(@at) else fail Flaw.misshapen
  @at += 1
  noun
}

pub table event_of(subject: Noun, action: Action, object: Noun) -> Event? {
  :being(being) | :go     | :place(place) => :go(being, place)
  :being(being) | :fall   | :place(place) => :fall(being, place)
  :thing(thing) | :fall   | :place(place) => :roll(thing, place)
  :being(being) | :seek   | :being(other) => :follow(being, other)
  :being(being) | :seek   | :thing(thing) => :seek(being, thing)
  :being(being) | :summon | :being(other) => :summon(being, other)
  :being(being) | :grab   | :thing(thing) => :grab(being, thing)
  :being(being) | :drop   | :thing(thing) => :drop(being, thing)
  :being(being) | :wed    | :being(other) => :wed(being, other)
  :being(being) | :jilt   | :being(other) => :jilt(being, other)
  _             | _       | _             => none
}

// No event is left without a sentence that means it.
pub proof fn every_event_has_a_sentence(event: Event) {
  spec sentence = sentence_for(event)
  claim event_of(sentence.0, sentence.1, sentence.2) == event
}
