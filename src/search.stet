// Finds the lines that a hand can make, for hints and for bards. Fitting the meter is slow, so they
// first choose among sketches, and only put the one that they want into words.
import random { Rng }
import ./cards { Card, Noun, Phrase }
import ./hand { Hand }
import ./line { Line, event_of }
import ./village { Event, Village }

// A line's meaning and rhyme, before it's padded to fit the meter.
pub data Sketch { subject: Noun, verb: Phrase, object: Noun, closer: Phrase?, event: Event }

pub fn shuffled_sketches(hand: Hand, edit rng: Rng) -> List<Sketch> {
  nouns = cards.all_nouns()
  closers = optional(hand.phrases.filter(phrase => phrase.role is :closer(_)))
  var sketches = List<Sketch>()
  for verb in hand.phrases {
    :verb(action) = verb.role else continue
    for subject in nouns {
      for object in nouns {
        event = event_of(subject, action, object) else continue
        for closer in closers {
          sketches.push(Sketch { subject, verb, object, closer, event })
        }
      }
    }
  }

  rng.shuffle(edit sketches)
  sketches
}

// The choices of using none of these phrases, or one.
fn optional(phrases: [Phrase]) -> List<Phrase?> {
  var choices: List<Phrase?> = [none]
  for phrase in phrases { choices.push(phrase) }
  choices
}

pub fn Sketch.can_happen_in(self, village: Village) -> Bool { village.obstacle_to(@event) is none }

pub fn Sketch.answers(self, first: Line, village: Village) -> Bool {
  last_card: Card = if @closer is some(closer) { :phrase(closer) } else { :noun(@object) }
  first.last_card().rhymes_with(last_card)
    and village.after(first.event) is some(midway)
    and @can_happen_in(midway)
}

// Tries each way to pad the sketch with an opener, describers and "then", until one scans.
pub fn Sketch.fitted(self, hand: Hand) -> Line? {
  describers = optional(hand.phrases.filter(phrase => phrase.role is :describer))
  for opener in optional(hand.phrases.filter(phrase => phrase.role is :opener)) {
    for first in describers {
      for second in describers {
        start = as_cards(opener) + noun_phrase(as_cards(first), @subject)
        end = as_cards(@verb) + noun_phrase(as_cards(second), @object) + as_cards(@closer)
        for attempt in [start + end, start + [Card.then] + end] {
          line = Line.of(attempt) catch _ { continue }
          if hand.missing_for(line) is none { return line }
        }
      }
    }
  }

  none
}

// Every line that the hand can make of the sketch. Unlike a hint, it may give a name several
// describers, which is sometimes the only way to make it scan.
pub fn Sketch.wordings(self, hand: Hand) -> List<Line> {
  sequences = sequences_of(hand.phrases.filter(phrase => phrase.role is :describer))
  var lines = List<Line>()
  for opener in optional(hand.phrases.filter(phrase => phrase.role is :opener)) {
    for describers in sequences {
      for split in 0..=describers.size {
        start = as_cards(opener) + noun_phrase(describers[..split], @subject)
        end = as_cards(@verb) + noun_phrase(describers[split..], @object) + as_cards(@closer)
        for attempt in [start + end, start + [Card.then] + end] {
          lines.push(Line.of(attempt) catch _ { continue })
        }
      }
    }
  }

  lines
}

// Every way to lay down none, some or all of these phrases, in any order.
// allow(may-not-terminate): each call has fewer phrases, and a hand has only two describers.
fn sequences_of(phrases: [Phrase]) -> List<List<Card>> {
  var sequences: List<List<Card>> = [[]]
  for first in phrases {
    for rest in sequences_of(phrases.filter(phrase => phrase != first)) {
      sequences.push(as_cards(first) + rest)
    }
  }

  sequences
}

fn noun_phrase(describers: [Card], noun: Noun) -> List<Card> {
  [Card.the] + describers + [Card.noun(noun)]
}

fn as_cards(phrase: Phrase?) -> List<Card> {
  if phrase is some(chosen) { [:phrase(chosen)] } else { [] }
}
