// Finds the lines that a hand can make, for hints and for bards. Fitting the meter is slow, so they
// first choose among sketches, and only put the one that they want into words.
import random { Rng }
import ./cards { Card, Noun, Phrase }
import ./hand { Hand }
import ./line { Line, event_of }
import ./village { Event, Village }

// ## Sketches

// A line's meaning and rhyme, before it's padded to fit the meter.
pub data Sketch { subject: Noun, verb: Phrase, object: Noun, closer: Phrase?, event: Event }

pub fn shuffled_sketches(hand: Hand, edit rng: Rng) -> List<Sketch> {
  nouns = cards.all_nouns()
  closers = optional(hand.phrases.filter(phrase => phrase.role is :closer(_)))
  var sketches = List<Sketch>()
  for verb in hand.phrases {
    :verb(action) = verb.role else continue
    for subject in nouns {
      for object in nouns {
        event = event_of(subject, action, object) else continue
        for closer in closers {
          sketches.push(Sketch { subject, verb, object, closer, event })
        }
      }
    }
  }

  rng.shuffle(edit sketches)
  sketches
}

pub fn Sketch.can_happen_in(self, village: Village) -> Bool { village.obstacle_to(@event) is none }

pub fn Sketch.answers(self, first: Line, village: Village) -> Bool {
  last_card: Card = if @closer is some(closer) { :phrase(closer) } else { :noun(@object) }
  first.last_card().rhymes_with(last_card)
    and village.after(first.event) is some(midway)
    and @can_happen_in(midway)
}

// The line that the sketch makes with this padding, if it scans with or without "then". It can't do
// both, since that's one more syllable.
fn Sketch.padded(self, padding: Padding) -> Line? {
  var sentence = copy padding.before_subject
  sentence.push(:noun(@subject))
  verb_at = sentence.size
  sentence.push(:phrase(@verb))
  sentence.extend(padding.before_object)
  sentence.push(:noun(@object))
  if @closer is some(closer) { sentence.push(:phrase(closer)) }
  Line.of(sentence) catch _ {
    sentence.insert(verb_at, :then)
    Line.of(sentence) catch _ { return none }
  }
}

pub fn Sketch.wordings(self, paddings: [Padding]) -> List<Line> {
  paddings.filter_map(padding => @padded(padding))
}

pub fn Sketch.first_wording(self, paddings: [Padding]) -> Line? {
  for padding in paddings {
    if @padded(padding) is some(line) { return line }
  }

  none
}

// ## Paddings
//
// Their order settles which line a seed gives, so changing it changes hints and bards' moves.

// The cards that fill out a sketch: an opener, each "the" and describers.
pub type Padding { before_subject: List<Card>, before_object: List<Card> }

// The describers that go before each name.
data Describers { subject: List<Card>, object: List<Card> }

// The paddings that give each name one describer at most.
pub fn simple_paddings(hand: Hand) -> List<Padding> {
  choices = optional(hand.with_role(:describer))
  placings = choices.flat_map(first => {
    choices
      .filter(second => second is none or second != first)
      .map(second => Describers { subject: as_cards(first), object: as_cards(second) })
  })

  paddings_with(placings, hand)
}

// These may give a name several describers, which is sometimes the only way to make it scan.
pub fn all_paddings(hand: Hand) -> List<Padding> {
  placings = sequences_of(hand.with_role(:describer)).flat_map(sequence => {
    List.filled_by(sequence.size + 1, split => {
      Describers { subject: sequence[..split], object: sequence[split..] }
    })
  })

  paddings_with(placings, hand)
}

fn paddings_with(placings: [Describers], hand: Hand) -> List<Padding> {
  var paddings = List<Padding>()
  for opener in optional(hand.with_role(:opener)) {
    for describers in placings {
      paddings.push(Padding {
        before_subject: as_cards(opener) + [Card.the] + describers.subject,
        before_object: [Card.the] + describers.object,
      })
    }
  }

  paddings
}

// Every way to lay down none, some or all of these phrases, in any order.
// allow(may-not-terminate): each call has fewer phrases, and a hand has only two describers.
fn sequences_of(phrases: [Phrase]) -> List<List<Card>> {
  var sequences: List<List<Card>> = [[]]
  for first in phrases {
    for rest in sequences_of(phrases.filter(phrase => phrase != first)) {
      sequences.push(as_cards(first) + rest)
    }
  }

  sequences
}

// The choices of using none of these phrases, or one.
fn optional(phrases: [Phrase]) -> List<Phrase?> {
  var choices: List<Phrase?> = [none]
  for phrase in phrases { choices.push(phrase) }
  choices
}

fn as_cards(phrase: Phrase?) -> List<Card> {
  if phrase is some(chosen) { [:phrase(chosen)] } else { [] }
}
