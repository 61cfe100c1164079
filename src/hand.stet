// A player's hand of phrases. It always has the same number of each suit, and no card twice.
import random { Rng }
import ./cards { Phrase, Role }
import ./line { Line }

pub table Suit | in_hand: Size {
  journey      | 3
  deed         | 3
  opener       | 1
  describer    | 2
  closer       | 2
}

pub fn suit_of(phrase: Phrase) -> Suit {
  match phrase.role {
    :verb(:go | :fall | :seek | :summon) => :journey
    :verb(:grab | :drop | :wed | :jilt) => :deed
    :opener => :opener
    :describer => :describer
    :closer(_) => :closer
  }
}

pub data Hand { phrases: List<Phrase> }

pub fn Hand.dealt(edit rng: Rng) -> Hand {
  var phrases = List<Phrase>()
  for suit in Suit.all {
    phrases.append(rng.sample(Phrase.all.filter(phrase => suit_of(phrase) == suit), suit.in_hand))
  }

  Hand { phrases }
}

pub fn Hand.with_role(self, role: Role) -> List<Phrase> {
  @phrases.filter(phrase => phrase.role == role)
}

// Finds a card that the line uses more often than the hand has it.
pub fn Hand.missing_for(self, line: Line) -> Phrase? {
  claim (result is none) == @covers(line)

  used = line.phrases()
  used.first_where(phrase => copies(used, phrase) > copies(@phrases, phrase))
}

pub spec fn Hand.covers(self, line: Line) -> Bool {
  every phrase in line.phrases() {
    line.phrases().count(each => each == phrase) <= @phrases.count(each => each == phrase)
  }
}

fn copies(phrases: [Phrase], phrase: Phrase) -> Int { phrases.count(each => each == phrase) }

// Replaces each card that the line used with another of its suit.
pub fn Hand.spend(edit self, line: Line, edit rng: Rng) {
  used = line.phrases()
  for phrase in used {
    position = @phrases.find(phrase) else panic("only a card in the hand is spent")
    fresh = Phrase.all.filter(each => {
      suit_of(each) == suit_of(phrase) and not @phrases.has(each) and not used.has(each)
    })

    @phrases[position] = rng.choice(fresh) else panic("each suit has cards to spare")
  }
}
