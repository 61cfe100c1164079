// The word cards. A card has one mark for each syllable: `/` is stressed, `x` is unstressed, and
// `?` can be either. A card that can end a line also has a rhyme sound.
import ./typing
import ./village { Being, Place, Thing }

pub type Sound = oat | ing | een | aid | ail | ill | iller

pub type Noun = being(Being) | thing(Thing) | place(Place)

// Phrases are dealt into hands. The other cards lie face up, for everyone to use.
pub type Card = the | then | noun(Noun) | phrase(Phrase)

pub type Action = go | fall | seek | summon | grab | drop | wed | jilt

// Only a verb changes the village. The others fill out the meter, and a closer also sets the rhyme.
pub type Role = verb(Action) | opener | describer | closer(Sound)

pub table Phrase   | text: Str          | marks: Str | role: Role {
  ran_to           | "ran to"           | "??"       | :verb(:go)
  crept_to         | "crept to"         | "??"       | :verb(:go)
  hurried_to       | "hurried to"       | "/x?"      | :verb(:go)
  went_marching_to | "went marching to" | "?/x?"     | :verb(:go)
  fell_in          | "fell in"          | "??"       | :verb(:fall)
  tumbled_in       | "tumbled in"       | "/x?"      | :verb(:fall)
  was_thrown_into  | "was thrown into"  | "x/??"     | :verb(:fall)
  pursued          | "pursued"          | "x/"       | :verb(:seek)
  tracked_down     | "tracked down"     | "??"       | :verb(:seek)
  found            | "found"            | "/"        | :verb(:seek)
  went_hunting_for | "went hunting for" | "?/x?"     | :verb(:seek)
  sent_for         | "sent for"         | "??"       | :verb(:summon)
  called           | "called"           | "/"        | :verb(:summon)
  picked_up        | "picked up"        | "??"       | :verb(:grab)
  stole            | "stole"            | "/"        | :verb(:grab)
  seized           | "seized"           | "/"        | :verb(:grab)
  purloined        | "purloined"        | "x/"       | :verb(:grab)
  threw_down       | "threw down"       | "??"       | :verb(:drop)
  wed              | "wed"              | "/"        | :verb(:wed)
  espoused         | "espoused"         | "x/"       | :verb(:wed)
  got_married_to   | "got married to"   | "?/x?"     | :verb(:wed)
  divorced         | "divorced"         | "x/"       | :verb(:jilt)

  alas             | "alas"             | "x/"       | :opener
  and_then         | "and then"         | "x/"       | :opener
  at_dawn          | "at dawn"          | "x/"       | :opener
  by_chance        | "by chance"        | "x/"       | :opener
  one_day          | "one day"          | "?/"       | :opener
  that_night       | "that night"       | "?/"       | :opener

  millers          | "miller's"         | "/x"       | :describer
  vicars           | "vicar's"          | "/x"       | :describer
  golden           | "golden"           | "/x"       | :describer
  muddy            | "muddy"            | "/x"       | :describer
  famous           | "famous"           | "/x"       | :describer
  haunted          | "haunted"          | "/x"       | :describer
  wretched         | "wretched"         | "/x"       | :describer
  old              | "old"              | "?"        | :describer
  poor             | "poor"             | "?"        | :describer

  by_boat          | "by boat"          | "x/"       | :closer(:oat)
  to_gloat         | "to gloat"         | "x/"       | :closer(:oat)
  in_spring        | "in spring"        | "x/"       | :closer(:ing)
  poor_thing       | "poor thing"       | "?/"       | :closer(:ing)
  unseen           | "unseen"           | "x/"       | :closer(:een)
  serene           | "serene"           | "x/"       | :closer(:een)
  afraid           | "afraid"           | "x/"       | :closer(:aid)
  unpaid           | "unpaid"           | "x/"       | :closer(:aid)
  in_hail          | "in hail"          | "x/"       | :closer(:ail)
  grown_pale       | "grown pale"       | "?/"       | :closer(:ail)
  with_skill       | "with skill"       | "x/"       | :closer(:ill)
  at_will          | "at will"          | "x/"       | :closer(:ill)
}

pub fn Noun.text(self) -> Str {
  match self {
    :being(being) => being.name
    :thing(thing) => thing.name
    :place(place) => place.name
  }
}

table noun_marks(noun: Noun) -> Str {
  :being(:miller) => "/x"
  :thing(:tureen) => "x/"
  else            => "/"
}

table noun_sound(noun: Noun) -> Sound {
  :being(:goat) or :thing(:coat) or :place(:moat)     => :oat
  :being(:king) or :thing(:ring) or :place(:spring)   => :ing
  :being(:queen) or :thing(:tureen) or :place(:green) => :een
  :being(:maid) or :thing(:spade) or :place(:glade)   => :aid
  :being(:snail) or :thing(:ale) or :place(:jail)     => :ail
  :thing(:quill) or :place(:mill)                     => :ill
  :being(:miller)                                     => :iller
}

pub fn Card.text(self) -> Str {
  match self {
    :the => "the"
    :then => "then"
    :noun(noun) => noun.text()
    :phrase(phrase) => phrase.text
  }
}

pub fn Card.marks(self) -> Str {
  match self {
    :the => "x"
    :then => "?"
    :noun(noun) => noun_marks(noun)
    :phrase(phrase) => phrase.marks
  }
}

pub fn Card.sound(self) -> Sound? {
  match self {
    :noun(noun) => noun_sound(noun)
    :phrase(phrase) => if phrase.role is :closer(sound) { sound } else { none }
    :the | :then => none
  }
}

// Two cards can end in the same word, as "spring" and "in spring" do.
pub fn Card.last_word(self) -> Str {
  claim not result.has(' ') and (@text() == result or @text().ends_with(" {result}"))

  (before, after) = @text().cut_last(' ')
  after else before
}

pub fn Card.rhymes_with(self, other: Card) -> Bool {
  // A word never counts as rhyming with itself.
  claim if @last_word() == other.last_word() { not result }

  // Any other two rhyme exactly when they're marked with the same sound.
  claim if @last_word() != other.last_word() {
    result == (@sound() is some(sound) and other.sound() == sound)
  }

  @sound() is not none and @sound() == other.sound() and @last_word() != other.last_word()
}

pub fn all_nouns() -> List<Noun> {
  Being.all.map(being => Noun.being(being))
    + Thing.all.map(thing => Noun.thing(thing))
    + Place.all.map(place => Noun.place(place))
}

pub fn all_cards() -> List<Card> {
  little: List<Card> = [:the, :then]
  little + all_nouns().map(noun => Card.noun(noun)) + Phrase.all.map(phrase => Card.phrase(phrase))
}

pub data UnknownWord { word: Text }

data Spelling { card: Card, words: List<Text> }

const spellings: List<Spelling> =
  all_cards().map(card => Spelling { card, words: typing.words_of_line(card.text()) })

// Finds the cards that spell out the words of a line. Where several cards fit, as "poor" and "poor
// thing" may, it takes the longest.
pub fn spell(words: [Text]) -> List<Card> {
  var cards = List<Card>(), at = 0
  while at < words.size {
    fitting = spellings.filter(each => words[at..].first_items(each.words.size) == each.words)
    longest = fitting.max_by(each => each.words.size) else fail UnknownWord { word: words[at] }
    cards.push(longest.card)
    at += longest.words.size
  }

  cards
}
