import ./fixtures { cards_in }

fn card(text: Str) -> Card {
  [only] = cards_in(text) else panic("{text} isn't one card")
  only
}

fn rhyme(a: Str, b: Str) -> Bool { card(a).rhymes_with(card(b)) }

expect rhyme("goat", "moat") and rhyme("jail", "ale") and rhyme("unseen", "tureen")
expect not rhyme("goat", "king") and not rhyme("the", "then") and not rhyme("miller", "mill")

// These lists are written from how the words sound and what they mean, and not from the deck's
// tables, so that a slip in one shows up against the other. A new card has to be added here too.
const rhyme_families: List<(Text, List<Text>)> = [
  ("oat", ["boat", "coat", "gloat", "goat", "moat"]),
  ("ing", ["king", "ring", "spring", "thing"]),
  ("een", ["green", "queen", "serene", "tureen", "unseen"]),
  ("aid", ["afraid", "glade", "maid", "spade", "unpaid"]),
  ("ail", ["ale", "hail", "jail", "pale", "snail"]),
  ("ill", ["mill", "quill", "skill", "will"]),
  ("iller", ["miller"]),
]

table verbs_meaning(action: Action) -> Str {
  :go     => "crept to, hurried to, ran to, went marching to"
  :fall   => "fell in, tumbled in, was thrown into"
  :seek   => "found, pursued, tracked down, went hunting for"
  :summon => "called, sent for"
  :grab   => "picked up, purloined, seized, stole"
  :drop   => "threw down"
  :wed    => "espoused, got married to, wed"
  :jilt   => "divorced"
}

const stresses: List<(Text, Text)> = [
  ("x", "the"),
  ("?", "old, poor, then"),
  ("/", "ale, called, coat, found, glade, goat, green, jail, king, maid, mill, moat, queen"),
  ("/", "quill, ring, seized, snail, spade, spring, stole, wed"),
  ("/x", "famous, golden, haunted, miller, miller's, muddy, vicar's, wretched"),
  ("x/", "afraid, alas, and then, at dawn, at will, by boat, by chance, divorced, espoused"),
  ("x/", "in hail, in spring, purloined, pursued, serene, to gloat, tureen, unpaid, unseen"),
  ("x/", "with skill"),
  ("?/", "grown pale, one day, poor thing, that night"),
  ("??", "crept to, fell in, picked up, ran to, sent for, threw down, tracked down"),
  ("/x?", "hurried to, tumbled in"),
  ("x/??", "was thrown into"),
  ("?/x?", "got married to, went hunting for, went marching to"),
]

fn final_word(each: Card) -> Text { each.text().words().last() else panic("a card has a word") }

// The name of the rhyme family that the card's last word is in.
fn family_of(each: Card) -> Text? {
  rhyme_families.first_where(((_, words)) => words.has(final_word(each)))?.0
}

test "two cards rhyme exactly when they end in different words that sound alike" {
  for a in all_cards() {
    expect a.sound().map(sound => Text(sound.name)) == family_of(a)
    for b in all_cards() {
      is_rhyme =
        family_of(a) is not none and family_of(a) == family_of(b) and final_word(a) != final_word(b)
      expect a.rhymes_with(b) == is_rhyme
    }
  }
}

fn phrases_with(role: Role) -> Text {
  Phrase.all.filter(phrase => phrase.role == role).map(each => Text(each.text)).sorted().join(", ")
}

test "each phrase does what its words say" {
  for action in Action.all { expect phrases_with(:verb(action)) == verbs_meaning(action) }
  expect phrases_with(:opener) == "alas, and then, at dawn, by chance, one day, that night"
  expect phrases_with(:describer)
    == "famous, golden, haunted, miller's, muddy, old, poor, vicar's, wretched"
}

test "each card is marked with the stresses that it's spoken with" {
  var listed = Set<Card>()
  for (marks, texts) in stresses {
    for each in cards_in(texts) {
      expect (each.text(), each.marks()) == (each.text(), marks)
      listed.add(each)
    }
  }

  expect listed == Set.of(all_cards())
}

test "a word doesn't rhyme with itself, even on another card" {
  for each in all_cards() { expect not each.rhymes_with(each) }
  expect not rhyme("spring", "in spring") and not rhyme("in spring", "spring")
  expect rhyme("king", "in spring")
}

test "every card that can end a line rhymes with one that lies face up" {
  for ending in all_cards() {
    if ending.sound() is none or ending.marks().ends_with("x") { continue }
    expect all_nouns().any(noun => ending.rhymes_with(:noun(noun)))
  }
}

test "every card has proper marks, and is spelled by its own text" {
  for each in all_cards() {
    expect each.marks() != "" and each.marks().bytes.all(mark => mark is 'x' | '/' | '?')
    expect cards_in(each.text()) == [each]
  }
}

test "any text is spelled or has an unknown word" (text: Text) {
  _ = cards_in(text) catch _ {}
}
