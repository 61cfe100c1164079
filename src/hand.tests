import ./fixtures { read_line }

fn Hand.is_well_formed(self) -> Bool {
  Set.of(@phrases).size == @phrases.size
    and Suit.all.all(suit => @phrases.count(phrase => suit_of(phrase) == suit) == suit.in_hand)
}

test "a line needs each of its phrases in the hand, once for each use" {
  hand = Hand { phrases: [:fell_in, :millers, :old] }
  expect hand.missing_for(read_line("the miller's goat fell in the moat")) is none
  expect hand.missing_for(read_line("the golden goat fell in the moat")) == :golden
  expect hand.missing_for(read_line("the old old goat fell in the moat")) == :old
}

test "a dealt hand has its share of each suit, and no card twice" (seed: Int) {
  var rng = random.new(seed)
  expect Hand.dealt(edit rng).is_well_formed()
}

test "spent cards are replaced, and the rest are kept" (seed: Int) {
  var rng = random.new(seed)
  kept: List<Phrase> = [:ran_to, :found, :wed, :stole, :seized, :alas, :unseen, :by_boat]
  var hand = Hand { phrases: kept + [:fell_in, :poor, :old] }
  hand.spend(read_line("the poor old goat fell in the moat"), edit rng)
  expect hand.is_well_formed()
  expect hand.phrases[..kept.size] == kept
  expect not hand.phrases.any(phrase => phrase is :fell_in | :poor | :old)
}

// The secrecy proofs take one move at a time, and don't follow the generator from one to the next.
test "the cards that a player keeps make no difference to the next player's draw" (seed: Int) {
  line = read_line("the poor old goat fell in the moat")
  var dealer = random.new(seed), rng = random.new(seed), twin_rng = random.new(seed)
  var hand = dealt_with(line, edit dealer), twin = dealt_with(line, edit dealer)
  hand.spend(line, edit rng)
  twin.spend(line, edit twin_rng)
  expect rng.next() == twin_rng.next()
}

fn dealt_with(line: Line, edit rng: Rng) -> Hand {
  loop {
    hand = Hand.dealt(edit rng)
    if hand.missing_for(line) is none { return hand }
  }
}
