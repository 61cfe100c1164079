import ./fixtures { ann, bob, cy, entrants, read_line, sample_village }

const goat_in_moat = "the miller's goat fell in the moat"
const goat_takes_coat = "and then the goat picked up the coat"

// Everyone has the same hand. Ann and Cy want the goat in the moat with the coat, and Bob wants it
// there with the ring.
fn sample_game(rounds: Size) -> Game {
  hand = Hand { phrases: [:fell_in, :picked_up, :and_then, :millers] }
  coat = Ending { traveler: :goat, destination: :moat, fortune: :owns(:goat, :coat) }
  Game {
    players: [
      Player { id: ann, name: "Ann", hand, ending: coat },
      Player {
        id: bob,
        name: "Bob",
        hand,
        ending: Ending { ..coat, fortune: :owns(:goat, :ring) },
      },
      Player { id: cy, name: "Cy", hand, ending: coat },
    ],
    rounds,
    ballad: Ballad.new(sample_village()),
    rng: random.new(1),
  }
}

// Passes until the game is over, and returns whose turns those were.
fn Game.pass_to_the_end(edit self) -> List<Text> {
  var names = List<Text>()
  while not @is_over() {
    names.push(@current_player().name)
    @pass(@current_player().id)
  }

  names
}

// The goat ends up in the moat with the coat. These players leave just before the end.
pub fn finished_game(leavers: [PlayerId]) -> Game {
  var game = sample_game(2)
  _ = game.offer(ann, read_line(goat_in_moat))
  game.answer(bob, 1, read_line(goat_takes_coat))
  for id in leavers { game.leave(id) }
  _ = game.pass_to_the_end()
  game
}

fn Game.winner_names(self) -> List<Text> { @winners().map(player => player.name) }

test "a line waits, for as long as it takes, and happens when it's answered" {
  var game = sample_game(2)
  expect game.offer(ann, read_line(goat_in_moat)) == 1
  game.pass(bob)
  expect game.ballad.village == sample_village()

  game.answer(cy, 1, read_line(goat_takes_coat))
  expect game.ballad.village.place_of(:goat) == :moat and game.waiting == []
  expect not game.player(ann).hand.phrases.has(:fell_in)
  expect not game.player(cy).hand.phrases.has(:picked_up)

  _ = game.pass_to_the_end()
  expect game.winner_names() == ["Ann", "Cy"]
}

test "moves out of turn, or without the cards, are refused" {
  var game = sample_game(2)
  expect game.offer(bob, read_line(goat_in_moat)) fails :not_your_turn
  expect game.pass(bob) fails :not_your_turn
  expect game.offer(ann, read_line("the golden goat fell in the moat")) fails :not_in_hand(:golden)
  expect game.offer(ann, read_line(goat_takes_coat)) fails :cannot_happen(:out_of_reach(_, _))
  expect game.answer(ann, 1, read_line(goat_in_moat)) fails :no_such_line(1)
}

test "a turn has one answer, and then goes on" {
  var game = sample_game(2)
  _ = game.offer(ann, read_line(goat_in_moat))
  _ = game.offer(bob, read_line("the miller's king fell in the green"))
  game.answer(cy, 1, read_line(goat_takes_coat))
  expect game.answer(
    cy,
    2,
    read_line("the miller's goat fell in the green"),
  ) fails :already_answered
  expect game.offer(cy, read_line("the miller's goat fell in the green")) == 3
  expect game.is_turn_of(ann) and not game.has_answered
}

test "the opener has the last word, which can only be an answer" {
  var game = sample_game(1)
  game.pass(ann)
  _ = game.offer(bob, read_line(goat_in_moat))
  game.pass(cy)
  game.players[0].hand = sample_game(1).players[0].hand
  expect game.offer(ann, read_line(goat_in_moat)) fails :too_late_to_offer
  game.answer(ann, 1, read_line(goat_takes_coat))
  expect game.is_over()
  expect game.pass(each(ann, bob)) fails :not_your_turn
}

test "everyone gets their rounds, and a silent game has no winner" {
  var game = sample_game(2)
  expect game.pass_to_the_end() == ["Ann", "Bob", "Cy", "Ann", "Bob", "Cy", "Ann"]
  expect game.winner_names() == []
}

test rounds_for {
  2 => 5
  3 => 5
  4 => 4
  6 => 4
}

test "anyone may be the one to open" {
  openers =
    List.filled_by(30, seed => Game.new(entrants(["Ann", "Bob", "Cy"]), 1, seed).players[0].name)
  expect Set.of(openers).size == 3
}

// The secrecy proofs would still hold if everyone were dealt the same, and so knew it.
test "two players' secrets match no more often than chance would have it" {
  names: List<Text> = ["Ann", "Bob", "Cy", "Dee", "Eve", "Flo"]
  var pairs = List<(Player, Player)>()
  for seed in 0..600 {
    players = Game.new(entrants(names), 1, seed).players
    for seat, player in players {
      for other in players[..seat] { pairs.push((player, other)) }
    }
  }

  // Of 9,000 pairs, chance gives 1,500 the same traveler or destination, and 150 the same fortune.
  expect 1350 <= pairs.count(((a, b)) => a.ending.traveler == b.ending.traveler) <= 1650
  expect 1350 <= pairs.count(((a, b)) => a.ending.destination == b.ending.destination) <= 1650
  expect 100 <= pairs.count(((a, b)) => a.ending.fortune == b.ending.fortune) <= 200
  expect pairs.all(((a, b)) => Set.of(a.hand.phrases) != Set.of(b.hand.phrases))
}

test "a pass brings a whole new hand" {
  var game = sample_game(2)
  game.pass(ann)
  expect game.player(ann).hand.phrases.size == 11
}

test "a player who leaves is skipped and can't win, but their line can be answered" {
  var game = sample_game(2)
  _ = game.offer(ann, read_line(goat_in_moat))
  game.leave(ann)
  game.answer(bob, 1, read_line(goat_takes_coat))
  expect game.pass_to_the_end() == ["Bob", "Cy", "Bob", "Cy"]
  expect game.winner_names() == ["Cy"]
}

test "leaving passes the turn on, and ends the game if only one is left" {
  var game = sample_game(2)
  game.leave(ann)
  expect game.is_turn_of(bob)
  game.leave(cy)
  expect game.is_over()
}

test "a game of any size goes on for as long as two players stay" {
  names: List<Text> = List.filled_by(each(2..=6), number => "P{number}")
  var game = Game.new(entrants(names), 2, 1)
  for leaver in entrants(names)[2..] { game.leave(leaver.id) }
  expect game.pass_to_the_end().count(name => name == "P0") >= 2
}

test "a new name doesn't let a player answer their own line" {
  var game = sample_game(2)
  _ = game.offer(ann, read_line(goat_in_moat))
  game.rename(ann, "Anna")
  game.rename(bob, "Ann")
  expect game.lines_open_to(ann) == [] and game.lines_open_to(bob) == game.waiting

  game.pass(bob)
  game.pass(cy)
  game.players[0].hand = sample_game(2).players[0].hand
  expect game.answer(ann, 1, read_line(goat_takes_coat)) fails :mismatch(:own_line)
}

// The same game, but for one player's hand and ending.
pub fn with_secrets(take game: Game, seat: Int, hand: Hand, ending: Ending) -> Game {
  game.players[seat] = Player { ..game.players[seat], hand, ending }
  game
}
