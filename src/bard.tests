import ./ballad { SignedLine }
import ./fixtures { ann, bob, entrants, every_line, read_line, sample_village, village_after }
import ./game { with_secrets }

const goat_with_ring = Ending { traveler: :queen, destination: :mill, fortune: :owns(:goat, :ring) }

test "each half of an ending rates 2, and the second rates 1 when its names are together" {
  expect rate(goat_with_ring, sample_village()) == 0
  expect rate(goat_with_ring, village_after([:go(:queen, :mill)])) == 2
  expect rate(goat_with_ring, village_after([:go(:goat, :spring)])) == 1
  expect rate(goat_with_ring, village_after([:grab(:king, :ring), :go(:king, :jail)])) == 1
  expect rate(goat_with_ring, village_after([:go(:goat, :spring), :grab(:goat, :ring)])) == 2

  wedding = Ending { traveler: :goat, destination: :jail, fortune: :married(:goat, :snail) }
  expect rate(wedding, village_after([:go(:snail, :mill)])) == 2
  expect rate(wedding, sample_village()) == 3
  expect rate(wedding, village_after([:wed(:snail, :goat), :go(:snail, :mill)])) == 4
}

const lark = PlayerId(2)

// Lark is the other bard, and these lines are waiting, oldest first.
fn sample_outlook(hand: Hand, lines: [(PlayerId, Text)]) -> Outlook {
  Outlook {
    hand,
    ending: goat_with_ring,
    village: sample_village(),
    answerable: List.filled_by(lines.size, at => WaitingLine {
      number: at + 1,
      signed: SignedLine { author: lines[at].0, signature: "Anon", line: read_line(lines[at].1) },
    }),
    bards: [lark],
    may_offer: true,
  }
}

test "a tie goes to a person's line and then to the oldest, but a better couplet beats both" (
  seed: u64,
) {
  hand = Hand { phrases: [:fell_in, :golden] }
  dull = "the golden maid pursued the king"
  tied = sample_outlook(hand, [(lark, dull), (ann, dull), (bob, dull)])
  expect tied.best_move(seed) is :answer(2, _)

  helpful = "the queen fell in the mill by boat"
  expect sample_outlook(hand, [(ann, dull), (lark, helpful)]).best_move(seed) is :answer(2, _)
}

test "a bard passes if every line would set it back, or if it has the last word" (seed: u64) {
  outlook = Outlook {
    ..sample_outlook(Hand { phrases: [:divorced, :alas] }, []),
    village: village_after([:wed(:goat, :snail)]),
  }

  expect outlook.best_move(seed) is :say(_)
  expect Outlook { ..outlook, may_offer: false }.best_move(seed) == :pass
  wedded = Ending { ..goat_with_ring, fortune: :married(:goat, :snail) }
  expect Outlook { ..outlook, ending: wedded }.best_move(seed) == :pass
}

test "every line that ties is drawn, including those that need two describers on one name" {
  outlook = sample_outlook(Hand { phrases: [:fell_in, :old, :poor] }, [])
  drawn = Set.of(List.filled_by(100, seed => outlook.best_move(u64(seed))))
  best: List<Text> = [
    "the poor old queen fell in the mill",
    "the old poor queen fell in the mill",
    "the queen fell in the poor old mill",
    "the queen fell in the old poor mill",
  ]

  expect drawn == Set.of(best.map(text => Request.say(read_line(text))))
}

// ## A slow model
//
// It's written from the rules in NOTES.md, and finds what's legal by trying each line in the game.

fn model_rating(ending: Ending, village: Village) -> Int {
  var rating = if village.beings_at(ending.destination).has(ending.traveler) { 2 } else { 0 }
  match ending.fortune {
    :owns(being, thing) => {
      here = village.place_of(being)
      holders = village.beings_at(here).filter(each => village.things_in(:held(each)).has(thing))
      if holders == [being] { return rating + 2 }
      if holders != [] or village.things_in(:lying(here)).has(thing) { rating += 1 }
    }
    :married(a, b) => {
      if village.spouse_of(b) == a { return rating + 2 }
      if village.beings_at(village.place_of(a)).has(b) { rating += 1 }
    }
  }

  rating
}

// All the moves that the rules let the bard in turn choose among.
fn model_moves(game: Game) -> List<Request> {
  bard = game.current_player()
  present = model_rating(bard.ending, game.ballad.village)
  lines = every_line(bard.hand)
  var trial = copy game, answers = List<((Int, Bool, Int), Request)>()
  for waiting in game.waiting {
    is_person = not game.bards.has(waiting.signed.author)
    sound = waiting.signed.line.last_card().sound()
    for line in lines {
      if line.last_card().sound() != sound { continue }  // This only saves time.
      trial.answer(bard.id, waiting.number, line) catch _ { continue }
      rank = (model_rating(bard.ending, trial.ballad.village), is_person, -waiting.number)
      answers.push((rank, :answer(waiting.number, line)))
      trial = copy game
    }
  }

  if answers.map(each => each.0).max() is some(top) and top.0 >= present {
    return answers.filter(each => each.0 == top).map(each => each.1)
  }

  var offers = List<(Int, Request)>()
  for line in lines {
    _ = trial.offer(bard.id, line) catch _ { continue }
    outcome = game.ballad.village.after(line.event) else panic("a legal line can happen")
    offers.push((model_rating(bard.ending, outcome), :say(line)))
    trial = copy game
  }

  if offers.map(each => each.0).max() is some(top) and top >= present {
    return offers.filter(each => each.0 == top).map(each => each.1)
  }

  [:pass]
}

fn Game.make(edit self, request: Request) {
  id = @current_player().id
  match request {
    :say(line) => _ = @offer(id, line)
    :answer(number, line) => @answer(id, number, line)
    :pass => @pass(id)
    else => panic("that isn't a move")
  }
}

// Ann and Bob count as people, though they're played as bards too.
fn mixed_game(players: Int, seed: Int) -> Game {
  names: List<Text> = ["Ann", "Lark", "Wren", "Bob", "Finch", "Robin"]
  seated = entrants(names[..players])
  bards = seated.filter(each => each.name != "Ann" and each.name != "Bob").map(each => each.id)
  Game.new(seated, game.rounds_for(players), seed, bards)
}

test "in whole games, every move is one that the slow model allows" {
  set_time_limit(120s)
  (players, seed) = (each(2..=6), each(0..3))
  var game = mixed_game(players, 10 * seed + players), rng = random.new(seed)
  while not game.is_over() {
    move = choose(game, rng.next())
    expect model_moves(game).has(move)
    game.make(move)
  }
}

test "a bard's move is accepted, and is the same whatever the others hold or want" (seed: Int) {
  set_time_limit(120s)
  var rng = random.new(seed)
  var game = mixed_game(rng.between(2, 6), seed)
  while not game.is_over() {
    var twin = copy game
    for seat, player in game.players {
      if game.is_turn_of(player.id) { continue }
      ending = Ending.dealt(Village.scattered(edit rng), edit rng)
      twin = with_secrets(twin, seat, Hand.dealt(edit rng), ending)
    }

    tie_seed = rng.next()
    move = choose(game, tie_seed)
    expect choose(twin, tie_seed) == move
    game.make(move)
  }
}
