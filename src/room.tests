import ./command
import ./ending { Ending }
import ./fixtures { ann }
import ./game { Player, with_secrets }
import ./hand { Hand }
import ./prose
import ./village { Village }

type Who = ann | bob | cy

fn Who.called(self) -> Name { prose.capitalized(@name) }

fn Who.id(self) -> PlayerId { PlayerId(Int(self)) }

fn empty_room(seed: Int) -> Room { Room.new("Loft", seed, 3m, Clock.monotonic()) }

fn started_room(seed: Int) -> Room {
  var room = empty_room(seed)
  for who in Who.all { _ = room.join(who.called(), Clock.monotonic()) }
  room.handle(ann, :start, Clock.monotonic())
  room
}

const bob_among_bards = PlayerId(2)

// Ann and Bob, with a bard between them and two after.
fn room_with_bards(seed: Int) -> Room {
  var room = empty_room(seed)
  _ = room.join("Ann", Clock.monotonic())
  room.invite()
  _ = room.join("Bob", Clock.monotonic())
  room.invite()
  room.invite()
  room.handle(ann, :start, Clock.monotonic())
  room
}

fn request_in(typed: Str) -> Request {
  :play(request) = command.parse(typed) else panic("{typed} isn't a request")
  request
}

// Types a line, and returns all that the player has been sent since they last read.
fn Room.type_in(edit self, id: PlayerId, typed: Str) -> Text {
  @handle(id, request_in(typed), Clock.monotonic())
  @take_outbox(id).text
}

// Asks for a hint, and returns the first move that it suggests. The player's outbox is left empty.
fn Room.hinted_move(edit self, id: PlayerId, now: MonotonicTime) -> Request {
  _ = @take_outbox(id)
  @handle(id, :hint, now)
  moves = @take_outbox(id).text.strip_prefix("You could: ") else panic("no hint")
  request_in(moves.cut('\n').0)
}

// A bard makes its own move, and a person follows their hint.
fn Room.play_a_move(edit self, now: MonotonicTime) {
  game = @game else panic("only a game has moves")
  if game.is_bards_turn() { return @tick(now) }
  id = game.current_player().id
  move = @hinted_move(id, now)
  @handle(id, move, now)
}

// Runs the clock on until it ends, so that a bard moves or a person passes.
fn Room.run_down_clock(edit self) { @tick(@clock?.ends else panic("no clock is running")) }

// The same room, with other hands and endings for all but the viewer. Whoever is about to play
// `line` still has its cards.
fn Room.redealt(self, viewer: PlayerId, line: Line?, edit rng: Rng) -> Room {
  var twin = @game else panic("only a game has secrets")
  for seat, player in copy twin.players {
    if player.id == viewer { continue }
    var hand = Hand.dealt(edit rng)
    if twin.is_turn_of(player.id) and line is some(played) {
      hand.phrases = played.phrases() + hand.phrases.filter(each => not played.phrases().has(each))
    }

    // It's dealt for another village, so it may be true already in this one.
    ending = Ending.dealt(Village.scattered(edit rng), edit rng)
    twin = with_secrets(twin, seat, hand, ending)
  }

  Room { ..self, game: twin }
}

// How things stand, with no names: the cards, the endings, the lines and their authors.
fn Room.state_of_play(self) -> (List<Player>, List<(PlayerId, Line)>, Village)? {
  game = try @game
  sung = game.ballad.couplets.flat_map(couplet => [couplet.first, couplet.second])
  (
    game.players.map(player => Player { ..player, name: "" }),
    (sung + game.waiting.map(each => each.signed)).map(signed => (signed.author, signed.line)),
    game.ballad.village,
  )
}

// ## People

test "players who type what hint says are never refused, and finish the game" (seed: Int) {
  var room = started_room(seed)
  while room.game is some(game) {
    id = game.current_player().id
    room.play_a_move(Clock.monotonic())
    expect not room.take_outbox(id).text.starts_with("!")
  }
}

data Said { number: Int, author: Text, line: Line }

// Whether some row of the text has this start and this part, ignoring its padding.
fn has_row(text: Str, start: Str, part: Str) -> Bool {
  text.lines()
    .map(row => row.words().list().join(" "))
    .any(row => { row.starts_with(start) and row.contains(part) })
}

// The test keeps its own record of what was played, and doesn't look up the game's.
test "everyone is told each line and couplet, and can ask how things stand" (seed: Int) {
  var room = started_room(seed), waiting = List<Said>(), sung = List<Said>(), offers = 0
  var village = (room.game else panic("no game began")).ballad.village
  while room.game?.current_player() is some(player) {
    (id, mover) = (player.id, copy player.name)
    move = room.hinted_move(id, Clock.monotonic())
    room.handle(id, move, Clock.monotonic())
    news = Who.all.map(who => room.take_outbox(who.id()).text)
    match move {
      :say(line) => {
        offers += 1
        waiting.push(Said { number: offers, author: mover, line })
        expect news.all(text => text.contains("{mover} says line {offers}: {line.text()}...\n"))
      }
      :answer(number, line) => {
        at = waiting.find_where(each => each.number == number) else panic("no such line was said")
        first = waiting.remove(at)
        sung.append([first, Said { number, author: mover, line }])
        village = village.after(first.line.event)?.after(line.event) else panic("it can't happen")
        for text in news {
          expect has_row(text, "{first.line.text()},", first.author)
          expect has_row(text, "{line.text()}.", mover)
          expect text.contains(view.of_village(village))
        }
      }
      else => expect news.all(text => text.contains("{mover} passes.\n"))
    }

    if room.game is none { return }
    for who in Who.all {
      expect room.type_in(who.id(), "look") == view.of_village(village) + "\n"

      rows = room.type_in(who.id(), "lines").lines()[1..].map(row => Text(row))
      expect rows.size == waiting.size
      for at, said in waiting {
        expect has_row(rows[at], "{said.number}. ", "{said.line.text()} {said.author}")
      }

      ballad = room.type_in(who.id(), "ballad")
      verses = ballad.lines()[1..].filter(row => row != "")
      expect verses.size == sung.size
      for at, said in sung { expect has_row(verses[at], said.line.text(), said.author) }
    }
  }
}

test "a room's game has the rounds for its size, and shows each player their secrets once" {
  size = each(2..=6)
  var room = empty_room(1)
  for number in 0..size { _ = room.join("P{number}", Clock.monotonic()) }
  room.handle(PlayerId(0), :start, Clock.monotonic())
  game = copy room.game else panic("no game began")
  expect game.players.size == size and game.rounds == if size <= 3 { 5 } else { 4 }
  for player in game.players {
    heard = room.take_outbox(player.id).text
    expect heard.count("Your hand") == 1 and heard.contains(view.of_hand(player.hand))
    expect heard.contains(view.of_ending(player.ending, game.ballad.village))
  }
}

test "when the player in turn leaves, the next has the turn and a whole clock" {
  var room = started_room(1)
  players = (room.game else panic("no game began")).players.map(player => player.id)
  later = Clock.monotonic() + 2m
  room.leave(players[0], later)
  expect room.take_outbox(players[1]).text.contains("Your turn.")
  expect not room.is_due(later + 149s) and room.is_due(later + 150s)
}

test "each game in a room has a new deal" {
  var room = started_room(1)
  first = copy room.game else panic("no game began")
  while room.game is some(game) {
    room.handle(game.current_player().id, :pass, Clock.monotonic())
  }

  room.handle(ann, :start, Clock.monotonic())
  expect room.game?.player(ann) is some(second) and second != first.player(ann)
}

test "a waiting line is marked once the village has moved on" {
  var marked = 0
  for seed in 0..10 {
    var room = started_room(seed)
    while room.game is some(game) {
      rows = view.of_waiting_lines(game).lines()[1..].map(row => Text(row))
      for at, each in game.waiting {
        is_stuck = game.ballad.village.after(each.signed.line.event) is none
        expect rows[at].ends_with("(can't happen now)") == is_stuck
        if is_stuck { marked += 1 }
      }

      room.play_a_move(Clock.monotonic())
    }
  }

  expect marked > 0
}

// ## Bards

test "bards are dealt what people would be, game after game" {
  seed = each(0..5)
  var room = room_with_bards(seed), people = empty_room(seed)
  for member in room.members { _ = people.join(member.name, Clock.monotonic()) }
  people.handle(ann, :start, Clock.monotonic())
  for _ in 0..2 {
    expect room.game is not none and room.game?.players == people.game?.players
    expect room.game?.ballad.village == people.game?.ballad.village
    while room.game is not none { room.run_down_clock() }
    while people.game is not none { people.run_down_clock() }
    room.handle(ann, :start, Clock.monotonic())
    people.handle(ann, :start, Clock.monotonic())
  }
}

test "a bard's move is heard just as if a person had typed it" {
  seed = each(0..5)
  var room = room_with_bards(seed), people = empty_room(seed)
  for member in room.members { _ = people.join(member.name, Clock.monotonic()) }
  people.handle(ann, :start, Clock.monotonic())
  _ = (room.take_outbox(ann), people.take_outbox(ann))
  while copy room.game is some(game) {
    var rng = copy room.bard_rng
    move = bard.choose(game, rng.next())
    id = game.current_player().id
    if game.is_bards_turn() {
      room.run_down_clock()
    } else {
      room.handle(id, move, Clock.monotonic())
    }

    people.handle(id, move, Clock.monotonic())
    expect room.take_outbox(ann).text.replace(" (bard)", "") == people.take_outbox(ann).text
  }
}

test "nothing but a move changes when a bard is due, or what it chooses" {
  var room = room_with_bards(each(0..5))
  while room.game is some(game) and not game.is_bards_turn() { room.run_down_clock() }
  _ = room.take_outbox(ann)
  due = room.clock?.ends else panic("no clock is running")

  var pestered = copy room
  for request in [Request.hint, :look, :pass, :start, :invite, :dismiss("Lark")] {
    pestered.handle(bob_among_bards, request, due - 1s)
  }

  pestered.leave(bob_among_bards, due - 1s)
  pestered.tick(due - 1ms)
  expect pestered.take_outbox(ann).text == "Bob has left.\n"
  room.tick(due)
  pestered.tick(due)
  expect pestered.take_outbox(ann).text.cut('\n').0 == room.take_outbox(ann).text.cut('\n').0
}

test "however people ask for hints, the deals and the bards' moves are as they would have been" {
  set_time_limit(120s)
  var room = room_with_bards(each(0..3)), plain = copy room
  for _ in 0..2 {
    while room.clock?.ends is some(due) {
      room.handle(bob_among_bards, :hint, due - 1s)
      room.tick(due)
      plain.tick(due)
      expect room.take_outbox(ann) == plain.take_outbox(ann)
      expect room.state_of_play() == plain.state_of_play()
    }

    room.handle(ann, :start, Clock.monotonic())
    plain.handle(ann, :start, Clock.monotonic())
  }
}

test "bards can win" {
  var wins = 0
  for seed in 0..10 {
    var room = room_with_bards(seed)
    while room.game is not none { room.run_down_clock() }
    heard = room.take_outbox(ann).text
    verdict = heard.lines().reversed()[1]
    if bard.names.any(name => verdict.contains(name)) { wins += 1 }
  }

  expect wins > 0
}
