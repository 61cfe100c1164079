import ../fixtures { ann }

// ## The deal

test "a room's game has the rounds for its size, and shows each player their secrets once" {
  size = each(2..=6)
  var room = empty_room(1)
  for number in 0..size { _ = room.join("P{number}", Clock.monotonic()) }
  room.handle(PlayerId(0), :start, Clock.monotonic())
  game = copy room.game else panic("no game began")
  expect game.players.size == size and game.rounds == if size <= 3 { 5 } else { 4 }
  for player in game.players {
    heard = room.take_outbox(player.id).text
    expect heard.count("Your hand") == 1 and heard.contains(view.of_hand(player.hand))
    expect heard.contains(view.of_ending(player.ending, game.ballad.village))
  }
}

test "each game in a room has a new deal" {
  var room = started_room(1)
  first = copy room.game else panic("no game began")
  while room.game is some(game) {
    room.handle(game.current_player().id, :pass, Clock.monotonic())
  }

  room.handle(ann, :start, Clock.monotonic())
  expect room.game?.player(ann) is some(second) and second != first.player(ann)
}

test "bards are dealt what people would be, game after game" {
  seed = each(0..5)
  var room = room_with_bards(seed), people = empty_room(seed)
  for member in room.members { _ = people.join(member.name, Clock.monotonic()) }
  people.handle(ann, :start, Clock.monotonic())
  for _ in 0..2 {
    expect room.game is not none and room.game?.players == people.game?.players
    expect room.game?.ballad.village == people.game?.ballad.village
    while room.game is not none { room.run_down_clock() }
    while people.game is not none { people.run_down_clock() }
    room.handle(ann, :start, Clock.monotonic())
    people.handle(ann, :start, Clock.monotonic())
  }
}

// ## What players are told

data Said { number: Int, author: Text, line: Line }

// Whether some row of the text has this start and this part, ignoring its padding.
fn has_row(text: Str, start: Str, part: Str) -> Bool {
  text.lines()
    .map(row => row.words().list().join(" "))
    .any(row => { row.starts_with(start) and row.contains(part) })
}

// The test keeps its own record of what was played, and doesn't look up the game's.
test "everyone is told each line and couplet, and can ask how things stand" (seed: Int) {
  var room = started_room(seed), waiting = List<Said>(), sung = List<Said>(), offers = 0
  var village = (room.game else panic("no game began")).ballad.village
  while room.game?.current_player() is some(player) {
    (id, mover) = (player.id, copy player.name)
    move = room.hinted_move(id, Clock.monotonic())
    room.handle(id, move, Clock.monotonic())
    news = Who.all.map(who => room.take_outbox(who.id()).text)
    match move {
      :say(line) => {
        offers += 1
        waiting.push(Said { number: offers, author: mover, line })
        expect news.all(text => text.contains("{mover} says line {offers}: {line.text()}...\n"))
      }
      :answer(number, line) => {
        at = waiting.find_where(each => each.number == number) else panic("no such line was said")
        first = waiting.remove(at)
        sung.append([first, Said { number, author: mover, line }])
        village = village.after(first.line.event)?.after(line.event) else panic("it can't happen")
        for text in news {
          expect has_row(text, "{first.line.text()},", first.author)
          expect has_row(text, "{line.text()}.", mover)
          expect text.contains(view.of_village(village))
        }
      }
      else => expect news.all(text => text.contains("{mover} passes.\n"))
    }

    if room.game is none { return }
    for who in Who.all {
      expect room.type_in(who.id(), "look") == view.of_village(village) + "\n"

      rows = room.type_in(who.id(), "lines").lines()[1..].map(row => Text(row))
      expect rows.size == waiting.size
      for at, said in waiting {
        expect has_row(rows[at], "{said.number}. ", "{said.line.text()} {said.author}")
      }

      ballad = room.type_in(who.id(), "ballad")
      verses = ballad.lines()[1..].filter(row => row != "")
      expect verses.size == sung.size
      for at, said in sung { expect has_row(verses[at], said.line.text(), said.author) }
    }
  }
}

test "a waiting line is marked once the village has moved on" {
  var marked = 0
  for seed in 0..10 {
    var room = started_room(seed)
    while room.game is some(game) {
      rows = view.of_waiting_lines(game).lines()[1..].map(row => Text(row))
      for at, each in game.waiting {
        is_stuck = game.ballad.village.after(each.signed.line.event) is none
        expect rows[at].ends_with("(can't happen now)") == is_stuck
        if is_stuck { marked += 1 }
      }

      room.play_a_move(Clock.monotonic())
    }
  }

  expect marked > 0
}

// ## Hints

test "players who type what hint says are never refused, and finish the game" (seed: Int) {
  var room = started_room(seed)
  while room.game is some(game) {
    id = game.current_player().id
    room.play_a_move(Clock.monotonic())
    expect not room.take_outbox(id).text.starts_with("!")
  }
}

test "however people ask for hints, the deals and the bards' moves are as they would have been" {
  set_time_limit(120s)
  var room = room_with_bards(each(0..3)), plain = copy room
  for _ in 0..2 {
    while room.clock?.ends is some(due) {
      room.handle(bob_among_bards, :hint, due - 1s)
      room.tick(due)
      plain.tick(due)
      expect room.take_outbox(ann) == plain.take_outbox(ann)
      expect room.state_of_play() == plain.state_of_play()
    }

    room.handle(ann, :start, Clock.monotonic())
    plain.handle(ann, :start, Clock.monotonic())
  }
}

// ## Bards

test "a bard's move is heard just as if a person had typed it" {
  seed = each(0..5)
  var room = room_with_bards(seed), people = empty_room(seed)
  for member in room.members { _ = people.join(member.name, Clock.monotonic()) }
  people.handle(ann, :start, Clock.monotonic())
  _ = (room.take_outbox(ann), people.take_outbox(ann))
  while copy room.game is some(game) {
    var rng = copy room.bard_rng
    move = bard.choose(game, rng.next())
    id = game.current_player().id
    if game.is_bards_turn() {
      room.run_down_clock()
    } else {
      room.handle(id, move, Clock.monotonic())
    }

    people.handle(id, move, Clock.monotonic())
    expect room.take_outbox(ann).text.replace(" (bard)", "") == people.take_outbox(ann).text
  }
}

test "bards can win" {
  var wins = 0
  for seed in 0..10 {
    var room = room_with_bards(seed)
    while room.game is not none { room.run_down_clock() }
    heard = room.take_outbox(ann).text
    verdict = heard.lines().reversed()[1]
    if bard.names.any(name => verdict.contains(name)) { wins += 1 }
  }

  expect wins > 0
}
