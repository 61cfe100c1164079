import ../fixtures { ann, bob }

type Step = follow_hint | pass | hand | lines | ballad | leave

test "until the end, nobody hears a hand or an ending but their own" (
  seed: Int,
  steps: List<(Who, Step)>,
) {
  var room = started_room(seed)
  for (who, step) in steps {
    game = room.game else return
    for id in room.members.map(member => member.id) {
      own = game.players.first_where(player => player.id == id) else panic("no such player")
      heard = room.take_outbox(id).text
        .replace(view.of_hand(own.hand), "")
        .replace(view.of_ending(own.ending, game.ballad.village), "")
      expect not heard.contains("Your hand") and not heard.contains("[ ]")
      expect not heard.contains("[x]") and not heard.contains("You could")
    }

    id = who.id()
    if game.player(id).has_left { continue }
    match step {
      :follow_hint => {
        move = room.hinted_move(id, Clock.monotonic())
        room.handle(id, move, Clock.monotonic())
      }
      :pass => room.handle(id, :pass, Clock.monotonic())
      :hand => room.handle(id, :hand, Clock.monotonic())
      :lines => room.handle(id, :lines, Clock.monotonic())
      :ballad => room.handle(id, :ballad, Clock.monotonic())
      :leave => room.leave(id, Clock.monotonic())
    }
  }
}

// A line from each player's hand, both said and given as an answer, and all that can be asked.
fn probes(game: Game, edit rng: Rng) -> List<Request> {
  var requests: List<Request> = [:start, :pass, :hint, :look, :hand, :lines, :ballad, :invite]
  requests.append([:rename("Bob"), :rename("Dee")])
  for player in game.players {
    line = hint.line_to_offer(player.hand, game.ballad.village, edit rng) else continue
    requests.append([:say(line), :answer(game.waiting.last()?.number else 1, line)])
  }

  requests
}

// What the viewer is sent when someone makes a request. Once the game ends, nothing is secret.
fn Room.heard_by(edit self, viewer: PlayerId, id: PlayerId, request: Request) -> Text? {
  @handle(id, request, Clock.monotonic())
  heard = @take_outbox(viewer).text
  for who in Who.all { _ = @take_outbox(who.id()) }
  if @game is none { none } else { heard }
}

test "what a player is sent doesn't depend on the others' hands or endings" (seed: Int, who: Who) {
  set_time_limit(120s)
  viewer = who.id()
  var room = started_room(seed), rng = random.new(seed)
  while copy room.game is some(game) {
    mover = game.current_player().id
    move = room.hinted_move(mover, Clock.monotonic())
    line: Line? = if move is :say(said) | :answer(_, said) { said } else { none }
    var twin = room.redealt(viewer, line, edit rng)

    // The others go first, in case what they ask for leaves a trace.
    for other in game.players.filter(player => player.id != viewer) {
      expect room.heard_by(viewer, other.id, :hint) == twin.heard_by(viewer, other.id, :hint)
    }

    for probe in probes(game, edit rng) {
      var here = copy room, there = copy twin
      expect here.heard_by(viewer, viewer, probe) == there.heard_by(viewer, viewer, probe)
    }

    expect room.heard_by(viewer, mover, move) == twin.heard_by(viewer, mover, move)
  }
}

test "a player's hand leaves no trace in the next player's hint" {
  var room = started_room(0), rng = random.new(0)
  var twin = room.redealt(ann, none, edit rng)
  now = Clock.monotonic()
  expect room.hinted_move(bob, now) != twin.hinted_move(bob, now)
  expect room.hinted_move(ann, now) == twin.hinted_move(ann, now)
}

test "a bard's hand and ending leave no trace in the next bard's draw" {
  var room = room_with_bards(0), rng = random.new(0)
  while room.game is some(game) {
    var twin = room.redealt(ann, none, edit rng)
    room.run_down_clock()
    twin.run_down_clock()
    expect room.bard_rng.next() == twin.bard_rng.next() and room.rng.next() == twin.rng.next()
  }
}
