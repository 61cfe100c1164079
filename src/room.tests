import ./command
import ./prose

test "a player who never reads is cut off, and the others aren't" {
  var room = Room.new("Loft", 1, 3m)
  room.join("Ann")
  room.join("Bob")
  for _ in 0..2000 {
    room.join("Cy")
    room.leave("Cy", Clock.monotonic())
    expect not room.take_outbox("Bob").is_last
  }

  outbox = room.take_outbox("Ann")
  expect outbox.is_last and outbox.text.ends_with("! You fell too far behind.\n")
  expect outbox.text.size < max_outbox_size + 100
}

// Types a line, and returns all that the player has been sent since they last read.
fn Room.type_in(edit self, name: Str, typed: Str) -> Text {
  :play(request) = command.parse(typed) else panic("{typed} isn't a request")
  @handle(name, request, Clock.monotonic())
  @take_outbox(name).text
}

fn Room.first_hint(edit self, name: Str) -> Text {
  (_, hint_text) = @type_in(name, "hint").cut_text("You could: ")
  (hint_text else panic("no hint")).cut('\n').0
}

fn started_room(seed: Int) -> Room {
  var room = Room.new("Loft", seed, 3m)
  for who in Who.all { room.join(who.called()) }
  room.handle("Ann", :start, Clock.monotonic())
  room
}

type Who = ann | bob | cy
type Step = follow_hint | pass | hand | lines | ballad | leave

fn Who.called(self) -> Name { prose.capitalized(@name) }

test "players who type what hint says are never refused, and finish the game" (seed: Int) {
  var room = started_room(seed)
  while room.game is some(game) {
    name = game.current_player().name
    move = room.first_hint(name)
    expect not room.type_in(name, move).starts_with("!")
  }
}

test "until the end, nobody hears a hand or an ending but their own" (
  seed: Int,
  steps: List<(Who, Step)>,
) {
  var room = started_room(seed)
  for (who, step) in steps {
    game = room.game else return
    for name in room.members.map(member => member.name) {
      own = game.players.first_where(player => player.name == name) else panic("no such player")
      heard = room.take_outbox(name).text
        .replace(view.of_hand(own.hand), "")
        .replace(view.of_ending(own.ending, game.ballad.village), "")
      expect not heard.contains("Your hand") and not heard.contains("[ ]")
      expect not heard.contains("[x]") and not heard.contains("You could")
    }

    name = who.called()
    if game.player(name).has_left { continue }
    match step {
      :follow_hint => {
        :play(request) = command.parse(room.first_hint(name)) else panic("a hint isn't a request")
        room.handle(name, request, Clock.monotonic())
      }
      :pass => room.handle(name, :pass, Clock.monotonic())
      :hand => room.handle(name, :hand, Clock.monotonic())
      :lines => room.handle(name, :lines, Clock.monotonic())
      :ballad => room.handle(name, :ballad, Clock.monotonic())
      :leave => room.leave(name, Clock.monotonic())
    }
  }
}

test "a waiting line is marked once the village has moved on" {
  var marked = 0
  for seed in 0..10 {
    var room = started_room(seed)
    while room.game is some(game) {
      rows = view.of_waiting_lines(game).lines()[1..].map(row => Text(row))
      for at, each in game.waiting {
        is_stuck = game.ballad.village.after(each.signed.line.event) is none
        expect rows[at].ends_with("(can't happen now)") == is_stuck
        if is_stuck { marked += 1 }
      }

      name = game.current_player().name
      move = room.first_hint(name)
      _ = room.type_in(name, move)
    }
  }

  expect marked > 0
}
