// What the tests in room/ share.
import ./command
import ./ending { Ending }
import ./fixtures { ann }
import ./game { Player, with_secrets }
import ./hand { Hand }
import ./prose
import ./village { Village }

type Who = ann | bob | cy

fn Who.called(self) -> Name { prose.capitalized(@name) }

fn Who.id(self) -> PlayerId { PlayerId(Int(self)) }

fn empty_room(seed: Int) -> Room { Room.new("Loft", seed, 3m, Clock.monotonic()) }

fn started_room(seed: Int) -> Room {
  var room = empty_room(seed)
  for who in Who.all { _ = room.join(who.called(), Clock.monotonic()) }
  room.handle(ann, :start, Clock.monotonic())
  room
}

const bob_among_bards = PlayerId(2)

// Ann and Bob, with a bard between them and two after.
fn room_with_bards(seed: Int) -> Room {
  var room = empty_room(seed)
  _ = room.join("Ann", Clock.monotonic())
  room.invite()
  _ = room.join("Bob", Clock.monotonic())
  room.invite()
  room.invite()
  room.handle(ann, :start, Clock.monotonic())
  room
}

fn request_in(typed: Str) -> Request {
  :play(request) = command.parse(typed) else panic("{typed} isn't a request")
  request
}

// Types a line, and returns all that the player has been sent since they last read.
fn Room.type_in(edit self, id: PlayerId, typed: Str) -> Text {
  @handle(id, request_in(typed), Clock.monotonic())
  @take_outbox(id).text
}

// Asks for a hint, and returns the first move that it suggests. The player's outbox is left empty.
fn Room.hinted_move(edit self, id: PlayerId, now: MonotonicTime) -> Request {
  _ = @take_outbox(id)
  @handle(id, :hint, now)
  moves = @take_outbox(id).text.strip_prefix("You could: ") else panic("no hint")
  request_in(moves.cut('\n').0)
}

// A bard makes its own move, and a person follows their hint.
fn Room.play_a_move(edit self, now: MonotonicTime) {
  game = @game else panic("only a game has moves")
  if game.is_bards_turn() { return @tick(now) }
  id = game.current_player().id
  move = @hinted_move(id, now)
  @handle(id, move, now)
}

// Runs the clock on until it ends, so that a bard moves or a person passes.
fn Room.run_down_clock(edit self) { @tick(@clock?.ends else panic("no clock is running")) }

// The same room, with other hands and endings for all but the viewer. Whoever is about to play
// `line` still has its cards.
fn Room.redealt(self, viewer: PlayerId, line: Line?, edit rng: Rng) -> Room {
  var twin = @game else panic("only a game has secrets")
  for seat, player in copy twin.players {
    if player.id == viewer { continue }
    var hand = Hand.dealt(edit rng)
    if twin.is_turn_of(player.id) and line is some(played) {
      hand.phrases = played.phrases() + hand.phrases.filter(each => not played.phrases().has(each))
    }

    // It's dealt for another village, so it may be true already in this one.
    ending = Ending.dealt(Village.scattered(edit rng), edit rng)
    twin = with_secrets(twin, seat, hand, ending)
  }

  Room { ..self, game: twin }
}

// How things stand, with no names: the cards, the endings, the lines and their authors.
fn Room.state_of_play(self) -> (List<Player>, List<(PlayerId, Line)>, Village)? {
  game = try @game
  sung = game.ballad.couplets.flat_map(couplet => [couplet.first, couplet.second])
  (
    game.players.map(player => Player { ..player, name: "" }),
    (sung + game.waiting.map(each => each.signed)).map(signed => (signed.author, signed.line)),
    game.ballad.village,
  )
}
