// Proves that what a player is sent doesn't depend on anyone else's hand or ending. Each proof does
// the same thing in two rooms that look alike to one player, and shows that they still do. The
// program never calls this code.
part of room

// Both rooms are in a game, and they differ at most in what the viewer may not know: the others'
// hands and endings, the cards to come, and what the others have been sent.
spec fn Room.looks_like(self, other: Room, viewer: PlayerId) -> Bool {
  identical(self, Room { ..other, members: @members, game: @game })
    and @roster() == other.roster()
    and @outbox_of(viewer) == other.outbox_of(viewer)
    and @game is some(game)
    and other.game is some(twin)
    and game.looks_like(twin, viewer)
}

spec fn Room.draws_like(self, other: Room) -> Bool {
  @game is some(game) and other.game is some(twin) and game.draws_like(twin)
}

// All that a move may change.
spec fn Room.has_only_played_since(self, before: Room) -> Bool {
  idle_since = if @game is none { @idle_since } else { before.idle_since }
  identical(self, Room { ..before, members: @members, game: @game, clock: @clock, idle_since })
}

// ## Questions, renames and refusals

// Every request but a move or a rename is a question, including any that's added later. Whoever
// asks it, the game is left alone, and nothing that the viewer is sent depends on anyone else's
// secrets.
pub fn a_question_keeps_secrets(
  take a: Room,
  take b: Room,
  viewer: PlayerId,
  id: PlayerId,
  request: Request,
  now: MonotonicTime,
) -> ProofOnly<Bool> {
  proved require a.looks_like(b, viewer)
  proved require request is not :say(_) | :answer(..) | :pass | :rename(_)
  claim result

  before = supposed_game(a)
  proof alike_games_read_alike(before, supposed_game(b), viewer)
  a.handle(id, request, now)
  b.handle(id, request, now)
  prove identical(a.game, some(before))
  prove a.outbox_of(viewer) == b.outbox_of(viewer)
  proof_only(a.looks_like(b, viewer) and identical(a.game, some(before)))
}

// Whoever renames, and whether or not it's refused, the viewer learns nobody else's secrets.
pub fn a_rename_keeps_secrets(
  take a: Room,
  take b: Room,
  viewer: PlayerId,
  id: PlayerId,
  name: Name,
  now: MonotonicTime,
) -> ProofOnly<Bool> {
  proved require a.looks_like(b, viewer)
  claim result

  a.handle(id, :rename(name), now)
  b.handle(id, :rename(name), now)
  proof_only(a.looks_like(b, viewer))
}

// A refused move changes nothing in the game. Only its player hears of it, and the reason that
// they're given doesn't depend on anyone else's secrets.
pub fn a_refusal_keeps_secrets(
  take a: Room,
  take b: Room,
  viewer: PlayerId,
  id: PlayerId,
  move: Move,
  now: MonotonicTime,
) -> ProofOnly<Bool> {
  proved require a.looks_like(b, viewer)
  claim result

  (before, twin) = (supposed_game(a), supposed_game(b))
  :refused(refusal) = before.outcome_of(id, move) else return proof_only(true)
  outcome = twin.outcome_of(id, move)
  proof game.a_refusal_keeps_secrets(before, twin, viewer, move)
  spec unheard = a.outbox_of(viewer)
  try_out_move(edit a, id, move, now)
  if id != viewer {
    prove a.outbox_of(viewer) == unheard
    return proof_only(a.outbox_of(viewer) == unheard and identical(a.game, some(before)))
  }

  prove outcome is :refused(same) and identical(same, refusal)
  try_out_move(edit b, id, move, now)
  prove a.outbox_of(viewer) == b.outbox_of(viewer)
  proof_only(a.looks_like(b, viewer) and identical(a.game, some(before)))
}

// ## Moves that are accepted
//
// Playing a line shows that its cards were in the hand, so these proofs take two rooms that both
// accept the move. It then gives nothing else away, unless it ends the game. There's a proof for
// each kind of move, since one for all of them is too long a search.

pub fn a_pass_keeps_secrets(
  take a: Room,
  take b: Room,
  viewer: PlayerId,
  id: PlayerId,
  now: MonotonicTime,
) -> ProofOnly<Bool> {
  proved require a.looks_like(b, viewer) and a.draws_like(b)
  claim result

  (next, other) = games_after(a, b, viewer, id, :pass) else return proof_only(true)
  try_out_move(edit a, id, :pass, now)
  try_out_move(edit b, id, :pass, now)
  prove identical(a.game, some(next)) and identical(b.game, some(other))
  proof alike_games_read_alike(next, other, viewer)
  prove a.outbox_of(viewer) == b.outbox_of(viewer)
  proof_only(a.looks_like(b, viewer))
}

pub fn an_offer_keeps_secrets(
  take a: Room,
  take b: Room,
  viewer: PlayerId,
  id: PlayerId,
  line: Line,
  now: MonotonicTime,
) -> ProofOnly<Bool> {
  proved require a.looks_like(b, viewer) and a.draws_like(b)
  claim result

  (next, other) = games_after(a, b, viewer, id, :offer(line)) else return proof_only(true)
  try_out_move(edit a, id, :offer(line), now)
  try_out_move(edit b, id, :offer(line), now)
  prove identical(a.game, some(next)) and identical(b.game, some(other))
  proof alike_games_read_alike(next, other, viewer)
  prove a.outbox_of(viewer) == b.outbox_of(viewer)
  proof_only(a.looks_like(b, viewer))
}

pub fn an_answer_keeps_secrets(
  take a: Room,
  take b: Room,
  viewer: PlayerId,
  id: PlayerId,
  number: Int,
  line: Line,
  now: MonotonicTime,
) -> ProofOnly<Bool> {
  proved require a.looks_like(b, viewer) and a.draws_like(b)
  claim result

  (next, other) = games_after(a, b, viewer, id, :answer(number, line)) else return proof_only(true)
  try_out_move(edit a, id, :answer(number, line), now)
  try_out_move(edit b, id, :answer(number, line), now)
  prove identical(a.game, some(next)) and identical(b.game, some(other))
  proof alike_games_read_alike(next, other, viewer)
  prove a.outbox_of(viewer) == b.outbox_of(viewer)
  proof_only(a.looks_like(b, viewer))
}

pub fn leaving_keeps_secrets(
  take a: Room,
  take b: Room,
  viewer: PlayerId,
  id: PlayerId,
  now: MonotonicTime,
) -> ProofOnly<Bool> {
  proved require a.looks_like(b, viewer) and a.draws_like(b)
  claim result

  (next, other) = games_after(a, b, viewer, id, :leave) else return proof_only(true)
  try_out_move(edit a, id, :leave, now)
  try_out_move(edit b, id, :leave, now)
  prove identical(a.game, some(next)) and identical(b.game, some(other))
  proof alike_games_read_alike(next, other, viewer)
  prove a.outbox_of(viewer) == b.outbox_of(viewer)
  proof_only(a.looks_like(b, viewer))
}

// ## The deal and the clock

// As a game begins, each player is sent only their own part of the deal.
pub fn the_deal_keeps_secrets(
  take a: Room,
  dealt: Game,
  twin: Game,
  viewer: PlayerId,
) -> ProofOnly<Bool> {
  proved require dealt.looks_like(twin, viewer)
  claim result

  if dealt.is_over() { return proof_only(true) }
  var b = copy a
  proof alike_games_read_alike(dealt, twin, viewer)

  // These texts are built as code, and not inside a `prove`, which would also have to show that
  // building them never outgrows a list.
  (order, same_order) = (view.of_order_of_play(dealt), view.of_order_of_play(twin))
  prove order == same_order
  prove dealt.players[1..].any(player => player.id == viewer)
    == twin.players[1..].any(player => player.id == viewer)
  if dealt.players.any(player => player.id == viewer) {
    (mine, same) = (view.of_overview(dealt, viewer), view.of_overview(twin, viewer))
    prove mine == same
  }

  a.begin(dealt)
  b.begin(twin)
  prove a.outbox_of(viewer) == b.outbox_of(viewer)  // The search is much longer without this.
  proof_only(a.looks_like(b, viewer))
}

// A request that starts a game sends nothing but that deal.
pub fn a_start_only_deals(
  take a: Room,
  viewer: PlayerId,
  id: PlayerId,
  request: Request,
  now: MonotonicTime,
) -> ProofOnly<Bool> {
  proved require a.game is none
  claim result

  var b = copy a
  a.handle(id, request, now)
  dealt = a.game else return proof_only(true)
  b.rng = a.rng  // Dealing took a number from it.
  b.begin(dealt)
  proof_only(a.outbox_of(viewer) == b.outbox_of(viewer))
}

// A warning gives nothing away, and nor does a pass that's made for a player who's out of time.
// That leaves a bard's move, which has the next proof.
pub fn the_clock_keeps_secrets(
  take a: Room,
  take b: Room,
  viewer: PlayerId,
  now: MonotonicTime,
) -> ProofOnly<Bool> {
  proved require a.looks_like(b, viewer) and a.draws_like(b)
  claim result

  if supposed_game(a).is_bards_turn() and a.is_due(now) { return proof_only(true) }
  if a.clock is none or (a.clock is some(clock) and now < clock.ends) {
    a.tick(now)
    b.tick(now)
    return proof_only(a.looks_like(b, viewer))
  }

  id = supposed_game(a).current_player().id
  (next, other) = games_after(a, b, viewer, id, :pass) else return proof_only(true)
  proof alike_games_read_alike(next, other, viewer)

  // Each line that the viewer will be sent is the same in both rooms. Without these steps, the
  // prover only finds that by its long search.
  prove a.name_of(id) == b.name_of(id)
  prove view.of_heading(next) == view.of_heading(other)
  prove next.current_player().id == other.current_player().id
  prove if next.current_player().id == viewer { view.of_briefing(next) == view.of_briefing(other) }

  try_out_timeout(edit a, viewer, now)
  try_out_timeout(edit b, viewer, now)
  prove identical(a.game, some(next)) and identical(b.game, some(other))
  proof_only(a.looks_like(b, viewer))
}

// When a bard is due, the room takes one number for its ties, and then does exactly what it would
// if a person in that seat had typed the bard's choice. So the rules of play bind it, and the
// proofs about moves keep its secrets.
pub fn a_bard_moves_as_a_person_does(take a: Room, now: MonotonicTime) -> ProofOnly<Bool> {
  proved require a.game is some(game) and game.is_bards_turn() and a.is_due(now)
  claim result

  var b = copy a
  before = supposed_game(a)
  a.tick(now)
  move = bard.choose(before, b.bard_rng.next())
  b.handle(before.current_player().id, move, now)
  proof_only(identical(a, b))
}

// ## Helpers
//
// Only the proofs above call these.

// Games that look alike are at the same turn, and the viewer is shown the same text for both.
proof fn alike_games_read_alike(a: Game, b: Game, viewer: PlayerId) {
  require a.looks_like(b, viewer)
  claim a.is_over() == b.is_over() and a.current_player().id == b.current_player().id
  claim a.current_player().name == b.current_player().name
  claim view.of_heading(a) == view.of_heading(b)
  claim if a.current_player().id == viewer { view.of_briefing(a) == view.of_briefing(b) }
  claim if a.players.any(player => player.id == viewer) {
    a.player(viewer) == b.player(viewer)
      and view.of_secrets(a, viewer) == view.of_secrets(b, viewer)
  }

  game.as_many_stay(a.players, b.players)
}

// The game in a room that the proof supposes to have one.
fn supposed_game(room: Room) -> Game { room.game else panic("the proof is about a game") }

// Returns both games as the move leaves them, if it's accepted in both and doesn't end them.
fn games_after(a: Room, b: Room, viewer: PlayerId, id: PlayerId, move: Move) -> (Game, Game)? {
  proved require a.looks_like(b, viewer) and a.draws_like(b)
  claim if result is some((next, other)) {
    next.looks_like(other, viewer) and not next.is_over() and not other.is_over()
  }

  (before, twin) = (supposed_game(a), supposed_game(b))
  :made(next) = before.outcome_of(id, move) else return none
  :made(other) = twin.outcome_of(id, move) else return none
  proof game.a_move_keeps_secrets(before, twin, viewer, id, move)
  if next.is_over() { none } else { (next, other) }
}

// Makes a move as a player's connection would. Its claims link the room's code to `outcome_of`,
// which is what game_secrecy.stet reasons about.
fn try_out_move(edit room: Room, id: PlayerId, move: Move, now: MonotonicTime) {
  // The room's game changes just as the game's own rules say, and is put away when it's over.
  claim if old room.game is some(game) and game.outcome_of(id, move) returns outcome {
    match outcome {
      :refused(_) => identical(room.game, old room.game)
      :made(next) => if next.is_over() {
        room.game is none
      } else {
        identical(room.game, some(next))
      }
    }
  }

  claim room.has_only_played_since(old room)
  claim move is :leave or room.roster() == (old room).roster()
  claim if old room.game is not none { room.has_wound(old room.clock, now) }

  match move {
    :offer(line) => room.handle(id, :say(line), now)
    :answer(number, line) => room.handle(id, :answer(number, line), now)
    :pass => room.handle(id, :pass, now)
    :leave => room.leave(id, now)
  }
}

// Ticks when a person's time is up. Its claims say all that comes of that in one room, if the game
// goes on, so that the proof about the clock only has to compare two.
fn try_out_timeout(edit room: Room, viewer: PlayerId, now: MonotonicTime) {
  proved require room.clock is some(clock) and now >= clock.ends
  proved require room.game is some(game) and not game.is_bards_turn()
  claim room.has_only_played_since(old room)
  claim room.has_wound(old room.clock, now) and room.roster() == (old room).roster()
  claim if old room.game is some(game)
      and game.outcome_of(game.current_player().id, :pass) returns :made(next)
      and not next.is_over() {
    name = (old room).name_of(game.current_player().id)
    told = (old room).outbox_of(viewer)
      ?.with_line("{name} is out of time.")
      .with_line("{name} passes.")
      .with_line(view.of_heading(next))
    identical(room.game, some(next))
      and room.outbox_of(viewer)
        == if next.current_player().id == viewer {
          told?.with_line(view.of_briefing(next))
        } else {
          told
        }
  }

  // All but the tick only guides the prover, which otherwise needs its long search.
  before = supposed_game(room)
  id = before.current_player().id
  outcome = before.outcome_of(id, :pass)
  spec heard = room.outbox_of(viewer)
    ?.with_line("{room.name_of(id)} is out of time.")
    .with_line("{room.name_of(id)} passes.")
  room.tick(now)
  if outcome is :made(after) and not after.is_over() {
    prove identical(room.game, some(after))
    spec announced = heard?.with_line(view.of_heading(after))
    if after.current_player().id == viewer {
      prove room.outbox_of(viewer) == announced?.with_line(view.of_briefing(after))
    } else {
      prove room.outbox_of(viewer) == announced
    }
  }
}
