// Proves that what a player is sent doesn't depend on anyone else's hand or ending. Each proof does
// the same thing in two rooms that look alike to one player, and shows that they still do. The
// program never calls this code.
part of room

// Both rooms are in a game, and they differ at most in what the viewer may not know: the others'
// hands and endings, the cards to come, and what the others have been sent.
spec fn Room.looks_like(self, other: Room, viewer: PlayerId) -> Bool {
  identical(self, Room { ..other, members: @members, game: @game })
    and @roster() == other.roster()
    and @outbox_of(viewer) == other.outbox_of(viewer)
    and @game is some(game)
    and other.game is some(twin)
    and game.looks_like(twin, viewer)
}

spec fn Room.draws_like(self, other: Room) -> Bool {
  @game is some(game) and other.game is some(twin) and game.draws_like(twin)
}

proof fn same_texts(a: Game, b: Game, viewer: PlayerId) {
  require a.looks_like(b, viewer)
  claim a.is_over() == b.is_over() and a.current_player().id == b.current_player().id
  claim a.current_player().name == b.current_player().name
  claim view.of_heading(a) == view.of_heading(b)
  claim if a.current_player().id == viewer { view.of_briefing(a) == view.of_briefing(b) }
  claim if a.players.any(player => player.id == viewer) {
    a.player(viewer) == b.player(viewer)
      and view.of_secrets(a, viewer) == view.of_secrets(b, viewer)
  }

  game.as_many_stay(a.players, b.players)
}

fn Room.playing(self) -> Game { @game else panic("the proof is about a game") }

// Every request but a move or a rename is a question, including any that's added later. Whoever
// asks it, the game is left alone, and nothing that the viewer is sent depends on anyone else's
// secrets.
pub fn a_question_keeps_secrets(
  take a: Room,
  take b: Room,
  viewer: PlayerId,
  id: PlayerId,
  request: Request,
  now: MonotonicTime,
) -> ProofOnly<Bool> {
  proved require a.looks_like(b, viewer)
  proved require request is not :say(_) | :answer(..) | :pass | :rename(_)
  claim result

  before = a.playing()
  proof same_texts(before, b.playing(), viewer)
  a.handle(id, request, now)
  b.handle(id, request, now)
  prove identical(a.game, some(before))
  prove a.outbox_of(viewer) == b.outbox_of(viewer)
  proof_only(a.looks_like(b, viewer) and identical(a.game, some(before)))
}

// Whoever renames, and whether or not it's refused, the viewer learns nobody else's secrets.
pub fn a_rename_keeps_secrets(
  take a: Room,
  take b: Room,
  viewer: PlayerId,
  id: PlayerId,
  name: Name,
  now: MonotonicTime,
) -> ProofOnly<Bool> {
  proved require a.looks_like(b, viewer)
  claim result

  a.handle(id, :rename(name), now)
  b.handle(id, :rename(name), now)
  proof_only(a.looks_like(b, viewer))
}

// All that a move may change.
spec fn Room.has_only_played_since(self, before: Room) -> Bool {
  idle_since = if @game is none { @idle_since } else { before.idle_since }
  identical(self, Room { ..before, members: @members, game: @game, clock: @clock, idle_since })
}

// Makes a move as a player's connection would.
fn Room.make(edit self, id: PlayerId, move: Move, now: MonotonicTime) {
  // The room's game changes just as the game's own rules say, and is put away when it's over.
  claim if old @game is some(game) and game.outcome_of(id, move) returns outcome {
    match outcome {
      :refused(_) => identical(@game, old @game)
      :made(next) => if next.is_over() { @game is none } else { identical(@game, some(next)) }
    }
  }

  claim @has_only_played_since(old self)
  claim move is :leave or @roster() == (old self).roster()

  claim if old @game is not none { @has_wound(old @clock, now) }

  match move {
    :offer(line) => @handle(id, :say(line), now)
    :answer(number, line) => @handle(id, :answer(number, line), now)
    :pass => @handle(id, :pass, now)
    :leave => @leave(id, now)
  }
}

// A refused move changes nothing in the game. Only its player hears of it, and the reason that
// they're given doesn't depend on anyone else's secrets.
pub fn a_refusal_keeps_secrets(
  take a: Room,
  take b: Room,
  viewer: PlayerId,
  id: PlayerId,
  move: Move,
  now: MonotonicTime,
) -> ProofOnly<Bool> {
  proved require a.looks_like(b, viewer)
  claim result

  (before, twin) = (a.playing(), b.playing())
  :refused(refusal) = before.outcome_of(id, move) else return proof_only(true)
  outcome = twin.outcome_of(id, move)
  proof game.a_refusal_keeps_secrets(before, twin, viewer, move)
  spec unheard = a.outbox_of(viewer)
  a.make(id, move, now)
  if id != viewer {
    prove a.outbox_of(viewer) == unheard
    return proof_only(a.outbox_of(viewer) == unheard and identical(a.game, some(before)))
  }

  prove outcome is :refused(same) and identical(same, refusal)
  b.make(id, move, now)
  prove a.outbox_of(viewer) == b.outbox_of(viewer)
  proof_only(a.looks_like(b, viewer) and identical(a.game, some(before)))
}

// ## Moves that are accepted
//
// Playing a line shows that its cards were in the hand, so these proofs take two rooms that both
// accept the move. It then gives nothing else away, unless it ends the game. There's a proof for
// each kind of move, since one for all of them is too long a search.

// Returns both games as the move leaves them, if it's accepted in both and doesn't end them.
fn goes_on(a: Room, b: Room, viewer: PlayerId, id: PlayerId, move: Move) -> (Game, Game)? {
  proved require a.looks_like(b, viewer) and a.draws_like(b)
  claim if result is some((next, other)) {
    next.looks_like(other, viewer) and not next.is_over() and not other.is_over()
  }

  (before, twin) = (a.playing(), b.playing())
  :made(next) = before.outcome_of(id, move) else return none
  :made(other) = twin.outcome_of(id, move) else return none
  proof game.a_move_keeps_secrets(before, twin, viewer, id, move)
  if next.is_over() { none } else { (next, other) }
}

pub fn a_pass_keeps_secrets(
  take a: Room,
  take b: Room,
  viewer: PlayerId,
  id: PlayerId,
  now: MonotonicTime,
) -> ProofOnly<Bool> {
  proved require a.looks_like(b, viewer) and a.draws_like(b)
  claim result

  (next, other) = goes_on(a, b, viewer, id, :pass) else return proof_only(true)
  a.make(id, :pass, now)
  b.make(id, :pass, now)
  proof same_texts(next, other, viewer)
  proof_only(a.looks_like(b, viewer))
}

pub fn an_offer_keeps_secrets(
  take a: Room,
  take b: Room,
  viewer: PlayerId,
  id: PlayerId,
  line: Line,
  now: MonotonicTime,
) -> ProofOnly<Bool> {
  proved require a.looks_like(b, viewer) and a.draws_like(b)
  claim result

  (next, other) = goes_on(a, b, viewer, id, :offer(line)) else return proof_only(true)
  a.make(id, :offer(line), now)
  b.make(id, :offer(line), now)
  proof same_texts(next, other, viewer)
  proof_only(a.looks_like(b, viewer))
}

pub fn an_answer_keeps_secrets(
  take a: Room,
  take b: Room,
  viewer: PlayerId,
  id: PlayerId,
  number: Int,
  line: Line,
  now: MonotonicTime,
) -> ProofOnly<Bool> {
  proved require a.looks_like(b, viewer) and a.draws_like(b)
  claim result

  (next, other) = goes_on(a, b, viewer, id, :answer(number, line)) else return proof_only(true)
  a.make(id, :answer(number, line), now)
  b.make(id, :answer(number, line), now)
  proof same_texts(next, other, viewer)
  proof_only(a.looks_like(b, viewer))
}

pub fn leaving_keeps_secrets(
  take a: Room,
  take b: Room,
  viewer: PlayerId,
  id: PlayerId,
  now: MonotonicTime,
) -> ProofOnly<Bool> {
  proved require a.looks_like(b, viewer) and a.draws_like(b)
  claim result

  (next, other) = goes_on(a, b, viewer, id, :leave) else return proof_only(true)
  a.make(id, :leave, now)
  b.make(id, :leave, now)
  prove identical(a.game, some(next)) and identical(b.game, some(other))
  proof same_texts(next, other, viewer)
  prove a.outbox_of(viewer) == b.outbox_of(viewer)
  proof_only(a.looks_like(b, viewer))
}

// ## The deal and the clock

// As a game begins, each player is sent only their own part of the deal.
pub fn the_deal_keeps_secrets(
  take a: Room,
  dealt: Game,
  twin: Game,
  viewer: PlayerId,
) -> ProofOnly<Bool> {
  proved require dealt.looks_like(twin, viewer)
  claim result

  if dealt.is_over() { return proof_only(true) }
  var b = copy a
  proof same_texts(dealt, twin, viewer)
  (order, same_order) = (view.of_order_of_play(dealt), view.of_order_of_play(twin))
  prove order == same_order
  prove dealt.players[1..].any(player => player.id == viewer)
    == twin.players[1..].any(player => player.id == viewer)
  if dealt.players.any(player => player.id == viewer) {
    (mine, same) = (view.of_overview(dealt, viewer), view.of_overview(twin, viewer))
    prove mine == same
  }

  a.begin(dealt)
  b.begin(twin)
  prove a.outbox_of(viewer) == b.outbox_of(viewer)  // The search is much longer without this.
  proof_only(a.looks_like(b, viewer))
}

// A request that starts a game sends nothing but that deal.
pub fn a_start_only_deals(
  take a: Room,
  viewer: PlayerId,
  id: PlayerId,
  request: Request,
  now: MonotonicTime,
) -> ProofOnly<Bool> {
  proved require a.game is none
  claim result

  var b = copy a
  a.handle(id, request, now)
  dealt = a.game else return proof_only(true)
  b.rng = a.rng  // Dealing took a number from it.
  b.begin(dealt)
  proof_only(a.outbox_of(viewer) == b.outbox_of(viewer))
}

// A warning gives nothing away, and nor does a pass that's made for a player who's out of time.
// That leaves a bard's move, which has the next proof.
pub fn the_clock_keeps_secrets(
  take a: Room,
  take b: Room,
  viewer: PlayerId,
  now: MonotonicTime,
) -> ProofOnly<Bool> {
  proved require a.looks_like(b, viewer) and a.draws_like(b)
  claim result

  if a.playing().is_bards_turn() and a.is_due(now) { return proof_only(true) }
  if a.clock is none or (a.clock is some(clock) and now < clock.ends) {
    a.tick(now)
    b.tick(now)
    return proof_only(a.looks_like(b, viewer))
  }

  id = a.playing().current_player().id
  (next, other) = goes_on(a, b, viewer, id, :pass) else return proof_only(true)
  proof same_texts(next, other, viewer)
  (name, same_name) = (a.name_of(id), b.name_of(id))
  prove name == same_name
  (title, same_title) = (view.of_heading(next), view.of_heading(other))
  prove title == same_title
  prove next.current_player().id == other.current_player().id
  if next.current_player().id == viewer {
    (mine, same) = (view.of_briefing(next), view.of_briefing(other))
    prove mine == same
  }

  a.run_out_of_time(viewer, now)
  b.run_out_of_time(viewer, now)
  prove identical(a.game, some(next)) and identical(b.game, some(other))
  proof_only(a.looks_like(b, viewer))
}

// Ticks when a person's time is up, and says all that comes of it if the game goes on.
fn Room.run_out_of_time(edit self, viewer: PlayerId, now: MonotonicTime) {
  proved require @clock is some(clock) and now >= clock.ends
  proved require @game is some(game) and not game.is_bards_turn()
  claim @has_only_played_since(old self)
  claim @has_wound(old @clock, now) and @roster() == (old self).roster()
  claim if old @game is some(game)
      and game.outcome_of(game.current_player().id, :pass) returns :made(next)
      and not next.is_over() {
    name = (old self).name_of(game.current_player().id)
    told = (old self).outbox_of(viewer)
      ?.with_line("{name} is out of time.")
      .with_line("{name} passes.")
      .with_line(view.of_heading(next))
    identical(@game, some(next))
      and @outbox_of(viewer)
        == if next.current_player().id == viewer {
          told?.with_line(view.of_briefing(next))
        } else {
          told
        }
  }

  before = @playing()
  id = before.current_player().id
  outcome = before.outcome_of(id, :pass)
  who = @name_of(id)
  (first, second) = ("{who} is out of time.", "{who} passes.")
  spec heard = @outbox_of(viewer)?.with_line(first).with_line(second)
  @tick(now)
  if outcome is :made(after) and not after.is_over() {
    prove identical(@game, some(after))
    title = view.of_heading(after)
    if after.current_player().id == viewer {
      mine = view.of_briefing(after)
      prove @outbox_of(viewer) == heard?.with_line(title).with_line(mine)
    } else {
      prove @outbox_of(viewer) == heard?.with_line(title)
    }
  }
}

// When a bard is due, the room takes one number for its ties, and then does exactly what it would
// if a person in that seat had typed the bard's choice. So the rules of play bind it, and the
// proofs about moves keep its secrets.
pub fn a_bard_moves_as_a_person_does(take a: Room, now: MonotonicTime) -> ProofOnly<Bool> {
  proved require a.game is some(game) and game.is_bards_turn() and a.is_due(now)
  claim result

  var b = copy a
  before = a.playing()
  a.tick(now)
  move = bard.choose(before, b.bard_rng.next())
  b.handle(before.current_player().id, move, now)
  proof_only(identical(a, b))
}
