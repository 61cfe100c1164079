// Proves that how a move turns out doesn't depend on the hands and endings that a player can't see.
// room/secrecy.stet carries that through to what they're sent. The program never calls this code.
part of game

// The two games differ at most in the other players' hands and endings, and in the cards to come.
pub spec fn Game.looks_like(self, other: Game, viewer: PlayerId) -> Bool {
  identical(self, Game { ..other, players: @players, rng: @rng })
    and same_seats(@players, other.players)
    and every seat, player in @players { player.id != viewer or player == other.players[seat] }
}

spec fn same_seats(a: [Player], b: [Player]) -> Bool {
  a.size == b.size and every seat, player in a {
    player.id == b[seat].id and player.name == b[seat].name and player.has_left == b[seat].has_left
  }
}

pub spec fn Game.draws_like(self, other: Game) -> Bool { identical(@rng, other.rng) }

pub proof fn as_many_stay(a: [Player], b: [Player]) {
  require same_seats(a, b)
  claim a.count(player => not player.has_left) == b.count(player => not player.has_left)
}

proof fn same_next_turn(a: Game, b: Game, turn: Int) {
  require same_seats(a.players, b.players) and a.rounds == b.rounds
  require a.has_moved_on_from(turn) and b.has_moved_on_from(turn)
  claim a.is_over() == b.is_over()
  claim a.is_over() or a.turn == b.turn

  prove if a.turn < b.turn { b.players[a.turn % b.players.size].has_left }
  prove if b.turn < a.turn { a.players[b.turn % a.players.size].has_left }
}

pub type Move = offer(Line) | answer(Int, Line) | pass | leave
pub type Outcome = made(Game) | refused(Refusal)

// A claim can't call a method that edits, so this makes the move in a copy.
pub fn Game.outcome_of(self, id: PlayerId, move: Move) -> Outcome {
  var game = copy self
  {
    match move {
      :offer(line) => _ = game.offer(id, line)
      :answer(number, line) => game.answer(id, number, line)
      :pass => game.pass(id)
      :leave => game.leave(id)
    }
  } catch refusal {
    return :refused(refusal)
  }

  :made(game)
}

// Once a game is over, its endings are read out.
pub spec fn Game.ends_or_looks_like(self, other: Game, viewer: PlayerId) -> Bool {
  @is_over() == other.is_over() and (@is_over() or @looks_like(other, viewer))
}

// Whether my move is refused, and why, doesn't depend on anyone else's secrets.
pub proof fn a_refusal_keeps_secrets(a: Game, b: Game, viewer: PlayerId, move: Move) {
  require a.looks_like(b, viewer)
  claim if a.outcome_of(viewer, move) is :refused(refusal) {
    b.outcome_of(viewer, move) is :refused(same) and same == refusal
  }

  as_many_stay(a.players, b.players)
}

// Nor does anything that I can see after a move, whoever made it.
pub proof fn a_move_keeps_secrets(a: Game, b: Game, viewer: PlayerId, id: PlayerId, move: Move) {
  require a.looks_like(b, viewer) and a.draws_like(b)
  claim if a.outcome_of(id, move) returns :made(next)
      and b.outcome_of(id, move) returns :made(other) {
    next.ends_or_looks_like(other, viewer)
  }

  as_many_stay(a.players, b.players)
  if a.outcome_of(id, move) returns :made(next) and b.outcome_of(id, move) returns :made(other) {
    prove same_seats(next.players, other.players) by { cases move }
    as_many_stay(next.players, other.players)
    prove (next.turn == a.turn) == (other.turn == a.turn) by { cases move }
    if next.turn != a.turn { same_next_turn(next, other, a.turn) }
    prove next.is_over() == other.is_over()
    prove next.waiting == other.waiting by { cases move }
    prove identical(next.ballad, other.ballad) by { cases move }
    prove every seat, player in next.players {
      player.id != viewer or player == other.players[seat]
    } by {
      cases move
    }
  }
}
