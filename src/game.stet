// One game. In a turn, a player may answer one waiting line, and then offers a line or passes. The
// player who opens has nothing to answer, so they get an extra turn at the end, only for answering.
part game_secrecy

import random { Rng }
import ./ballad { Ballad, Mismatch, SignedLine }
import ./cards { Phrase }
import ./ending { Ending }
import ./hand { Hand }
import ./identity { PlayerId }
import ./line { Line }
import ./village { Obstacle, Village }

pub const min_players = 2

pub data Entrant { id: PlayerId, name: Text }

pub data Player { id: PlayerId, name: Text, hand: Hand, ending: Ending, has_left: Bool = false }

pub data WaitingLine { number: Int, signed: SignedLine }

pub type Game {
  pub readonly players: List<Player>,       // in the order of play
  pub readonly bards: List<PlayerId> = [],  // the players that the server runs
  pub readonly rounds: Size,
  pub readonly ballad: Ballad,
  pub readonly waiting: List<WaitingLine> = [],
  pub readonly turn: Size = 0,
  pub readonly has_answered: Bool = false,  // in this turn
  lines_offered: Size = 0,
  rng: Rng,
}
  // Only an answer changes the village or the ballad.
  claim every method except [answer] { identical(@ballad, old @ballad) }

  // An id stands for one player, so nobody plays from, or is shown, another's hand.
  claim @players.size >= min_players and @players.all_distinct(player => player.id)

  // Two players only have the same name if one of them has left.
  claim every seat, player in @players {
    every other in @players[..seat] {
      player.has_left or other.has_left or player.name != other.name
    }
  }

  claim every method except [rename] {
    every seat, was in old @players { @players[seat].name == was.name }
  }

  // Everyone keeps their seat and their ending, and only the player in turn gets new cards.
  claim every method {
    @rounds == old @rounds
      and @players.size == old @players.size
      and every seat, was in old @players {
        @players[seat].id == was.id
          and @players[seat].ending == was.ending
          and (seat == (old self).seat() or @players[seat].hand == was.hand)
      }
  }

  // Nobody is put out of the game, or let back in.
  claim every method except [leave] {
    every seat, was in old @players { @players[seat].has_left == was.has_left }
  }

  // A line waits until it's answered, under a number that no other line has had.
  claim every method except [offer, answer] { @waiting == old @waiting }
  claim every method { @lines_offered >= old @lines_offered }
  claim every at, each in @waiting {
    each.number <= @lines_offered
      and every earlier in 0..at { @waiting[earlier].number < each.number }
  }

pub type Refusal =
  | not_your_turn
  | not_in_hand(Phrase)
  | cannot_happen(Obstacle)
  | too_late_to_offer
  | already_answered
  | no_such_line(Int)
  | mismatch(Mismatch)

// A crowd plays fewer rounds, so that a game doesn't drag.
pub fn rounds_for(players: Int) -> Size {
  if players <= 3 { 5 } else { 4 }
}

pub fn Game.new(entrants: [Entrant], rounds: Size, seed: i128, bards: [PlayerId] = []) -> Game {
  require entrants.size >= min_players
  require every at, each in entrants {
    every earlier in 0..at {
      entrants[earlier].id != each.id and entrants[earlier].name != each.name
    }
  }

  // A game begins with everyone present, and nothing said or sung.
  claim result.players.size == entrants.size
  claim every player in result.players {
    entrants.has(Entrant { id: player.id, name: player.name }) and not player.has_left
  }

  claim result.waiting == [] and result.ballad.couplets == []

  var rng = random.new(seed)
  village = Village.scattered(edit rng)
  var players = List<Player>()
  for at, entrant in entrants {
    invariant players.size == at
    invariant every seat, player in players {
      player.id == entrants[seat].id and player.name == entrants[seat].name and not player.has_left
    }

    players.push(Player {
      id: entrant.id,
      name: entrant.name,
      hand: Hand.dealt(edit rng),
      ending: Ending.dealt(village, edit rng),
    })
  }

  spec unshuffled = players
  rng.shuffle(edit players)
  proof permutation_distinct(players, unshuffled, player => player.id)
  Game { players, bards, rounds, ballad: Ballad.new(village), rng }
}

// ## Turns

fn Game.last_turn(self) -> Int { @rounds * @players.size }

pub fn Game.is_last_turn(self) -> Bool { @turn == @last_turn() }

pub fn Game.is_over(self) -> Bool {
  @turn > @last_turn() or @players.count(player => not player.has_left) < min_players
}

fn Game.seat(self) -> Int { @turn % @players.size }

// Counts from 1.
pub fn Game.round(self) -> Int { @turn / @players.size + 1 }

pub fn Game.current_player(self) -> read Player { @players[@seat()] }

pub fn Game.is_turn_of(self, id: PlayerId) -> Bool { not @is_over() and @current_player().id == id }

pub fn Game.is_bards_turn(self) -> Bool { @bards.has(@current_player().id) }

pub fn Game.player(self, id: PlayerId) -> read Player {
  claim result.id == id and @players.has(result)

  @players.first_where(player => player.id == id) else panic("only a player is looked up")
}

fn Game.end_turn(edit self) {
  claim @has_moved_on_from(old @turn) and @players == old @players

  @has_answered = false
  @turn += 1
  while not @is_over() and @current_player().has_left { @turn += 1 }
}

// The next player who's still here has a fresh turn, and nobody who's here was skipped.
spec fn Game.has_moved_on_from(self, turn: Int) -> Bool {
  0 <= turn < @turn
    and not @has_answered
    and (@is_over() or not @players[@turn % @players.size].has_left)
    and every skipped in turn + 1..@turn { @players[skipped % @players.size].has_left }
}

// ## Moves

spec fn Game.may_play(self, id: PlayerId, line: Line) -> Bool {
  @is_turn_of(id) and every player in @players {
    if player.id == id { player.hand.covers(line) }
  }
}

fn Game.check_may_play(self, id: PlayerId, line: Line) {
  if not @is_turn_of(id) { fail Refusal.not_your_turn }
  if @current_player().hand.missing_for(line) is some(phrase) { fail Refusal.not_in_hand(phrase) }
}

fn Game.signed_by(self, id: PlayerId, line: Line) -> SignedLine {
  claim result.author == id and result.line == line
  claim @players.any(player => player.id == id and player.name == result.signature)

  SignedLine { author: id, signature: @player(id).name, line }
}

spec fn Game.has_spent(self, before: Game, line: Line) -> Bool {
  @players.get(before.seat())?.hand == hand_after(before.current_player().hand, line, before.rng)
}

// These two let a claim say what the next cards are, without drawing them.
fn hand_after(hand: Hand, line: Line, rng: Rng) -> Hand {
  var next = copy hand, drawn = copy rng
  next.spend(line, edit drawn)
  next
}

fn next_hand(rng: Rng) -> Hand {
  var drawn = copy rng
  Hand.dealt(edit drawn)
}

fn Game.spend_cards(edit self, line: Line) {
  claim @has_spent(old self, line) and @turn == old @turn

  seat = @seat()
  @players[seat].hand.spend(line, edit @rng)
}

// Leaves a line waiting for an answer, ends the turn, and returns the line's number.
pub fn Game.offer(edit self, id: PlayerId, line: Line) -> Int fails Refusal {
  claim succeeds
    == ((old self).may_play(id, line)
      and not (old self).is_last_turn()
      and (old @ballad).village.obstacle_to(line.event) is none)
  claim if succeeds {
    @waiting
      == old @waiting + [WaitingLine { number: result, signed: (old self).signed_by(id, line) }]
  }

  claim if succeeds { result > old @lines_offered }
  claim if succeeds { @has_spent(old self, line) and @has_moved_on_from(old @turn) }
  claim if fails { identical(self, old self) }

  @check_may_play(id, line)
  if @is_last_turn() { fail Refusal.too_late_to_offer }
  if @ballad.village.obstacle_to(line.event) is some(obstacle) {
    fail Refusal.cannot_happen(obstacle)
  }

  @lines_offered += 1
  @waiting.push(WaitingLine { number: @lines_offered, signed: @signed_by(id, line) })
  @spend_cards(line)
  @end_turn()
  @lines_offered
}

// Nobody answers their own line.
pub fn Game.lines_open_to(self, id: PlayerId) -> List<WaitingLine> {
  @waiting.filter(each => each.signed.author != id)
}

fn Game.waiting_line(self, number: Int) -> SignedLine? {
  claim (result is not none) == @waiting.any(each => each.number == number)
  claim every each in @waiting {
    if each.number == number { result == each.signed }
  }

  @waiting.first_where(each => each.number == number)?.signed
}

// Completes the waiting line that has this number, so that both lines happen.
pub fn Game.answer(edit self, id: PlayerId, number: Int, line: Line) fails Refusal {
  claim succeeds
    == ((old self).may_play(id, line)
      and not old @has_answered
      and (old self).waiting_line(number) is some(first)
      and (old @ballad).accepts(first, (old self).signed_by(id, line)))

  // The ballad gains just these two lines, and the first can't be answered again.
  claim if succeeds {
    @ballad.couplets.last() is some(couplet)
      and @ballad.couplets == old @ballad.couplets + [couplet]
      and (old self).waiting_line(number) == couplet.first
      and couplet.second == (old self).signed_by(id, line)
      and @waiting_line(number) is none
  }

  // The other lines go on waiting.
  claim if succeeds {
    @waiting == (old @waiting).filter(each => each.number != number)
  }

  claim if succeeds { @has_spent(old self, line) }

  // The turn goes on with its answer used, unless it was the last word.
  claim if succeeds {
    if (old self).is_last_turn() {
      @is_over() and @has_moved_on_from(old @turn)
    } else {
      @turn == old @turn and @has_answered
    }
  }

  // A refused answer costs no card and no turn, and leaves the first line waiting.
  claim if fails { identical(self, old self) }

  @check_may_play(id, line)
  if @has_answered { fail Refusal.already_answered }
  first = @waiting_line(number) else fail Refusal.no_such_line(number)
  @ballad.add(first, @signed_by(id, line)) catch e { fail Refusal.mismatch(e) }

  @waiting.retain(each => each.number != number)
  @spend_cards(line)
  @has_answered = true
  if @is_last_turn() { @end_turn() }
}

// Ends the turn with no line, in exchange for a new hand.
pub fn Game.pass(edit self, id: PlayerId) fails Refusal {
  claim succeeds == (old self).is_turn_of(id)
  claim if succeeds { @has_moved_on_from(old @turn) } else { identical(self, old self) }
  claim if succeeds { @players[(old self).seat()].hand == next_hand(old @rng) }

  if not @is_turn_of(id) { fail Refusal.not_your_turn }
  seat = @seat()
  @players[seat].hand = Hand.dealt(edit @rng)
  @end_turn()
}

// The player's lines go on waiting, and their turns are skipped.
pub fn Game.leave(edit self, id: PlayerId) {
  claim every seat, was in old @players {
    @players[seat].has_left == (was.has_left or was.id == id) and @players[seat].hand == was.hand
  }

  // It only ends a turn if that's the leaver's own.
  claim if (old self).is_turn_of(id) {
    @has_moved_on_from(old @turn)
  } else {
    @turn == old @turn and @has_answered == old @has_answered
  }

  was_their_turn = @is_turn_of(id)
  for edit player in @players {
    if player.id == id { player.has_left = true }
  }

  if was_their_turn { @end_turn() }
}

// The lines that the player has already played keep their signature.
pub fn Game.rename(edit self, id: PlayerId, name: Text) {
  require @players.all(player => player.has_left or player.name != name)
  claim @is_renamed_from(old self, id, name)

  for edit player in @players {
    if player.id == id { player.name = name }
  }
}

// This player's name is all that has changed.
pub spec fn Game.is_renamed_from(self, before: Game, id: PlayerId, name: Text) -> Bool {
  identical(self, Game { ..before, players: @players })
    and @players.size == before.players.size
    and every seat, was in before.players {
      @players[seat] == if was.id == id { Player { ..was, name } } else { was }
    }
}

pub fn Game.winners(self) -> List<Player> {
  require @is_over()
  claim every player: Player {
    result.has(player)
      == (@players.has(player) and not player.has_left and player.ending.is_true(@ballad.village))
  }

  @players.filter(player => not player.has_left and player.ending.is_true(@ballad.village))
}
