// A room of players, and what each of them has yet to be sent. Nothing here waits or uses a port.
part room/clock, room/pace, room/outbox
part room/terms, room/pace_proofs, room/secrecy

import random { Rng }
import rate_limit { Bucket, BucketLimit }
import ./advice
import ./bard
import ./command { Name, Request }
import ./game { Entrant, Game, Move, Refusal, min_players, rounds_for }
import ./hint
import ./identity { PlayerId }
import ./line { Line }
import ./prose { listed }
import ./view

const max_players = 6
const max_silence = 30m  // between games

const game_under_way = "A game is under way in that room. Try another: join NAME ROOM"
const bards_between_games = "Bards only come and go between games."

// A bard reads nothing, so it has no outbox.
data Member { id: PlayerId, name: Name, outbox: Outbox? }

fn Member.is_bard(self) -> Bool { @outbox is none }

fn Member.title(self) -> Text { view.of_name(@name, @is_bard()) }

pub type Room {
  name: Name,
  rng: Rng,  // for deals alone, so that bards and hints don't change what's dealt
  bard_rng: Rng,
  hint_rng: Rng,
  turn_time: Duration,
  allowance: Bucket,  // the room's and not a player's, or leaving and joining would renew it
  members: List<Member> = [],  // in the order that they came
  ids_given: Size = 0,
  game: Game? = none,
  clock: TurnClock? = none,
  idle_since: MonotonicTime,  // when the last game ended, or the room opened
}
  // An id stands for one member, so nobody is sent another's news.
  claim @members.all_distinct(member => member.id)
  claim every member in @members { Int(member.id) < @ids_given }

  // No two players who are in a room together have the same name.
  claim @members.all_distinct(member => member.name)
  claim @members.size <= max_players

// Why a command was refused, in words for the player.
pub data Refused { reason: Text }

pub fn Room.new(name: Name, seed: i128, turn_time: Duration, now: MonotonicTime) -> Room {
  Room {
    name,
    rng: random.new(seed),
    bard_rng: random.stream(seed, 1),
    hint_rng: random.stream(seed, 2),
    turn_time,
    allowance: Bucket.full(pace, now),
    idle_since: now,
  }
}

pub fn Room.is_deserted(self) -> Bool { @members.all(member => member.is_bard()) }

// ## Coming and going

pub fn Room.join(edit self, name: Name, now: MonotonicTime) -> PlayerId {
  // Nobody slips into a game, even under the name of a player who has left it.
  claim if old @game is not none { fails and identical(self, old self) }

  // Nor are they told anything about it, or a player could peek from a second connection.
  claim if old @game is not none { fails Refused(refused) and refused.reason == game_under_way }

  // A refused join removes nobody, and no join costs a person their seat.
  claim if fails { identical(self, old self) }
  claim @has_the_people_of(old self)

  if @game is not none { fail Refused { reason: game_under_way } }
  @check_pace(now)
  @check_name_is_free(name)
  if @members.size >= max_players {
    newest_bard = @members.last_where(member => member.is_bard())
      else fail Refused { reason: "That room is full. Try another: join NAME ROOM" }
    @dismiss(newest_bard.name)
  }

  @spend_allowance(now)
  @seat(name, Outbox {})
}

fn Room.rename(edit self, id: PlayerId, name: Name) {
  claim succeeds == (old self).roster().all(each => each.name != name)
  claim if fails { identical(self, old self) }

  // Everyone keeps their place in the room, and only this player's name changes.
  claim if succeeds { @roster() == with_name((old self).roster(), id, name) }
  claim @has_the_people_of(old self)

  // It isn't a move, so the clock, the cards to come and the rest of the game are left alone.
  claim identical(self, Room { ..old self, members: @members, game: @game })
  claim if succeeds {
    if old @game is some(was) {
      @game is some(game) and game.is_renamed_from(was, id, name)
    } else {
      @game is none
    }
  }

  @check_name_is_free(name)
  @tell_everyone("{@name_of(id)} is now called {name}.")
  @rename_member(id, name)
  if edit @game is some(game) { game.rename(id, name) }
}

fn Room.rename_member(edit self, id: PlayerId, name: Name) {
  proved require not @has_member(name)
  claim identical(self, Room { ..old self, members: @members })
  claim @roster() == with_name((old self).roster(), id, name)
  claim every each: PlayerId { @outbox_of(each) == (old self).outbox_of(each) }

  position = @position_of(id)
  @members[position].name = name
}

fn Room.invite(edit self) {
  claim succeeds == (old @game is none and old @members.size < max_players)
  claim @has_the_people_of(old self)

  if @game is not none { fail Refused { reason: bards_between_games } }
  if @members.size >= max_players { fail Refused { reason: "The room is full." } }

  name = bard.names.first_where(each => not @has_member(each))
    else panic("there are as many names as seats")
  _ = @seat(name, none)
}

fn Room.dismiss(edit self, name: Str) {
  claim succeeds
    == (old @game is none and (old @members).any(each => each.name == name and each.is_bard()))
  claim @has_the_people_of(old self)

  if @game is not none { fail Refused { reason: bards_between_games } }
  leaver = @members.first_where(member => member.name == name and member.is_bard())
    else fail Refused { reason: "No bard here is called {name}." }

  @tell_everyone("{leaver.title()} has left.")
  @remove_member(leaver.id)
}

fn Room.has_member(self, name: Str) -> Bool {
  claim result == @roster().any(each => each.name == name)

  @members.any(member => member.name == name)
}

fn Room.check_name_is_free(self, name: Str) {
  if @has_member(name) {
    fail Refused { reason: "Somebody in that room is already called {name}." }
  }
}

fn Room.seat(edit self, name: Name, outbox: Outbox?) -> PlayerId {
  proved require @members.size < max_players and not @has_member(name)

  member = Member { id: PlayerId(@ids_given), name, outbox }
  @ids_given += 1
  @members.push(member)
  here = listed(@members.map(each => each.title()))
  @tell_everyone("{member.title()} has joined {@name}. Here now: {here}.")
  member.id
}

pub fn Room.leave(edit self, id: PlayerId, now: MonotonicTime) {
  name = @name_of(id)
  @remove_member(id)
  @tell_everyone("{name} has left.")
  edit game = @game else return
  was_their_turn = game.is_turn_of(id)
  game.leave(id)
  if was_their_turn or game.is_over() { @announce_turn() }
  @wind_clock(now)
}

// When a person who stays silent has to give up their seat. Everyone here was either in the room's
// last game or has sent a line since, to join.
pub fn Room.silence_deadline(self, last_line: MonotonicTime) -> MonotonicTime? {
  if @game is none { max(last_line, @idle_since) + max_silence } else { none }
}

fn Room.remove_member(edit self, id: PlayerId) {
  claim identical(self, Room { ..old self, members: @members })
  claim @roster() == (old self).roster().filter(each => each.id != id)
  claim every each: PlayerId {
    @outbox_of(each) == if each == id { none } else { (old self).outbox_of(each) }
  }

  @members.retain(member => member.id != id)
}

fn Room.name_of(self, id: PlayerId) -> Text {
  claim name_in(@roster(), id) == result

  @members[@position_of(id)].name
}

fn Room.position_of(self, id: PlayerId) -> Int {
  @members.find_where(member => member.id == id) else panic("only a member acts in a room")
}

// ## Playing

// Carries out a player's request, or tells them why not.
pub fn Room.handle(edit self, id: PlayerId, request: Request, now: MonotonicTime) {
  // A rename leaves a running clock as it was.
  claim if request is :rename(_) and (old self).is_wound() { @clock == old @clock }

  // Only a start changes what later games deal, and no request draws the numbers that bards use.
  claim if request is not :start { identical(@rng, old @rng) }
  claim identical(@bard_rng, old @bard_rng)

  // A hint leaves alone the rest of what deals and bards go by, too.
  claim if request is :hint {
    identical(@game, old @game)
      and @roster() == (old self).roster()
      and (not (old self).is_wound() or @clock == old @clock)
  }

  // Moves and questions use none of the allowance.
  claim if request is not :rename(_) | :invite | :dismiss(_) | :start {
    identical(@allowance, old @allowance)
  }

  {
    if is_paced(request) { @check_pace(now) }
    @carry_out(id, request)
    if is_paced(request) { @spend_allowance(now) }
  } catch e {
    reason = match e {
      Refused(refused) => refused.reason
      Refusal(refusal) => advice.on_refusal(refusal)
    }

    @tell(id, "! {reason}")
  }

  @wind_clock(now)
}

fn Room.carry_out(edit self, id: PlayerId, request: Request) {
  match request {
    :rename(name) => @rename(id, name)
    :invite => @invite()
    :dismiss(name) => @dismiss(name)
    :start => @start()
    :say(line) => @say(id, line)
    :answer(number, line) => @answer(id, number, line)
    :pass => @pass(id)
    :hint => @give_hint(id)
    :look => @tell(id, view.of_village(@current_game().ballad.village))
    :hand => @tell(id, view.of_secrets(@current_game(), id))
    :lines => @tell(id, view.of_waiting_lines(@current_game()))
    :ballad => @tell(id, view.of_ballad(@current_game().ballad))
  }
}

fn Room.current_game(self) -> edit Game fails Refused {
  @game else fail Refused { reason: "No game has begun. Type start when everyone is here." }
}

fn Room.start(edit self) {
  if @game is not none { fail Refused { reason: "The game has already begun." } }
  if @members.size < min_players {
    fail Refused { reason: "It takes two to make a couplet. Type invite to play with a bard." }
  }

  entrants = @members.map(member => Entrant { id: member.id, name: member.name })
  bards = @members.filter(member => member.is_bard()).map(member => member.id)
  @begin(Game.new(entrants, rounds_for(entrants.size), @rng.next(), bards))
}

fn Room.begin(edit self, game: Game) {
  @tell_everyone(
    "\nThe ballad begins. {view.of_order_of_play(game)} take turns, for {game.rounds} rounds."
  )
  @tell_everyone("Each move has {@turn_time}. Type help for the rules.")
  @tell_everyone(view.of_face_up_cards())
  @show_the_deal(game)
  @game = game
  @announce_turn()
}

// The opener is left out, and is shown the same as their turn begins.
fn Room.show_the_deal(edit self, game: Game) {
  claim identical(self, Room { ..old self, members: @members })
  claim @roster() == (old self).roster()
  claim every each: PlayerId {
    if game.players[1..].any(player => player.id == each) {
      @outbox_of(each) == (old self).outbox_of(each)?.with_line(view.of_overview(game, each))
    } else {
      @outbox_of(each) == (old self).outbox_of(each)
    }
  }

  for player in game.players[1..] { @tell(player.id, view.of_overview(game, player.id)) }
}

fn Room.say(edit self, id: PlayerId, line: Line) {
  number = @current_game().offer(id, line)
  @tell_everyone("{@name_of(id)} says line {number}: {line.text()}...")
  @announce_turn()
}

fn Room.answer(edit self, id: PlayerId, number: Int, line: Line) {
  @current_game().answer(id, number, line)
  game = @current_game()
  couplet = game.ballad.couplets.last() else panic("an answer adds a couplet")
  @tell_everyone(
    "{@name_of(id)} answers line {number}, and it comes true:\n{view.of_couplet(couplet)}"
  )
  if game.is_over() { return @announce_turn() }

  @tell_everyone(view.of_village(game.ballad.village))
  @tell(id, "{view.of_secrets(game, id)}\nNow say a line of your own, or pass.")
}

fn Room.pass(edit self, id: PlayerId) {
  // If the game goes on, everyone hears of it, and only the next player is briefed.
  claim if succeeds and @game is some(next) {
    every each: PlayerId {
      told = (old self).outbox_of(each)
        ?.with_line("{(old self).name_of(id)} passes.")
        .with_line(view.of_heading(next))
      @outbox_of(each)
        == if next.current_player().id == each {
          told?.with_line(view.of_briefing(next))
        } else {
          told
        }
    }
  }

  @current_game().pass(id)
  @tell_everyone("{@name_of(id)} passes.")
  @announce_turn()
}

fn Room.give_hint(edit self, id: PlayerId) {
  game = @current_game()
  hand = game.player(id).hand
  may_answer = not (game.is_turn_of(id) and game.has_answered)
  waiting = if may_answer { game.lines_open_to(id) } else { [] }

  // How many numbers a hint draws depends on the hand. If it drew them from the room's generator,
  // that would show in the next player's hint.
  seed = @hint_rng.next()
  suggested = hint.suggest(hand, game.ballad.village, waiting, not game.is_last_turn(), seed)
  @tell(id, view.of_hint(suggested))
}

// Tells the room whose turn it is, or if the game is over, how it ended.
fn Room.announce_turn(edit self) {
  game = @game else panic("only a game has turns")
  if game.is_over() {
    @tell_everyone("\n{view.of_finish(game)}\nType start to play again.")
    @game = none
    return
  }

  @tell_everyone(view.of_heading(game))
  @tell(game.current_player().id, view.of_briefing(game))
}
