// A room of players, and how it takes their requests. Each of its other jobs has a part in room/,
// and the last three parts are only for proofs. None of it waits or uses a port.
part room/seats, room/names, room/play, room/clock, room/pace, room/silence, room/outbox
part room/terms, room/pace_proofs, room/secrecy

import random { Rng }
import rate_limit { Bucket, BucketLimit }
import ./advice
import ./bard
import ./command { Name, Request }
import ./game { Entrant, Game, Move, Refusal, min_players, rounds_for }
import ./hint
import ./identity { PlayerId }
import ./line { Line }
import ./prose { listed }
import ./view

const max_players = 6

// A bard reads nothing, so it has no outbox.
data Member { id: PlayerId, name: Name, outbox: Outbox? }

fn Member.is_bard(self) -> Bool { @outbox is none }

fn Member.title(self) -> Text { view.of_name(@name, @is_bard()) }

pub type Room {
  name: Name,
  rng: Rng,  // for deals alone, so that bards and hints don't change what's dealt
  bard_rng: Rng,
  hint_rng: Rng,
  turn_time: Duration,
  allowance: Bucket,  // the room's and not a player's, or leaving and joining would renew it
  members: List<Member> = [],  // in the order that they came
  ids_given: Size = 0,
  game: Game? = none,
  clock: TurnClock? = none,
  idle_since: MonotonicTime,  // when the last game ended, or the room opened
}
  // An id stands for one member, so nobody is sent another's news.
  claim @members.all_distinct(member => member.id)
  claim every member in @members { Int(member.id) < @ids_given }

  // No two players who are in a room together have the same name.
  claim @members.all_distinct(member => member.name)
  claim @members.size <= max_players

// Why a command was refused, in words for the player.
pub data Refused { reason: Text }

pub fn Room.new(name: Name, seed: i128, turn_time: Duration, now: MonotonicTime) -> Room {
  Room {
    name,
    rng: random.new(seed),
    bard_rng: random.stream(seed, 1),
    hint_rng: random.stream(seed, 2),
    turn_time,
    allowance: Bucket.full(pace, now),
    idle_since: now,
  }
}

// Carries out a player's request, or tells them why not.
pub fn Room.handle(edit self, id: PlayerId, request: Request, now: MonotonicTime) {
  // A rename leaves a running clock as it was.
  claim if request is :rename(_) and (old self).is_wound() { @clock == old @clock }

  // Only a start changes what later games deal, and no request draws the numbers that bards use.
  claim if request is not :start { identical(@rng, old @rng) }
  claim identical(@bard_rng, old @bard_rng)

  // A hint leaves alone the rest of what deals and bards go by, too.
  claim if request is :hint {
    identical(@game, old @game)
      and @roster() == (old self).roster()
      and (not (old self).is_wound() or @clock == old @clock)
  }

  // Moves and questions use none of the allowance.
  claim if request is not :rename(_) | :invite | :dismiss(_) | :start {
    identical(@allowance, old @allowance)
  }

  claim @has_noted_any_finish(old self, now)

  {
    if is_paced(request) { @check_pace(now) }
    @carry_out(id, request, now)
    if is_paced(request) { @spend_allowance(now) }
  } catch e {
    reason = match e {
      Refused(refused) => refused.reason
      Refusal(refusal) => advice.on_refusal(refusal)
    }

    @tell(id, "! {reason}")
  }

  @wind_clock(now)
}

fn Room.carry_out(edit self, id: PlayerId, request: Request, now: MonotonicTime) {
  match request {
    :rename(name) => @rename(id, name)
    :invite => @invite()
    :dismiss(name) => @dismiss(name)
    :start => @start()
    :say(line) => @say(id, line, now)
    :answer(number, line) => @answer(id, number, line, now)
    :pass => @pass(id, now)
    :hint => @give_hint(id)
    :look => @tell(id, view.of_village(@current_game().ballad.village))
    :hand => @tell(id, view.of_secrets(@current_game(), id))
    :lines => @tell(id, view.of_waiting_lines(@current_game()))
    :ballad => @tell(id, view.of_ballad(@current_game().ballad))
  }
}
