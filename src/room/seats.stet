// How people and bards come to a room, and leave it.
part of room

const game_under_way = "A game is under way in that room. Try another: join NAME ROOM"
const bards_between_games = "Bards only come and go between games."

// ## People

pub fn Room.join(edit self, name: Name, now: MonotonicTime) -> PlayerId {
  // Nobody slips into a game, even under the name of a player who has left it. Nor are they told
  // anything about it, or a player could peek from a second connection.
  claim if old @game is not none { fails Refused(refused) and refused.reason == game_under_way }

  // A refused join removes nobody, and no join costs a person their seat.
  claim if fails { identical(self, old self) }
  claim @has_the_people_of(old self)

  if @game is not none { fail Refused { reason: game_under_way } }
  @check_pace(now)
  @check_name_is_free(name)
  if @members.size >= max_players {
    newest_bard = @members.last_where(member => member.is_bard())
      else fail Refused { reason: "That room is full. Try another: join NAME ROOM" }
    @dismiss(newest_bard.name)
  }

  @spend_allowance(now)
  @seat(name, Outbox {})
}

pub fn Room.leave(edit self, id: PlayerId, now: MonotonicTime) {
  claim @has_noted_any_finish(old self, now)

  name = @name_of(id)
  @remove_member(id)
  @tell_everyone("{name} has left.")
  edit game = @game else return
  was_their_turn = game.is_turn_of(id)
  game.leave(id)
  if was_their_turn or game.is_over() { @move_on(now) }
  @wind_clock(now)
}

pub fn Room.is_deserted(self) -> Bool { @members.all(member => member.is_bard()) }

// ## Bards

fn Room.invite(edit self) {
  claim succeeds == (old @game is none and old @members.size < max_players)
  claim @has_the_people_of(old self)

  if @game is not none { fail Refused { reason: bards_between_games } }
  if @members.size >= max_players { fail Refused { reason: "The room is full." } }

  name = bard.names.first_where(each => not @has_member(each))
    else panic("there are as many names as seats")
  _ = @seat(name, none)
}

fn Room.dismiss(edit self, name: Str) {
  claim succeeds
    == (old @game is none and (old @members).any(each => each.name == name and each.is_bard()))
  claim @has_the_people_of(old self)

  if @game is not none { fail Refused { reason: bards_between_games } }
  leaver = @members.first_where(member => member.name == name and member.is_bard())
    else fail Refused { reason: "No bard here is called {name}." }

  @tell_everyone("{leaver.title()} has left.")
  @remove_member(leaver.id)
}

// ## The list of members

fn Room.seat(edit self, name: Name, outbox: Outbox?) -> PlayerId {
  proved require @members.size < max_players and not @has_member(name)

  member = Member { id: PlayerId(@ids_given), name, outbox }
  @ids_given += 1
  @members.push(member)
  here = listed(@members.map(each => each.title()))
  @tell_everyone("{member.title()} has joined {@name}. Here now: {here}.")
  member.id
}

fn Room.remove_member(edit self, id: PlayerId) {
  claim identical(self, Room { ..old self, members: @members })
  claim @roster() == (old self).roster().filter(each => each.id != id)
  claim every each: PlayerId {
    @outbox_of(each) == if each == id { none } else { (old self).outbox_of(each) }
  }

  @members.retain(member => member.id != id)
}

fn Room.position_of(self, id: PlayerId) -> Int {
  @members.find_where(member => member.id == id) else panic("only a member acts in a room")
}
