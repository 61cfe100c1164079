// What the members of a room are called.
part of room

fn Room.name_of(self, id: PlayerId) -> Text {
  claim name_in(@roster(), id) == result

  @members[@position_of(id)].name
}

fn Room.has_member(self, name: Str) -> Bool {
  claim result == @roster().any(each => each.name == name)

  @members.any(member => member.name == name)
}

fn Room.check_name_is_free(self, name: Str) {
  if @has_member(name) {
    fail Refused { reason: "Somebody in that room is already called {name}." }
  }
}

fn Room.rename(edit self, id: PlayerId, name: Name) {
  claim succeeds == (old self).roster().all(each => each.name != name)
  claim if fails { identical(self, old self) }

  // Everyone keeps their place in the room, and only this player's name changes.
  claim if succeeds { @roster() == with_name((old self).roster(), id, name) }
  claim @has_the_people_of(old self)

  // It isn't a move, so the clock, the cards to come and the rest of the game are left alone.
  claim identical(self, Room { ..old self, members: @members, game: @game })
  claim if succeeds {
    if old @game is some(was) {
      @game is some(game) and game.is_renamed_from(was, id, name)
    } else {
      @game is none
    }
  }

  @check_name_is_free(name)
  @tell_everyone("{@name_of(id)} is now called {name}.")
  @rename_member(id, name)
  if edit @game is some(game) { game.rename(id, name) }
}

fn Room.rename_member(edit self, id: PlayerId, name: Name) {
  proved require not @has_member(name)
  claim identical(self, Room { ..old self, members: @members })
  claim @roster() == with_name((old self).roster(), id, name)
  claim every each: PlayerId { @outbox_of(each) == (old self).outbox_of(each) }

  position = @position_of(id)
  @members[position].name = name
}
