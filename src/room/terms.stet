// The terms that the room's claims use. They're kept apart from the code, so as to check it.
part of room

// ## Seats

// Who is here, and what they're called.
spec fn Room.roster(self) -> [Entrant] { roster_of(@members) }

spec fn roster_of(members: [Member]) -> [Entrant] {
  opaque
  members.map(member => Entrant { id: member.id, name: member.name })
}

spec fn name_in(roster: [Entrant], id: PlayerId) -> Text? {
  opaque
  roster.first_where(each => each.id == id)?.name
}

spec fn with_name(roster: [Entrant], id: PlayerId, name: Text) -> [Entrant] {
  roster.map(each => if each.id == id { Entrant { id, name } } else { each })
}

spec fn Room.has_the_people_of(self, before: Room) -> Bool {
  every id: PlayerId { before.outbox_of(id) is none or @outbox_of(id) is not none }
}

// ## Outboxes

// An Outbox, as proofs see it.
spec data Unsent { text: List<u8>, is_last: Bool }

spec fn Outbox.unsent(self) -> Unsent { Unsent { text: @text.bytes, is_last: @is_last } }

spec fn Unsent.with_line(self, line: [u8]) -> Unsent {
  opaque
  if @is_last { return self }
  is_last = @text.size + line.size > max_outbox_size
  Unsent { text: @text + if is_last { too_far_behind.bytes } else { line + ['\n'] }, is_last }
}

spec fn Room.outbox_of(self, id: PlayerId) -> Unsent? { outbox_in(@members, id) }

spec fn outbox_in(members: [Member], id: PlayerId) -> Unsent? {
  opaque
  members.first_where(member => member.id == id)?.outbox?.unsent()
}

// ## The turn clock

// The clock runs only in a game, and starts again just when the game has moved on.
spec fn Room.has_wound(self, was: TurnClock?, now: MonotonicTime) -> Bool {
  game = @game else return @clock is none
  stage = Stage { turn: game.turn, has_answered: game.has_answered }
  if was?.stage == stage { return @clock == was }
  if game.is_bards_turn() {
    return @clock == TurnClock { stage, ends: now + bard_pause, needs_warning: false }
  }

  @clock == TurnClock { stage, ends: now + @turn_time, needs_warning: @turn_time > warning_time }
}

// The clock is timing the move that the game is waiting for.
spec fn Room.is_wound(self) -> Bool {
  @clock?.stage == @game.map(game => Stage { turn: game.turn, has_answered: game.has_answered })
}

// ## Silence

// Silence is counted afresh just when a game has ended.
spec fn Room.has_noted_any_finish(self, before: Room, now: MonotonicTime) -> Bool {
  @idle_since == if before.game is not none and @game is none { now } else { before.idle_since }
}
