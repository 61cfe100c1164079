// Plays a room's game, and tells its players what happens. The rules are in game.stet.
part of room

fn Room.current_game(self) -> edit Game fails Refused {
  @game else fail Refused { reason: "No game has begun. Type start when everyone is here." }
}

// ## Starting

fn Room.start(edit self) {
  if @game is not none { fail Refused { reason: "The game has already begun." } }
  if @members.size < min_players {
    fail Refused { reason: "It takes two to make a couplet. Type invite to play with a bard." }
  }

  entrants = @members.map(member => Entrant { id: member.id, name: member.name })
  bards = @members.filter(member => member.is_bard()).map(member => member.id)
  @begin(Game.new(entrants, rounds_for(entrants.size), @rng.next(), bards))
}

fn Room.begin(edit self, game: Game) {
  @tell_everyone(
    "\nThe ballad begins. {view.of_order_of_play(game)} take turns, for {game.rounds} rounds."
  )
  @tell_everyone("Each move has {@turn_time}. Type help for the rules.")
  @tell_everyone(view.of_face_up_cards())
  @show_the_deal(game)
  @game = game
  @announce_turn()
}

// The opener is left out, and is shown the same as their turn begins.
fn Room.show_the_deal(edit self, game: Game) {
  claim identical(self, Room { ..old self, members: @members })
  claim @roster() == (old self).roster()
  claim every each: PlayerId {
    if game.players[1..].any(player => player.id == each) {
      @outbox_of(each) == (old self).outbox_of(each)?.with_line(view.of_overview(game, each))
    } else {
      @outbox_of(each) == (old self).outbox_of(each)
    }
  }

  for player in game.players[1..] { @tell(player.id, view.of_overview(game, player.id)) }
}

// ## Moves

fn Room.say(edit self, id: PlayerId, line: Line, now: MonotonicTime) {
  number = @current_game().offer(id, line)
  @tell_everyone("{@name_of(id)} says line {number}: {line.text()}...")
  @move_on(now)
}

fn Room.answer(edit self, id: PlayerId, number: Int, line: Line, now: MonotonicTime) {
  @current_game().answer(id, number, line)
  game = @current_game()
  couplet = game.ballad.couplets.last() else panic("an answer adds a couplet")
  @tell_everyone(
    "{@name_of(id)} answers line {number}, and it comes true:\n{view.of_couplet(couplet)}"
  )
  if game.is_over() { return @finish_game(now) }

  @tell_everyone(view.of_village(game.ballad.village))
  @tell(id, "{view.of_secrets(game, id)}\nNow say a line of your own, or pass.")
}

fn Room.pass(edit self, id: PlayerId, now: MonotonicTime) {
  // If the game goes on, everyone hears of it, and only the next player is briefed.
  claim if succeeds and @game is some(next) {
    every each: PlayerId {
      told = (old self).outbox_of(each)
        ?.with_line("{(old self).name_of(id)} passes.")
        .with_line(view.of_heading(next))
      @outbox_of(each)
        == if next.current_player().id == each {
          told?.with_line(view.of_briefing(next))
        } else {
          told
        }
    }
  }

  @current_game().pass(id)
  @tell_everyone("{@name_of(id)} passes.")
  @move_on(now)
}

// ## Between turns

fn Room.move_on(edit self, now: MonotonicTime) {
  game = @game else panic("only a game has turns")
  if game.is_over() { @finish_game(now) } else { @announce_turn() }
}

fn Room.announce_turn(edit self) {
  game = @game else panic("only a game has turns")
  @tell_everyone(view.of_heading(game))
  @tell(game.current_player().id, view.of_briefing(game))
}

fn Room.finish_game(edit self, now: MonotonicTime) {
  game = @game else panic("only a game has a finish")
  @tell_everyone("\n{view.of_finish(game)}\nType start to play again.")
  @game = none
  @idle_since = now
}

// ## Hints

fn Room.give_hint(edit self, id: PlayerId) {
  game = @current_game()
  hand = game.player(id).hand
  may_answer = not (game.is_turn_of(id) and game.has_answered)
  waiting = if may_answer { game.lines_open_to(id) } else { [] }

  // How many numbers a hint draws depends on the hand. If it drew them from the room's generator,
  // that would show in the next player's hint.
  seed = @hint_rng.next()
  suggested = hint.suggest(hand, game.ballad.village, waiting, not game.is_last_turn(), seed)
  @tell(id, view.of_hint(suggested))
}
