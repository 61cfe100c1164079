import ../fixtures { ann }

test "the name of a player who has left can be taken, but not their seat or their secrets" {
  (leaver, taker) = (each(Who.all), each(Who.all))
  if leaver == taker { return }
  var room = started_room(1)
  name = leaver.called()
  room.leave(leaver.id(), Clock.monotonic())
  _ = room.take_outbox(taker.id())
  hand = room.type_in(taker.id(), "hand")
  expect room.type_in(taker.id(), "rename {name}") == "{taker.called()} is now called {name}.\n"
  expect room.type_in(taker.id(), "hand") == hand

  while room.game is not none { room.run_down_clock() }
  heard = room.take_outbox(taker.id()).text
  expect heard.count("\n{name} passes.") >= 5
  expect heard.count("\n  {name}\n") == 1 and heard.count("\n  {name} (who left)\n") == 1
}

test "a player who has been warned isn't warned again under a new name" {
  var room = started_room(1)
  id = room.game?.current_player().id else panic("no game began")
  ends = room.clock?.ends else panic("no clock is running")
  room.tick(ends - 30s)
  expect room.take_outbox(id).text.ends_with("You have 30s left.\n")
  room.handle(id, :rename("Dee"), ends - 20s)
  expect not room.is_due(ends - 1ms) and room.is_due(ends)
}

// People follow their hints, so that bards have lines of both kinds to choose from.
test "however people rename, the deals, the clock and the bards' moves are as they would have been" {
  set_time_limit(120s)
  seed = each(0..3)
  names: List<Name> = ["Ann", "Bob", "Dee", "Lark"]
  var room = room_with_bards(seed), plain = copy room, rng = random.new(seed)
  for games_played in 1..=2 {
    while room.clock?.ends is some(due) {
      for id in [ann, bob_among_bards] {
        room.handle(id, :rename(names[rng.below(names.size)]), due - 1s)
      }

      expect room.clock == plain.clock and room.state_of_play() == plain.state_of_play()
      expect room.members.all(member => room.game?.player(member.id).name == member.name)
      room.play_a_move(due)
      plain.play_a_move(due)
    }

    expect plain.game is none
    later = Clock.monotonic() + 2h * games_played
    room.handle(ann, :start, later)
    plain.handle(ann, :start, later)
  }
}
