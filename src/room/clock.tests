import ../fixtures { ann }

test "when the player in turn leaves, the next has the turn and a whole clock" {
  var room = started_room(1)
  players = (room.game else panic("no game began")).players.map(player => player.id)
  later = Clock.monotonic() + 2m
  room.leave(players[0], later)
  expect room.take_outbox(players[1]).text.contains("Your turn.")
  expect not room.is_due(later + 149s) and room.is_due(later + 150s)
}

test "nothing but a move changes when a bard is due, or what it chooses" {
  var room = room_with_bards(each(0..5))
  while room.game is some(game) and not game.is_bards_turn() { room.run_down_clock() }
  _ = room.take_outbox(ann)
  due = room.clock?.ends else panic("no clock is running")

  var pestered = copy room
  for request in [Request.hint, :look, :pass, :start, :invite, :dismiss("Lark")] {
    pestered.handle(bob_among_bards, request, due - 1s)
  }

  pestered.leave(bob_among_bards, due - 1s)
  pestered.tick(due - 1ms)
  expect pestered.take_outbox(ann).text == "Bob has left.\n"
  room.tick(due)
  pestered.tick(due)
  expect pestered.take_outbox(ann).text.cut('\n').0 == room.take_outbox(ann).text.cut('\n').0
}
