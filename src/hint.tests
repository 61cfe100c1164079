import ./fixtures { new_game }

test "the game accepts every hint, and a new hand always has a line to offer" (seed: Int) {
  var game = new_game(3, 3, seed), rng = random.new(seed)
  while not game.is_over() {
    id = game.current_player().id
    hint = answer_to(game.lines_open_to(id), game.player(id).hand, game.ballad.village, edit rng)
    if hint is some((number, line)) { game.answer(id, number, line) }
    if game.is_over() or game.is_last_turn() { break }

    offer = line_to_offer(game.player(id).hand, game.ballad.village, edit rng)
    expect offer is not none
    if offer is some(line) { _ = game.offer(id, line) }
  }
}
