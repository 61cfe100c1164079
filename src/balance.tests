// Checks that endings are neither too easy nor too hard. These players look one move ahead, at
// their own ending only.
import random { Rng }
import ./ending { Ending }
import ./fixtures { new_game }
import ./game { Game, rounds_for }
import ./line { Line }
import ./search { shuffled_sketches, simple_paddings }
import ./village { Village }

fn progress(ending: Ending, village: Village) -> Int {
  is_near = match ending.fortune {
    :owns(being, thing) => village.place_of(being) == village.place_of_thing(thing)
    :married(a, b) => village.place_of(a) == village.place_of(b)
  }

  fortune = if ending.has_fortune(village) { 5 } else if is_near { 2 } else { 0 }
  fortune + if ending.has_arrived(village) { 2 } else { 0 }
}

fn answer_greedily(edit game: Game, edit rng: Rng) {
  player = game.current_player()
  village = game.ballad.village
  paddings = simple_paddings(player.hand)
  var best: (Int, Line)? = none, to_beat = progress(player.ending, village) - 1
  sketches = shuffled_sketches(player.hand, edit rng)
  for waiting in game.lines_open_to(player.id) {
    midway = village.after(waiting.signed.line.event) else continue
    for sketch in sketches {
      gain = progress(player.ending, midway.after(sketch.event) else continue)
      if gain <= to_beat or not sketch.answers(waiting.signed.line, village) { continue }
      best = (waiting.number, sketch.first_wording(paddings) else continue)
      to_beat = gain
    }
  }

  if best is some((number, line)) { game.answer(player.id, number, line) }
}

fn offer_greedily(edit game: Game, edit rng: Rng) {
  player = game.current_player()
  village = game.ballad.village
  paddings = simple_paddings(player.hand)
  var best: Line? = none, to_beat = progress(player.ending, village) - 1
  for sketch in shuffled_sketches(player.hand, edit rng) {
    gain = progress(player.ending, village.after(sketch.event) else continue)
    if gain <= to_beat { continue }
    best = sketch.first_wording(paddings) else continue
    to_beat = gain
  }

  if best is some(line) and not game.is_last_turn() {
    _ = game.offer(player.id, line)
  } else {
    game.pass(player.id)
  }
}

fn percent_who_win(players: Int, rounds: Size, games: Int) -> Int {
  var wins = 0
  for seed in 0..games {
    var game = new_game(players, rounds, seed), rng = random.new(seed)
    while not game.is_over() {
      answer_greedily(edit game, edit rng)
      if not game.is_over() { offer_greedily(edit game, edit rng) }
    }

    wins += game.winners().size
  }

  100 * wins / (games * players)
}

test "at every size of game, some who chase their ending reach it and some don't" {
  set_time_limit(120s)
  players = each(2..=6)
  expect 10 <= percent_who_win(players, rounds_for(players), 30) <= 80
}
