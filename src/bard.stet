// How a bard, a player that the server runs, chooses its moves.
import random { Rng }
import ./command { Name, Request }
import ./ending { Ending }
import ./game { Game, WaitingLine }
import ./hand { Hand }
import ./identity { PlayerId }
import ./line { Line }
import ./search { Sketch }
import ./village { Village }

pub const names: List<Name> = ["Lark", "Wren", "Finch", "Robin", "Thrush", "Linnet"]

// All that a bard goes by: its own secrets, and what everybody can see.
data Outlook {
  hand: Hand,
  ending: Ending,
  village: Village,
  answerable: List<WaitingLine>,
  bards: List<PlayerId>,
  may_offer: Bool,
}

// A line that could happen, and how the bard would rate the village afterward.
data Prospect { sketch: Sketch, answers: Int?, rating: Int }

// The next move of the bard whose turn it is. The seed settles ties.
pub fn choose(game: Game, seed: u64) -> Request {
  claim result is :answer(..) | :say(_) | :pass

  outlook_of(game).best_move(seed)
}

// What a bard chooses doesn't depend on anybody else's hand or ending, or on the cards to come.
pub proof fn a_bard_never_peeks(a: Game, b: Game, seed: u64) {
  require a.looks_like(b, a.current_player().id)
  claim choose(a, seed) == choose(b, seed)
}

fn outlook_of(game: Game) -> Outlook {
  bard = game.current_player()
  Outlook {
    hand: bard.hand,
    ending: bard.ending,
    village: game.ballad.village,
    answerable: if game.has_answered { [] } else { game.lines_open_to(bard.id) },
    bards: game.bards,
    may_offer: not game.is_last_turn(),
  }
}

fn Outlook.best_move(self, seed: u64) -> Request {
  var rng = random.new(seed)
  sketches = search.shuffled_sketches(@hand, edit rng)
  if @best_of(@answers(sketches), edit rng) is some(answer) { return answer }
  if @may_offer and @best_of(@offers(sketches), edit rng) is some(offer) { return offer }
  :pass
}

// Answers to people come before answers to bards, and then those to the oldest lines.
fn Outlook.answers(self, sketches: [Sketch]) -> List<Prospect> {
  var prospects = List<Prospect>()
  for waiting in @answerable.sorted_by(each => (@bards.has(each.signed.author), each.number)) {
    first = waiting.signed.line
    midway = @village.after(first.event) else continue
    for sketch in sketches {
      if sketch.answers(first, @village) and midway.after(sketch.event) is some(outcome) {
        prospects.push(Prospect { sketch, answers: waiting.number, rating: rate(@ending, outcome) })
      }
    }
  }

  prospects
}

fn Outlook.offers(self, sketches: [Sketch]) -> List<Prospect> {
  sketches.filter_map(sketch => {
    outcome = try @village.after(sketch.event)
    Prospect { sketch, answers: none, rating: rate(@ending, outcome) }
  })
}

// Plays the highest-rated prospect that can be put into meter, or the first of several that tie.
// Fitting the meter is the slow part, so it's left until last.
fn Outlook.best_of(self, prospects: [Prospect], edit rng: Rng) -> Request? {
  present = rate(@ending, @village)
  paddings = search.all_paddings(@hand)
  for prospect in prospects.filter(each => each.rating >= present).sorted_by(each => -each.rating) {
    line = rng.choice(prospect.sketch.wordings(paddings)) else continue
    return if prospect.answers is some(number) { :answer(number, line) } else { :say(line) }
  }

  none
}

fn rate(ending: Ending, village: Village) -> Int {
  is_near = match ending.fortune {
    :owns(being, thing) => village.place_of(being) == village.place_of_thing(thing)
    :married(a, b) => village.place_of(a) == village.place_of(b)
  }

  arrival = if ending.has_arrived(village) { 2 } else { 0 }
  arrival + if ending.has_fortune(village) { 2 } else if is_near { 1 } else { 0 }
}
