// What players read about the game. No text here ends in a newline.
import ./ballad { Ballad, Couplet, SignedLine }
import ./cards { Action, Card, Phrase, Sound }
import ./ending { Ending }
import ./game { Game, Player }
import ./hand { Hand }
import ./hint { Hint }
import ./identity { PlayerId }
import ./prose { capitalized, listed }
import ./village { Being, Place, Village }

fn section(title: Str, rows: [Text]) -> Text {
  title + rows.map(row => "\n  {row.trim_end()}").join("")
}

pub fn of_name(name: Str, is_bard: Bool) -> Text {
  if is_bard { "{name} (bard)" } else { name }
}

// ## The village

pub fn of_village(village: Village) -> Text {
  places = Place.all.map(place => "{place.name.pad_end(8)}{contents(village, place)}")
  section("The village", places + marriages(village))
}

fn contents(village: Village, place: Place) -> Text {
  beings = village.beings_at(place).map(being => with_belongings(village, being))
  things = village.things_in(:lying(place)).map(thing => "the {thing.name}")
  if beings.is_empty() and things.is_empty() { "-" } else { (beings + things).join(", ") }
}

fn with_belongings(village: Village, being: Being) -> Text {
  held = village.things_in(:held(being)).map(thing => "the {thing.name}")
  if held.is_empty() { "the {being.name}" } else { "the {being.name} (holding {listed(held)})" }
}

fn marriages(village: Village) -> List<Text> {
  Being.all.filter_map(being => {
    spouse = try village.spouse_of(being)
    if Int(being) < Int(spouse) {
      "The {being.name} is married to the {spouse.name}."
    } else {
      none
    }
  })
}

// ## Cards

pub fn of_sound(sound: Sound) -> Text { "-{sound.name.upper_ascii()}" }

fn marking(card: Card) -> Text { "{card.marks().size} {card.marks()}" }

pub fn of_face_up_cards() -> Text {
  nouns = cards.all_nouns().map(noun => Card.noun(noun))
  rhymes = Sound.all.map(sound => {
    of_sound(sound).pad_end(8) + side_by_side(nouns.filter(card => card.sound() == sound))
  })

  section(
    "Cards for everyone (syllables, then stresses: / strong, x weak, ? either)",
    rhymes + ["".pad_end(8) + side_by_side([:the, :then])],
  )
}

fn side_by_side(row: [Card]) -> Text {
  row.map(card => "{card.text().pad_end(7)}{marking(card)}".pad_end(16)).join("")
}

pub fn of_hand(hand: Hand) -> Text {
  rows = hand.phrases.map(phrase => {
    "{phrase.text.pad_end(18)}{marking(:phrase(phrase)).pad_end(8)}{purpose(phrase)}"
  })

  section("Your hand", rows)
}

fn purpose(phrase: Phrase) -> Text {
  match phrase.role {
    :verb(action) => of_action(action)
    :opener => "starts a line"
    :describer => "goes before a name"
    :closer(sound) => "ends a line, rhyming in {of_sound(sound)}"
  }
}

pub table of_action(action: Action) -> Str {
  :go     => "someone goes to a place"
  :fall   => "someone (or a thing) lands in a place, dropping all"
  :seek   => "someone goes to where someone or something is"
  :summon => "someone brings someone else to them"
  :grab   => "someone takes a thing that's in the same place"
  :drop   => "someone puts down a thing that they hold"
  :wed    => "someone marries someone who's in the same place"
  :jilt   => "someone ends their marriage to someone"
}

// ## Verse

fn of_signed(signed: SignedLine, punctuation: Str) -> Text {
  "{(signed.line.text() + punctuation).pad_end(48)}{signed.signature}"
}

pub fn of_waiting_lines(game: Game) -> Text {
  if game.waiting.is_empty() { return "No line is waiting for an answer." }
  rows = game.waiting.map(each => {
    line = each.signed.line
    sound = line.last_card().sound() else panic("a line ends in a name or a closer")
    is_possible = game.ballad.village.obstacle_to(line.event) is none
    number = "{each.number}."
    note = if is_possible { "" } else { " (can't happen now)" }
    "{number.pad_end(4)}{of_sound(sound)}  {of_signed(each.signed, "")}{note}"
  })

  section("Lines waiting for an answer", rows)
}

pub fn of_couplet(couplet: Couplet) -> Text {
  "  {of_signed(couplet.first, ",")}\n  {of_signed(couplet.second, ".")}"
}

pub fn of_ballad(ballad: Ballad) -> Text {
  if ballad.couplets.is_empty() { return "The ballad has no couplets." }
  (["  ~ {title(ballad)} ~"] + ballad.couplets.map(couplet => of_couplet(couplet))).join("\n\n")
}

// A ballad is named for the two that it mentions most.
fn title(ballad: Ballad) -> Text {
  sung = ballad.couplets.flat_map(each => each.first.line.cards + each.second.line.cards)
  names = cards.all_nouns().sorted_by(noun => -sung.count(card => card == :noun(noun)))
  "The Ballad of the {capitalized(names[0].text())} and the {capitalized(names[1].text())}"
}

// ## Endings

pub fn of_ending(ending: Ending, village: Village) -> Text {
  section("Your secret ending", [
    "{tick(ending.has_arrived(village))} {arrival(ending)}",
    "{tick(ending.has_fortune(village))} {fortune(ending)}",
  ])
}

fn tick(is_true: Bool) -> Str {
  if is_true { "[x]" } else { "[ ]" }
}

fn arrival(ending: Ending) -> Text {
  preposition = if ending.destination is :green { "on" } else { "in" }
  "the {ending.traveler.name} is {preposition} the {ending.destination.name}"
}

fn fortune(ending: Ending) -> Text {
  match ending.fortune {
    :owns(being, thing) => "the {being.name} holds the {thing.name}"
    :married(a, b) => "the {a.name} is married to the {b.name}"
  }
}

// ## Turns

pub fn of_order_of_play(game: Game) -> Text {
  listed(game.players.map(player => of_name(player.name, game.bards.has(player.id))))
}

pub fn of_secrets(game: Game, id: PlayerId) -> Text {
  player = game.player(id)
  "{of_hand(player.hand)}\n{of_ending(player.ending, game.ballad.village)}"
}

pub fn of_overview(game: Game, id: PlayerId) -> Text {
  "{of_village(game.ballad.village)}\n{of_secrets(game, id)}"
}

// What everyone is told as a turn begins.
pub fn of_heading(game: Game) -> Text {
  stage = if game.is_last_turn() {
    "The last word"
  } else {
    "Round {game.round()} of {game.rounds}"
  }

  "\n== {stage}: {game.current_player().name}'s turn =="
}

// What a player is told as their own turn begins.
pub fn of_briefing(game: Game) -> Text {
  "{of_overview(game, game.current_player().id)}\n{of_waiting_lines(game)}\n{prompt(game)}"
}

fn prompt(game: Game) -> Str {
  if game.is_last_turn() {
    "Your turn. Finish the ballad with answer NUMBER LINE, or pass."
  } else if game.lines_open_to(game.current_player().id).is_empty() {
    "Your turn. Type say LINE, or pass. Stuck? Type hint."
  } else {
    "Your turn. You may answer NUMBER LINE first. Then say LINE, or pass."
  }
}

pub fn of_hint(hint: Hint) -> Text {
  var moves = List<Text>()
  if hint.answer is some((number, line)) { moves.push("answer {number} {line.text()}") }
  if hint.offer is some(line) { moves.push("say {line.text()}") }
  if moves.is_empty() { moves.push("pass") }
  "You could: {moves.join("\nOr:        ")}"
}

// ## The finished game

pub fn of_finish(game: Game) -> Text {
  village = game.ballad.village
  winners = game.winners().map(player => player.name)
  verdict = match winners.size {
    0 => "Nobody's ending came true."
    1 => "{winners[0]} wins!"
    else => "{listed(winners)} win!"
  }

  endings = section("The secret endings", game.players.flat_map(each => revealed(each, game)))
  ["The ballad is finished.", of_ballad(game.ballad), of_village(village), endings, verdict].join(
    "\n\n"
  )
}

fn revealed(player: Player, game: Game) -> List<Text> {
  (ending, village) = (player.ending, game.ballad.village)
  name = of_name(player.name, game.bards.has(player.id))
  [
    if player.has_left { "{name} (who left)" } else { name },
    "  {tick(ending.has_arrived(village))} {arrival(ending)}",
    "  {tick(ending.has_fortune(village))} {fortune(ending)}",
  ]
}
