// Reads what a player types.

import ./advice
import ./cards
import ./line { Line }
import ./prose { capitalized }
import ./typing

const max_name_size = 16
const default_room = "Tavern"

// The name of a player or a room. Others see it, so it can't hold anything that passes for a
// message.
pub type Name = Text
  where 1 <= it.size <= max_name_size and it.bytes.all(byte => byte.is_letter() or byte.is_digit())

pub type Command =
  | join(player: Name, room: Name)
  | play(Request)
  | scan(Line)
  | words
  | help
  | quit
  | blank

// A command that needs a room.
pub type Request =
  | rename(Name)
  | invite
  | dismiss(Name)
  | start
  | say(Line)
  | answer(number: Int, line: Line)
  | pass
  | hint
  | look
  | hand
  | lines
  | ballad

// What to tell a player whose line isn't a command.
pub data Misuse { advice: Text }

pub fn parse(typed: [u8]) -> Command {
  text = typing.plain_command(typed)
  words = text.words().list()
  match words {
    [] => :blank
    ["join", player] => :join(parse_name(player), default_room)
    ["join", player, room] => :join(parse_name(player), parse_name(room))
    ["join", ..] => fail Misuse { advice: "Type: join NAME, or join NAME ROOM" }
    ["rename", name] => :play(:rename(parse_name(name)))
    ["rename", ..] => fail Misuse { advice: "Type: rename NAME" }
    ["invite"] => :play(:invite)
    ["dismiss", bard] => :play(:dismiss(parse_name(bard)))
    ["dismiss", ..] => fail Misuse { advice: "Type: dismiss NAME" }
    ["start"] => :play(:start)
    ["say", ..] => :play(:say(parse_line(words[1..])))
    ["answer", number, ..] if number.trim_suffix(".").to_int() is some(n) => {
      :play(:answer(n, parse_line(words[2..])))
    }
    ["answer", ..] => fail Misuse { advice: "Type: answer NUMBER LINE" }
    ["lines"] => :play(:lines)
    ["ballad"] => :play(:ballad)
    ["hint"] => :play(:hint)
    ["look"] => :play(:look)
    ["hand"] => :play(:hand)
    ["pass"] => :play(:pass)
    ["scan", ..] => :scan(parse_line(words[1..]))
    ["words"] => :words
    ["help"] => :help
    ["quit"] => :quit
    else => fail Misuse { advice: "That isn't a command. Type help for the list." }
  }
}

fn parse_name(word: Str) -> Name {
  Name.of(capitalized(word))
    else fail Misuse { advice: "A name is 1 to {max_name_size} letters (a to z) or digits." }
}

fn parse_line(words: [Str]) -> Line {
  spelled = cards.spell(typing.words_of_line(words.join(" "))) catch e {
    fail Misuse { advice: advice.on_unknown_word(e.word) }
  }

  Line.of(spelled) catch flaw { fail Misuse { advice: advice.on_flaw(flaw) } }
}

pub const help_text = """
  How to play
    Make your secret ending true by the time the ballad is finished. A line about
    the village waits until another player answers it in rhyme. Then both lines
    happen, in order, or if either can't, neither does.
    In your turn you may answer one line. Then say a line of your own, or pass.
    A line has eight syllables, going da-DUM four times, and is made of cards:
      {advice.line_shape}
      say the miller's goat fell in the moat
      answer 1 and then the goat picked up the coat
  Commands
    join NAME [ROOM]    sit down in a room
    rename NAME         change your name, at any time
    invite              seat a bard, a player that the server runs
    dismiss NAME        send a bard away
    start               begin a game, for the 2 to 6 players in the room
    answer NUMBER LINE  complete a couplet with a waiting line
    say LINE            leave a line waiting, and end your turn
    pass                end your turn without a line, and get a new hand
    scan LINE           check a line's meter, without playing it
    hint                suggest a line that your cards allow
    look                show the village
    hand                show your cards and your secret ending
    words               show the cards that everyone can use
    lines               show the lines that are waiting
    ballad              show the ballad so far
    help, quit
  """

expect parse("JOIN aNN") == :join("Ann", "Tavern")
expect parse("  join ann  loft ") == :join("Ann", "Loft")
expect parse("answer 2. the miller's goat fell in the moat") is :play(:answer(2, _))
expect parse("answer the miller's goat fell in the moat") fails Misuse { .. }
expect parse("RENAME aNNa") == :play(:rename("Anna"))
expect parse("rename abcdefghijklmnopq") fails Misuse { .. }
expect parse("Dismiss LARK") == :play(:dismiss("Lark"))
expect parse("dismiss") fails Misuse { .. }
expect parse("join") fails Misuse { .. }
expect parse("join ann:") fails Misuse { .. }
expect parse("join élan") fails Misuse { .. }
expect parse("join abcdefghijklmn42") == :join("Abcdefghijklmn42", "Tavern")
expect parse("join abcdefghijklmnopq") fails Misuse { .. }

test "any bytes are a command or a misuse" (line: List<u8>) {
  _ = parse(line) catch _ {}
}
