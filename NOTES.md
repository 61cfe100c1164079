# Notes

## Rules that must always hold
1. Nothing happens in the village until another player answers a line in rhyme.
2. A couplet takes effect whole or not at all, and its second line is judged after the first has
   happened.
3. A word never counts as rhyming with itself.
4. Nothing in the village is ever in two places at once.
5. Every line in the ballad keeps the meter, and was made from cards that its player could use.
6. What happens is what the line says, and nothing else in the village changes.
7. A player wins exactly when they've stayed to the end and their ending has come true.
8. While the game goes on, nobody is told another player's hand or ending, whether that player is a
   person or a bard. A player's own moves may hint at them.
9. Every rule of play that binds a person binds a bard, and a bard never peeks: what it chooses
   doesn't depend on anybody else's hand or ending.
10. Renaming isn't a move. The player keeps their seat, their hand, their ending, their turn and the
    time that they had left. It doesn't hurry or delay a bard, or change the order of joining or what
    `--seed` deals.
11. No two players who are in a room together have the same name.
12. A refused `rename`, or any command that's refused for its pace, changes nothing, and only its
    sender hears of it.
13. Nothing that other people send can disconnect a player who reads 100 KB a second or more.
14. Asking for a hint never changes anything that's dealt, or any bard's move.

## Other rules

### Commands and connections
- A command is at most 256 bytes. Every refusal starts with `!`, and leaves the connection open. A
  command that needs a room is refused before joining.
- A name is 1 to 16 ASCII letters or digits. Case is ignored in names, commands and lines, and
  nothing else is ignored in a name.
- A line is read for its words. Punctuation, symbols and emoji separate them as a space does, even an
  emoji that shows a digit or a letter, as a keycap does. These are dropped instead: zero-width
  spaces, emoji's joiners, selectors and tags, and apostrophes, including U+0060, U+00B4, U+02BC,
  U+2018, U+2019, U+201B, U+2032 and U+FF07. Other letters and digits are never ignored. What's said
  here of emoji and zero-width spaces goes for the whole of a `scan`, `say` or `answer`.
- Only commands that are carried out count toward a room's limit on pace. One that comes too fast is
  refused for that before any other reason is looked for, except for a `join` during a game.
- A client is disconnected if it's silent for 10 minutes before joining, falls 64 KB behind in
  reading, or reads nothing for a minute while the server waits to send.
- A shutdown abandons the games that are under way, with no verdict. Once it has begun, nobody is
  said to have left, and the clocks stop, so no bard moves.

### Rooms and names
- The default room is Tavern. Between games anyone can join a room, since rooms have no passwords.
- After a game, its players stay in the room and can start another. When the last person leaves, the
  room goes, with its bards and its game.
- A new name is used from then on, in later games too. The old one is free at once, and somebody who
  takes it can answer the lines that were signed with it.
- The name of a player who has left the game is free too. Their ending is still revealed under it,
  with "(who left)".

### Play
- The order of play is random.
- An ending has two halves, which must both be true: somebody is in a place, and somebody holds a
  thing or is married to somebody. Neither is true at first. Two players' endings may clash, and
  they needn't be equally easy. Everybody may win, or nobody.
- A hand always has six verbs, one opener, two describers and two closers. A name may have more than
  one describer.
- A line has to be possible when it's said, and again when it's answered. An event that would change
  nothing, such as going where you already are, isn't possible.
- A line goes on waiting even if its author has left or it can't happen for now. A player may have
  several waiting. Those still waiting at the end never happen.
- Animals act as people do, and anyone may marry anyone. Taking a thing works whether it lies there
  or is held by someone there. A divorce works from any distance.
- The clock starts again after an answer. A player is warned 30 seconds before it runs out, if a
  move has longer than that, and then passes.
- A player who leaves a game can't come back to it. If only one player is left, the ballad is
  finished as it stands. If the opener has left, nobody has the last word.

### Bards
- A bard takes the first of Lark, Wren, Finch, Robin, Thrush and Linnet that nobody in the room has.
  It's shown as "Lark (bard)" when it comes and goes, in "Here now", in the order of play and above
  its revealed ending. Everywhere else it's "Lark".
- Bards count toward the number of rounds. `--seed` deals to them as it would to people who had
  joined in that order, in later games too.
- A person who joins a full room between games takes the seat of the bard invited last, if there is
  one, and is last in the order of joining.
- A bard rates a village 2 for each half of its ending that's true, and 1 if the second half is
  false but its two names are in the same place. A held thing is where its holder is.
- In its turn it plays the legal answer whose couplet leaves the highest rating, unless that's below
  the present one. Ties go to a person's line, even if they've left, and then to the oldest line.
- Then it says the legal line that would leave the highest rating if it alone happened, or passes if
  there's none or that's below the present rating. With the last word, it only answers or passes.
  Other ties are drawn at random.
- Unless the server is overloaded on purpose, each move of a bard's comes one to three seconds after
  the game's previous move, or its start. Leaving in your own turn counts as a move, and no other
  command hurries or delays a bard. It never runs out of time.
- With 200 rooms playing, each of one person and five bards, a `look` is answered within a quarter
  of a second.
