# Notes

## Open questions about the spec
- Is it all right that the limit on pace is shared by a room? It has to cover strangers who keep
  reconnecting, and there are no accounts. So while one client floods a room, other people's `join`,
  `rename`, `invite`, `dismiss` and `start` there are mostly refused too.

## Rules that must always hold
1. Nothing happens in the village until another player answers a line in rhyme.
2. A couplet takes effect whole or not at all, and its second line is judged after the first has
   happened.
3. A word never counts as rhyming with itself.
4. Nothing in the village is ever in two places at once.
5. Every line in the ballad keeps the meter, and was made from cards that its player could use.
6. Nobody is told my ending or my hand while the game goes on.
7. I win exactly when I've stayed to the end and my ending has come true.
8. What happens is what the line says, and nothing else in the village changes.
9. A bard never peeks: what it chooses doesn't depend on anybody else's hand or ending.
10. Every rule of play that binds a person binds a bard. Its hand and ending are as secret as a
    person's, though its moves may hint at them as anyone's do.
11. A player who renames keeps their seat, their hand, their ending and the time that they had left.
12. No two players who are in a room together have the same name.
13. A refused `rename` changes nothing.
14. Nothing that other people send can disconnect a player who reads 100 KB a second or more.
15. A command that's refused for its pace changes nothing, and only its sender hears of it.
16. Asking for a hint never changes anything that's dealt, or any bard's move.

## Other rules
- A name is 1 to 16 ASCII letters or digits. Case is ignored in names, commands and lines, and so
  are punctuation and symbols in a line, though they separate words.
- In a line, an apostrophe is dropped, and so are U+0060, U+00B4, U+02BC, U+2018, U+2019, U+201B,
  U+2032 and U+FF07, which look like one.
- Anywhere in a `scan`, `say` or `answer`, an emoji counts as a space, even one that shows a digit or
  a letter, as a keycap does. Emoji's joiners, selectors and tags are dropped, and so is a zero-width
  space. Other letters and digits are never ignored, and nothing is ignored in a name.
- The default room is Tavern. Nobody can join a room while its game is under way. Between games
  anyone can, and may `start`, since rooms have no passwords.
- The order of play is random. After a game, its players stay in the room and can start another.
- An ending has two halves, which must both be true: somebody is in a place, and somebody holds a
  thing or is married to somebody. Neither is true at first. Two players' endings may clash, and
  they needn't be equally easy. Everybody may win, or nobody.
- A hand always has six verbs, one opener, two describers and two closers. A name may have more than
  one describer.
- A line has to be possible when it's said, and again when it's answered. An event that would change
  nothing, such as going where you already are, isn't possible.
- A line waits until it's answered, even if its author has left or it can't happen for now. A player
  may have several waiting. Those still waiting at the end never happen.
- Animals act as people do, and anyone may marry anyone. Taking a thing works whether it lies there
  or is held by someone there. A divorce works from any distance.
- The clock starts again after an answer. A player is warned 30 seconds before it runs out, if a
  move has longer than that, and then passes.
- Quitting or losing the connection leaves the game for good, and that player can't win. If only one
  player is left, the ballad is finished as it stands. If the opener has left, nobody has the last
  word. When the last person leaves, the room goes, with its bards and its game.
- A shutdown abandons the games that are under way, with no verdict. Once it has begun, nobody is
  said to have left, and the clocks stop, so no bard moves.
- Every refusal starts with `!`, and leaves the connection open. A command is at most 256 bytes.
- Only commands that are carried out count toward a room's limit on pace. One that comes too fast is
  refused for that before any other reason is looked for, except for a `join` during a game.
- A client is disconnected if it's silent for 10 minutes before joining, falls 64 KB behind in
  reading, or reads nothing for a minute while the server waits to send.

### Renaming
- Anybody who has joined may `rename NAME` at any time, within the room's limit on pace. Everyone in
  the room hears of it, and the new name is used from then on, in later games too.
- It's refused if anybody now in the room has the name, including a bard or the player who asks.
  Only that player hears a refusal.
- The old name is free at once. So is the name of a player who has left the game, whose ending is
  still revealed under it, with "(who left)".
- A line keeps the name that it was signed with, and still belongs to the player who said it. They
  can't answer it under a new name, and somebody who takes their old name can.
- Renaming isn't a move. It doesn't end a turn, restart the clock, hurry or delay a bard, or change
  the order of joining or what `--seed` deals.

### Bards
- `invite` and `dismiss NAME` are refused during a game and before joining. So are inviting into a
  full room, and dismissing anyone but a bard in that room.
- A bard takes the first of Lark, Wren, Finch, Robin, Thrush and Linnet that nobody in the room has.
  It's shown as "Lark (bard)" when it comes and goes, in "Here now", in the order of play and above
  its revealed ending. Everywhere else it's "Lark".
- Bards count toward the 2 to 6 players and the number of rounds, and stay for the next game.
  `--seed` deals to them as it would to people who had joined in that order, in later games too.
- A person who joins a full room between games takes the seat of the bard invited last, if there is
  one, and is last in the order of joining. A refused join removes nobody.
- A bard rates a village 2 for each half of its ending that's true, and 1 if the second half is
  false but its two names are in the same place. A held thing is where its holder is.
- In its turn it plays the legal answer whose couplet leaves the highest rating, unless that's below
  the present one. Ties go to a person's line, even if they've left, and then to the oldest line.
- Then it says the legal line that would leave the highest rating if it alone happened, or passes if
  there's none or that's below the present rating. With the last word, it only answers or passes.
  Other ties are drawn at random.
- Each move of a bard's comes one to three seconds after the game's previous move, or its start.
  Leaving in your own turn counts as a move, and no other command hurries or delays a bard. It never
  runs out of time. On a server that's overloaded on purpose, though, it may be late.
- With 200 rooms playing, each of one person and five bards, a `look` is answered within a quarter
  of a second.
