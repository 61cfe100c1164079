# Notes

## Open questions about the spec
- **Which meter?** The spec gives one line, "the miller's goat fell in the moat". Every line has its
  meter: eight syllables, going da-DUM four times.
- **Are there turns, and when is the ballad finished?** The spec doesn't say. Players take turns for
  a fixed number of rounds, so the fastest typist doesn't win and nobody can hold up the ending.
- **Can nobody win?** Yes. The winners are those whose ending is true when the ballad is finished,
  which may be everybody or nobody.
- **Are all the cards dealt?** No. The village's names lie face up for everyone, or few hands could
  say anything about their owner's ending. Only names and closers show a rhyme sound.
- **Should a room keep strangers out?** It doesn't. Between games anyone can join and `start`, or
  hold a seat for ever without playing. By coming and going hundreds of times, they can push a
  player on a slow link 64 KB behind, who is then disconnected. The alternative is a password for a
  room, or limits on idle seats and on how often one address joins.
- **Must the deal stand up to a determined cheat?** Today a room's deals all follow from one random
  64-bit seed, by a generator that isn't cryptographic. Trying every seed would take one core about
  10,000 years. The alternative is a cryptographic generator, which would change what `--seed`
  deals.
- **Should all endings be as easy?** They aren't. Simulated players who have to get someone the
  tureen win about 20% of three-player games, and the others about 40%. The alternative is to leave
  the tureen out of endings.

## Rules that must always hold
1. Nothing happens in the village until another player answers a line in rhyme.
2. A couplet takes effect whole or not at all, and its second line is judged after the first has
   happened.
3. A word never counts as rhyming with itself.
4. Nothing in the village is ever in two places at once.
5. Every line in the ballad keeps the meter, and was made from cards that its player could use.
6. Nobody is told my ending or my hand while the game goes on.
7. I win exactly when I've stayed to the end and my ending has come true.
8. What happens is what the line says, and nothing else in the village changes.

## Other rules
- A name is 1 to 16 ASCII letters or digits. Case is ignored in names, commands and lines, and so
  are punctuation and symbols in a line. Two players in one room can't share a name.
- The default room is Tavern. Nobody can join a room while its game is under way.
- The order of play is random. After a game, its players stay in the room and can start another.
- An ending has two halves, which must both be true: somebody is in a place, and somebody holds a
  thing or is married to somebody. Neither is true at first. Two players' endings may clash.
- A hand always has six verbs, one opener, two describers and two closers. A name may have more than
  one describer.
- A line has to be possible when it's said, and again when it's answered. An event that would change
  nothing, such as going where you already are, isn't possible.
- A line waits until it's answered, even if its author has left or it can't happen for now. A player
  may have several waiting. Those still waiting at the end never happen.
- Animals act as people do, and anyone may marry anyone. Taking a thing works whether it lies there
  or is held by someone there. A divorce works from any distance.
- "Miller" ends on a weak syllable, so it only scans as the first name in a line.
- "Tureen" begins on a weak syllable, so it only scans after "old" or "poor". No line has room for
  the miller to put it down.
- The clock starts again after an answer. A player is warned 30 seconds before it runs out, if a
  move has longer than that, and then passes.
- Quitting or losing the connection leaves the game for good, and that player can't win. If only one
  player is left, the ballad is finished as it stands. If the opener has left, nobody has the last
  word.
- A shutdown abandons the games that are under way, with no verdict. Once it has begun, nobody is
  said to have left.
- Every refusal starts with `!`, and leaves the connection open. A command is at most 256 bytes.
- A client is disconnected if it's silent for 10 minutes before joining, falls 64 KB behind in
  reading, or reads nothing for a minute while the server waits to send.
