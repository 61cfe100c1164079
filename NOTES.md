# Notes

## Open questions about the spec
- **Which meter?** The spec gives one line, "the miller's goat fell in the moat". Every line has its
  meter: eight syllables, going da-DUM four times.
- **Are there turns, and when is the ballad finished?** The spec doesn't say. Players take turns for
  a fixed number of rounds, so the fastest typist doesn't win and nobody can hold up the ending.
- **Can nobody win?** Yes. The winners are those whose ending is true when the ballad is finished,
  which may be everybody or nobody.
- **Are all the cards dealt?** No. The village's names lie face up for everyone, or few hands could
  say anything about their owner's ending. Only the cards that can end a line show a rhyme sound.

## Rules that must always hold
1. Nothing happens in the village until another player answers a line in rhyme.
2. A couplet takes effect whole or not at all, and its second line is judged after the first has
   happened.
3. A word never counts as rhyming with itself.
4. Nothing in the village is ever in two places at once.
5. Every line in the ballad keeps the meter, and was made from cards that its player could use.
6. Nobody is told my ending or my hand while the game goes on.
7. I win exactly when I've stayed to the end and my ending has come true.
