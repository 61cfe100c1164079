# Reviews

## 2027-01-09, at 4cc0d90
One small bug, and nothing wrong in the rules of play. The first question for the owner matters more
than the bug.

### What was tried
All of it was against the built server, on loopback.
- 500 games of 2 to 6 people who played what `hint` said, with 7,176 couplets, 2,528 renames and 383
  dropped connections. A separate model agreed on every village, turn, signature, ending and verdict.
- Whole games in 200 rooms at once, each of one person and five bards, and then in 1,500. Every
  bard's move took 1.5 to 2.6 s, and the slowest timed reply 32 ms. Beside 1,000 clients that sent
  `hint` without pause, it was 135 ms. 3,000 games on two connections didn't grow the memory.
- Odd text: control bytes, bad UTF-8, emoji, 256 and 257 bytes, half a line, and huge line numbers.
- Swapped names, a rename after the warning, turn times from 1 s to 292 years, a full server, and a
  shutdown amid renames.

### Bugs
1. **Minor: some punctuation and symbols get a good line refused.**
   - Input: `scan the miller‘s goat fell in the moat`, with an opening quotation mark (U+2018) for
     the apostrophe. A backtick or an acute accent (U+00B4) there does the same. Or
     `scan the miller's goat fell in the moat ❤️`, whose heart is U+2764 U+FE0F.
   - Right answer: `That scans.` NOTES.md says that punctuation and symbols in a line are ignored,
     and `miller’s`, `millers` and a final 😀 all are.
   - The program said `! No card fits at "s".` for the apostrophes. For the heart it said
     `! No card fits at "".`, with only an invisible character between the quotation marks. `say`
     refuses the heart too. The player can retype the line, and loses only time.

### For the owner to decide
These are gaps that NOTES.md or README.md already names, and that could hurt a player.
1. **A player can win by renaming until their rival is disconnected.** This is NOTES.md's open
   question, and the rival's link needn't be very slow. With `--seed 1`, Ann and then Bob join and
   start, and play:

       Bob:  say the queen then tumbled in the glade
       Ann:  answer 1 the queen then stole the muddy spade
       Ann:  say the king fell in the haunted spring
       Bob:  answer 2 one day the snail espoused the king
       Bob:  pass

   Bob's ending is now true, but Ann has four turns left to undo it. He sends
   `rename Abcdefghijklmnop` and `rename Bbcdefghijklmnop` by turns, 100,000 in all, while she reads
   steadily at 10 Mbit/s. Within 0.2 s he hears `Ann has left.` and `Abcdefghijklmnop wins!` A reader
   with no limit on its speed survived 400,000. Should one player be able to cost another their seat?
2. **A stranger can take over a room between games.** Ann joins and invites Lark. Eve joins, and
   types `dismiss Lark` and `start`. Ann can't remove her, and her friend Bob can't get in until the
   game ends. If Eve stays silent, each of her turns takes the whole turn time. Ann's only way out is
   to quit and pick another room.
3. **With `--seed`, nothing that's dealt is secret.** With `--seed 77`, Ann and Bob start a game.
   Somebody types `join X spy`, `invite`, `start` and `hand`, and is shown Ann's ending. README.md
   said only that the option is for demonstrations.
