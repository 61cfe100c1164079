# Reviews

## 2027-01-09, at 4cc0d90
One small bug, and nothing wrong in the rules of play. The first question for the owner matters more
than the bug.

### What was tried
All of it was against the built server, on loopback.
- 500 games of 2 to 6 people who played what `hint` said, with 7,176 couplets, 2,528 renames and 383
  dropped connections. A separate model agreed on every village, turn, signature, ending and verdict.
- Whole games in 200 rooms at once, each of one person and five bards, and then in 1,500. Every
  bard's move took 1.5 to 2.6 s, and the slowest timed reply 32 ms. Beside 1,000 clients that sent
  `hint` without pause, it was 135 ms. 3,000 games on two connections didn't grow the memory.
- Odd text: control bytes, bad UTF-8, emoji, 256 and 257 bytes, half a line, and huge line numbers.
- Swapped names, a rename after the warning, turn times from 1 s to 292 years, a full server, and a
  shutdown amid renames.

### Bugs
1. **Minor: some punctuation and symbols get a good line refused.**
   - Input: `scan the miller‘s goat fell in the moat`, with an opening quotation mark (U+2018) for
     the apostrophe. A backtick or an acute accent (U+00B4) there does the same. Or
     `scan the miller's goat fell in the moat ❤️`, whose heart is U+2764 U+FE0F.
   - Right answer: `That scans.` NOTES.md says that punctuation and symbols in a line are ignored,
     and `miller’s`, `millers` and a final 😀 all are.
   - The program said `! No card fits at "s".` for the apostrophes. For the heart it said
     `! No card fits at "".`, with only an invisible character between the quotation marks. `say`
     refuses the heart too. The player can retype the line, and loses only time.

### For the owner to decide
These are gaps that NOTES.md or README.md already names, and that could hurt a player.
1. **A player can win by renaming until their rival is disconnected.** This is NOTES.md's open
   question, and the rival's link needn't be very slow. With `--seed 1`, Ann and then Bob join and
   start, and play:

       Bob:  say the queen then tumbled in the glade
       Ann:  answer 1 the queen then stole the muddy spade
       Ann:  say the king fell in the haunted spring
       Bob:  answer 2 one day the snail espoused the king
       Bob:  pass

   Bob's ending is now true, but Ann has four turns left to undo it. He sends
   `rename Abcdefghijklmnop` and `rename Bbcdefghijklmnop` by turns, 100,000 in all, while she reads
   steadily at 10 Mbit/s. Within 0.2 s he hears `Ann has left.` and `Abcdefghijklmnop wins!` A reader
   with no limit on its speed survived 400,000. Should one player be able to cost another their seat?
2. **A stranger can take over a room between games.** Ann joins and invites Lark. Eve joins, and
   types `dismiss Lark` and `start`. Ann can't remove her, and her friend Bob can't get in until the
   game ends. If Eve stays silent, each of her turns takes the whole turn time. Ann's only way out is
   to quit and pick another room.
3. **With `--seed`, nothing that's dealt is secret.** With `--seed 77`, Ann and Bob start a game.
   Somebody types `join X spy`, `invite`, `start` and `hand`, and is shown Ann's ending. README.md
   said only that the option is for demonstrations.

## 2027-01-09, at 7c7fe6f
A second look at the same code, where the review above didn't look. One very small bug, and again
nothing wrong in the rules of play. That review's bug and questions still stand.

### What was tried
All of it was against the built server, on loopback.
- Bards' choices, in 360 games on 30 seeds, with 1 to 5 bards and some leavers. A room of people
  with the same seed copied each move, which showed the bards' hands. A separate model of NOTES.md's
  rules agreed with every bard's move, including its ties between waiting lines, and with `lines`.
- Over 20,000 hints. Half were checked to be legal, and none left out an answer when there was one.
- `look` and the bards' pace, in rooms of one person and five bards. With 200 rooms the slowest
  `look` took 11 ms. With 5,000 it took 175 ms, and every bard's move took 1.5 to 2.5 s.
- The limits, in real time: the warning, a minute of not reading, 10 minutes of silence before
  joining, and 11 after it, with and without half a line typed.
- 3,000 joins straight after a `quit` under the same name, 14,936 games at once, and 1,800 deals with
  no seed, which all differed and favored no order of play.
- Piped and half-closed input, telnet and HTTP openings, odd options, Ctrl-C, a kill and restart, and
  a server that was paused for 10 s.

Recovering the shuffle's seed still hasn't been tried.

### Bugs
1. **Very minor: with `--seed`, a `hint` changes what the room's next game deals.**
   - Input: with `--seed 1`, in each of two rooms, Ann and then Bob join, start, pass until the game
     ends, and start again. In one room only, Ann types `hint` once during the first game.
   - Right answer: the same second deal in both. README.md says that `--seed 1` "makes every room
     deal the same cards", and the rooms had the same players and the same moves.
   - Without the hint, Ann's second ending was `the snail is in the moat` and `the king holds the
     ring`. With it, it was `the goat is in the mill` and `the goat is married to the queen`. This
     can only spoil a rehearsed demonstration.

### For the owner to decide
Each of these takes a hostile client.
1. **A stranger can throw a player out between games, without `rename`.** So a limit on the pace of
   renames wouldn't close the first gap above. Ann joins, and reads steadily at 10 Mbit/s. Eve joins,
   and sends `invite` and `dismiss Lark` by turns, 100,000 of each. After 0.4 s Ann is told
   `! You fell too far behind.` and is disconnected. The same happened at 50 Mbit/s. At 100 she
   stayed, even with five players sending renames at once.
2. **One machine can keep everyone out, for as long as it likes.** NOTES.md says that a seat may be
   held for ever, and each seat takes one of the server's connections. With a limit of 1,024 open
   files, 702 connections that each typed `join X` and a new room filled the server in a second. They
   sent nothing more, and 30 s later a newcomer still got `! The server is full.` A game under way
   went on. By the listener's documentation, an Internet address only gets half of the connections,
   so there it would take several addresses. Should a silent player who isn't in a game be let go?
3. **A flood of `hint` slows the bards in other rooms.** NOTES.md promises a move in one to three
   seconds, and says that no other command delays a bard. Beside 1,000 connections that sent `hint`
   without pause, each in its own game, about two thirds of the bards' moves in 200 other rooms were
   late, the slowest at 3.4 s, though `look` took at most 61 ms. Beside 5,000, they took 12 to 18 s.
   Beside 100, none was late. It isn't counted as a bug, since the server was overloaded on purpose.
