# Reviews

## 2027-01-08, at 2e31322
**No bug found.**

### What I tried
- 800 whole weeks in the built program, on a terminal, with random moves, bluffs and questions. About 5,800 of the questions were bought, and 100 were refused for want of a coin. I compared the screens with a separate model of the stated rules: the odds, lines, coins, log, answers, each townsperson's move, each replay step, the verdicts and the standings. Nothing differed.
- The deals of those 4,800 days. No two were alike, the six layouts came about equally often, and the cards were 45% true, 30% false and 25% gossip.
- Seeds that are negative, the largest and the smallest, n after the largest, bad options, and no terminal.
- Asking twice, asking about face-up cards, and ?, q and windows from 1 by 1 to 300 by 100 with the t list open. Also pasted text, odd keys, Ctrl-C, and 100,000 random keys.

### For the owner to decide
Each of these follows NOTES.md, so none is counted as a bug.

1. **A player with 48 coins can be refused a 1-coin question.** With `--seed 50`, type `tdc`, `teh`, `tfh` and `tgh` on Monday's four turns, and `tda`, `teh` and `tf` on Tuesday's first three. The screen says "Questions: 1 coin", but Flo isn't asked: "You can't spare a coin". The ticket has no such refusal, and it comes after one bad day. This is the open question in NOTES.md.
2. **The move with the best average winnings can be called a whim or a bluff.** The town supposes that waiting is worth 0.2 coins to you for each round still to come, and the rules pages don't say so.
   - With `--seed 165`, your first card is "cake at A" and line A is empty. Joining it and staying averages +0.57 coins, against 0 for waiting and less for B or C. Press a, and the log says "just a whim".
   - With `--seed 258`, your first card is "nothing at C". Joining A averages +0.01, and B and C lose. Press a, and in round 2 you're "caught bluffing".
   - In my model, a player who always took the best average had a whim on 72 days of 1,200, and was caught on 4. It costs no coin directly, but it changes what the street believes.
3. **The rules page promises more than the rule.** It says "If your cards don't fit your moves, you're caught bluffing", but a whim is never caught. With `--seed 228`, type `tgw` and then `a`. The join fits no hand, yet when Ivy asks you in round 3, you aren't caught.
4. **FOLLOWED can rest on a lead that's too small to see.** With `--seed -26`, wait on every turn until Friday, and then play w, w, a and l. Move 9 of the replay says that Dot FOLLOWED, with 33% from her own cards and 33% from the others. A verdict like that came 20 times in the 4,800 days.

## 2027-01-08, second review, at acfe7bc
**No bug found.** The code is the same as in the review above, so I looked where that one didn't.

### What I tried
- The real clock. A beat takes 1.2 seconds, even with a key held down. The rules, the question about quitting and a small window each pause it, and no move is skipped afterward.
- Ctrl-Z, bg and fg, with the t list open and with a resize while stopped. Four signals, closing the terminal, pipes on either side, NO_COLOR, and a dumb terminal or a Linux console. The game resumes where it was, or ends cleanly.
- 35 special keys and terminal replies, on my turn and in the t list, and an arrow key that arrives in two pieces.
- 480 weeks in the built program, 120 to a run by n. I checked verdicts against the cards shown, "no evidence" against the odds, and each line's count of followers. Stepping back through 480 replays gave the same screens as stepping forward, and a repaint never changed a screen. Memory stayed near 4 MB.
- The deals of 100,000 consecutive seeds, from a scratch caller. A day's doors say nothing about another day's or the next week's, and given the doors, one card says nothing about another.
- The ticket's week with `--seed 50`, in the built program. Its daily totals, paid steps and standings are as the ticket says.

### For the owner to decide
None of these breaks a stated rule. The four points above are still open too.

1. **"Who knew?" can put a crowd down to someone who had already left it.** With `--seed 12`, wait on all four of Monday's turns. It says of B, "The line began with Dot's hunch, and 2 followed." But Dot left B at move 19. Flo and Ivy joined at moves 21 and 23, just after Ezra held there on two false cards. All of a line's followers came after its founder had gone on 34 lines in 2,880 days.
2. **Someone can have FOLLOWED into a line that nobody else had joined.** With `--seed 42`, wait on all four of Monday's turns. At move 19 Dot is the first person all day to join A, while three others stand at B, where the street gives cake 55%. She's listed under "Followed other people", since their moves put cake at A at 35%. That came 39 times in the 2,880 days.
3. **The log can give a small change and leave out a big one.** With `--seed 33`, wait on Monday's turns. When Ivy asks Ezra in round 3, the log says "cake at C 14% → 12%". The same answer took tax at C from 37% to 21%, and tax at A from 56% to 68%.
4. **Alt with a key counts as Escape and then that key, so it can make a move.** With `--seed 50`, on your first turn, send Escape and b together, as Alt-b does, and as Option-← does in some Mac terminals. You join B and pay a coin, even if the t list was open. Alt-1 joins A. A → whose bytes arrive 60 ms apart, as on a poor connection, joins C.
5. **A repeated Enter loses the day's replay.** Once the doors are open, three Enters in one burst skip the replay and "Who knew?", and start the next day. There's no way back to either.
