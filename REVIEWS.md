# Reviews

## 2027-01-08, at 2e31322
**No bug found.**

### What I tried
- 800 whole weeks in the built program, on a terminal, with random moves, bluffs and questions. About 5,800 of the questions were bought, and 100 were refused for want of a coin. I compared the screens with a separate model of the stated rules: the odds, lines, coins, log, answers, each townsperson's move, each replay step, the verdicts and the standings. Nothing differed.
- The deals of those 4,800 days. No two were alike, the six layouts came about equally often, and the cards were 45% true, 30% false and 25% gossip.
- Seeds that are negative, the largest and the smallest, n after the largest, bad options, and no terminal.
- Asking twice, asking about face-up cards, and ?, q and windows from 1 by 1 to 300 by 100 with the t list open. Also pasted text, odd keys, Ctrl-C, and 100,000 random keys.

### For the owner to decide
Each of these follows NOTES.md, so none is counted as a bug.

1. **A player with 48 coins can be refused a 1-coin question.** With `--seed 50`, type `tdc`, `teh`, `tfh` and `tgh` on Monday's four turns, and `tda`, `teh` and `tf` on Tuesday's first three. The screen says "Questions: 1 coin", but Flo isn't asked: "You can't spare a coin". The ticket has no such refusal, and it comes after one bad day. This is the open question in NOTES.md.
2. **The move with the best average winnings can be called a whim or a bluff.** The town supposes that waiting is worth 0.2 coins to you for each round still to come, and the rules pages don't say so.
   - With `--seed 165`, your first card is "cake at A" and line A is empty. Joining it and staying averages +0.57 coins, against 0 for waiting and less for B or C. Press a, and the log says "just a whim".
   - With `--seed 258`, your first card is "nothing at C". Joining A averages +0.01, and B and C lose. Press a, and in round 2 you're "caught bluffing".
   - In my model, a player who always took the best average had a whim on 72 days of 1,200, and was caught on 4. It costs no coin directly, but it changes what the street believes.
3. **The rules page promises more than the rule.** It says "If your cards don't fit your moves, you're caught bluffing", but a whim is never caught. With `--seed 228`, type `tgw` and then `a`. The join fits no hand, yet when Ivy asks you in round 3, you aren't caught.
4. **FOLLOWED can rest on a lead that's too small to see.** With `--seed -26`, wait on every turn until Friday, and then play w, w, a and l. Move 9 of the replay says that Dot FOLLOWED, with 33% from her own cards and 33% from the others. A verdict like that came 20 times in the 4,800 days.
