# Notes

## Rules that must always hold
1. **The deal is honest.** Every clue comes from the mix that I'm shown, for the doors as they really are.
2. **Nobody peeks.** Townspeople go by their own cards and the public moves and answers. I see neither their face-down cards nor the doors until the doors open.
3. **A move that any clue would have led to is no evidence.** It changes nobody's odds, however long the line gets. Other moves count for exactly what they give away.
4. **Nobody jumps the queue.** A newcomer goes to the back, and a place that I pay to hold never gets worse.
5. **The money is right.** I pay only for joining, holding and each question after the week's first six, which costs exactly one coin, once. A refused question costs nothing, and nobody else ever pays for one. That coin buys just what a free answer would have been: it tells the street nothing, and changes no verdict. An earlier place never pays less than a later one, and I never run out of coins.
6. **The replay is fair.** It says that someone knew only if they held a true clue, and that they knew to join or hold only if their true cards alone picked that door. It says that they followed only if other people's moves pointed that way, beyond what any face-up cards said, and that they heard only if other people's face-up cards did. Whenever a step says either, its figures show the lead.
7. **Sensible play isn't misread.** If each of my moves today was as good as any other for the cards that I had, the street never rules out my real hand, never calls my move a whim, and never catches me bluffing.
8. **An answer is honest.** It shows just that person's real cards that have come, and nothing else secret.
9. **A face-up card counts once.** The street never rules one out, and never counts one twice.
10. **Questions are limited.** I get one a turn, and the town gets one a day. Asking, free or bought, changes no place or turn.
11. **Alt does nothing.** No key pressed with Alt changes anything, on any screen, within the terminal's limits that README.md gives.
12. **Enter never skips a replay.** It starts one, but does nothing inside it, so Enter alone never takes me past one.

## Other rules that a player would notice

### The week and the town
- The order of turns is fixed within a day, and shifts by one each day. I'm last on Monday and first on Saturday.
- Equal purses share a rank, and can share the win. A new week, by n at the standings, uses the next seed.
- A townsperson takes the move with the best average result if they then stayed put, adjusted by their public temperament. They never bluff or roll dice. If their lucky door isn't among those that tie, they take the next after it.
- Waiting and holding are read as evidence, like any other move. "Any clue" means any hand that the mover's earlier moves and answers still leave possible.

### The screens
- The log's six lines are shared by moves and questions. It gives one figure for a question, or for a move that's evidence: cake at the mover's door, or for a wait or a question, cake wherever it moved most. If that stood still, it gives whichever of the street odds moved most. If none did, a move told "very little", and a question "nothing new". "Caught bluffing" takes the figure's place, in the log and in the replay.
- A refused question closes the list too. If there are several reasons, I'm told the first of these: already asked this turn, nothing face down, no coin to spare. The price is shown whether or not I can spare it.
- The keys ? and q work in the list as anywhere, and come back to it.
- An answer stays on the street screen until the asker has moved.
- A shut door shows cake's payouts, so their heading says "if it's cake" until all three doors are open.
- The rules pages give the measure of a sensible move, and say what a whim is and when I'm caught.
- The game pauses while the rules or the question about quitting are up, or the window is under 80 by 24. In a window that small, q quits without asking.
- Capital letters work as small ones.

### The replay
- Each question is its own step, and a bought one says "paid 1 coin".
- A join or a hold is credited to the mover's cards if they favor that door over both others, even if the crowd agreed. If the cake was there, it's "knew" if the true cards that had come by then favor that door over both others by themselves, and otherwise a fluke. If the cards don't single out that door, it's "followed" if the step's whole percentage for the others' moves and answers is above both 33% and the one for the cards, even if the line was empty. It's "heard" instead if their face-up cards alone also made cake there likelier than both chance and the cards did, by however little. Without that lead it's a hunch if the cards made cake there likelier than chance, and otherwise a guess.
- A leave is credited to the mover's cards if they made cake there less likely than chance, and is "knew" only if a true card warned of that by itself. Otherwise it's "followed" if the step's whole percentage for the others' moves and answers is below 33%, or "heard" if their face-up cards alone also made cake there less likely than chance, by however little. Without that lead, they gave up.
- A person's verdict for the day is that of their last join or leave, by the cards that they had then.
- Someone who heard is listed under "Followed other people", but isn't one of a line's followers. A line that they began is put down to their "tip-off".
- A line's followers are the others who end the day in it as FOLLOWED. "and N followed" is left off unless the founder stood in that line when at least one of them last joined it. If so, they all count.
