# What Is This Line For

A deduction and betting game for the terminal. Three unmarked doors hide free cake, a tax office and nothing at all. You and five townspeople hold secret clues, and take turns queuing. Early places pay best, but every move is evidence for everyone else, and a crowd can grow from one bad guess, unless somebody asks. When the doors open, a replay shows who knew and who followed.

```text
 ╭─────────╮ cake ━       15%  Gus
 │▒▒▒ ? ▒▒▒│ tax  ━━╸     39%   o
 │▒▒▒▒▒▒▒o▒│ none ━━━     46%  /█\
 ┴─── A ───┴───────────────────+16──+12──+9───+6───+4───+2──
 ╭─────────╮ cake ━━━━━   73%  Flo  You  Dot  Ivy
 │▒▒▒ ? ▒▒▒│ tax  ━       12%   o    o    o    o
 │▒▒▒▒▒▒▒o▒│ none ━       15%  /█\  /█\  /█\  /█\
 ┴─── B ───┴───────────────────+16──+12──+9───+6───+4───+2──
```
(The cake was behind A.)

## Running it
It needs a terminal of at least 80 by 24.

    stet build
    tmp/main             # a new week
    tmp/main --seed 5    # the same doors and cards each time

## Playing
A game is six days, and the most coins wins. Each day the doors are shuffled, and they open after four rounds. Cake pays 16, 12, 9, 6, 4 or 2 coins, by place in line. The tax office costs 6.

Everyone gets a card such as "cake at B" in round 1, and another in round 3. Each is drawn from a fresh mix of 20: three copies of each of the 3 true signs, one of each of the 6 false signs, and 5 of idle gossip.

| Key | What it does |
|-|-|
| a, b, c (or 1, 2, 3) | Join the back of that line, for 1 coin. This gives up any other place |
| h | Hold your place, for 1 coin |
| l | Leave your line |
| w | Wait outside the lines |
| t | On your turn, list everyone's face-up cards. Then d, e, f, g or i asks that person, for 1 coin once your free questions are gone. Escape or t closes the list |
| Space | Hurry a townsperson, or step through the replay (as do ← and →) |
| Enter | Go on to the next screen |
| ? | Show the rules, and the townspeople's habits |
| q, then y | Quit |

The *street odds* beside each door are what someone with no cards could work out from the moves and answers so far, yours included. You have no lucky door, so your move fits any hand for which no other move was better. The street doesn't try to guess how often you'd take each of several equally good moves: a hand that fits counts in full, even if it had a tie.

### Asking
You get six free questions a week, and may ask one on each turn, before you move. Unused ones carry to the next day, but not the next week. An answer turns all of that person's cards so far face up, for everyone, for the rest of the day. Nobody can refuse or lie, but a card may still be false, and a second card still comes face down. A ■ beside someone's head marks each card that they have face up.

Once the free ones are gone, each further question costs 1 coin, which counts as one of that day's fees. One that's refused costs nothing. You can't buy a question if the worst rest of the week could then leave you in debt: you must keep 1 coin for each of today's moves still to come, 6 for today's tax, and 10 for each later day.

The town shares one free question a day. It's used by the first townsperson to start a turn outside the lines while a line of three or more is headed by someone with a face-down card. They ask that person, even if it's you.

The street keeps just the answerer's possible hands that match the cards shown, and reads nothing into who asked. If none of your possible hands matches, you're *caught bluffing*. That costs no coin or place, but the street forgets what your earlier moves that day told it.

In the replay, each question is its own step, and a bought one says "paid 1 coin". Someone who'd have FOLLOWED is judged HEARD if other people's face-up cards alone pointed their way.

## What's proved, and what's only tested
These are the eleven rules in NOTES.md. The tests compare whole days with a model, src/model.tests, which has its own mix, payouts, temperaments and odds, and whose player asks, bluffs and acts on whims.

**1. The deal is honest.**
- Proved: the doors come from a roll over all six layouts, and each card from a roll over the 20 cards of the mix for those doors. The mix has the stated number of copies of each card. A new day has just what was dealt, and no move or question changes the doors or the hands.
- Only tested: which card each roll picks, for every roll and layout, and that each day of the week gets its own deal. That the rolls are fair and independent is sampled, for the layouts, for each seat and between seats.

**2. Nobody peeks.**
- Proved: a townsperson's move, and all that it makes public, depends only on what was public and the cards that have come to them. What your own move makes public doesn't depend on the doors or on anyone's cards. "Your cards" are just those that have come to you. A day's `revealed` gives out the doors and hands only after the last move. The street is drawn the same whatever the shut doors, the townspeople's face-down cards and a card that hasn't come may be, while the lines form, with the t list open, and as the doors open.
- Only tested: the code around that drawing, which picks the screen and opens a door at each beat. So is that the third door stays shut when two are open, since by then it can be worked out.

**3. A move that any clue would have led to is no evidence.**
- Proved: a move that fits every hand that the mover could still hold, or none, changes nobody's odds. Any other rules out exactly the hands that it doesn't fit. A townsperson's move fits if they'd have chosen it, and yours if no legal move was worth more. The odds are those of Bayes' rule for the hands that are left, each counted in full, and a person's own moves and answers are left out of what the crowd tells them. The log finds a change to report whenever any of the nine percentages changed.
- Only tested: what a move is worth, which one a townsperson chooses, that the log gets these odds, which change it reports, and the rounding to percentages. Over 600 days, the street is right as often as it expects to be.

**4. Nobody jumps the queue.**
- Proved: a newcomer goes to the back, nobody who stays in a line is pushed back or overtaken, no place is shared, and a line has no gaps.
- Only tested: whose turn it is, and that the move chosen, by a key or by a townsperson, is the one that reaches the lines.

**5. The money is right.**
- Proved: joining or holding costs the mover one coin, other moves are free, and nobody else pays for a move. The doors pay the amounts above, and an earlier place never pays less. A day's winnings are the payout less the fees. Settling a day changes each purse by just those, and no purse can fall below zero, during a day or after it, however many questions you buy.
- Only tested: that each day is settled once, and the ranks.

**6. The replay is fair.**
- Proved: each move is recorded with the odds from the other people's moves and answers, and those from their face-up cards alone. A move or a person is judged "knew" only if they had a true card by then and the move was right, "followed" only if the first of those odds pointed that way, and "heard" only if the second did. A move is "followed" only if the others' moves took the odds further that way than their face-up cards had. A join or a hold is "knew" only if the true cards that had come by then leave the cake no other door.
- Only tested: that those odds never weigh zero in all, which the comparison of the two assumes, which door a recorded move is about, when each verdict is given, which move a person is judged by, and who began a line.

**7. Sensible play isn't misread.**
- Proved: a day starts with every hand possible. While each of your moves is worth as much as any other legal one for the cards that had come to you, your real hand stays possible, no move of yours is recorded as a whim, and no answer of yours as a bluff.
- Only tested: what the town supposes that a move is worth to you, which the claim takes from the code, and the log's words.

**8. An answer is honest.**
- Proved: an answer turns exactly that person's real cards that have come face up, and nobody else's. No move turns a card up or down. All that an answer makes public is the same whatever the doors, anyone else's face-down cards and a card that hasn't come may be. Whom the town asks, and whether you're refused, depend only on what's public.
- Only tested: that your key asks the right person, and when the town asks and whom.

**9. A face-up card counts once.**
- Proved: everyone always has a possible hand, and all of their possible hands have their face-up cards. An answer keeps just the possible hands that match, or all hands that match if none of those did. If every possible hand matched already, the street odds stay as they were.
- Only tested: that no hand is listed twice, and that with every card face up, the odds are exactly those of the twelve cards.

**10. Questions are limited, and six are free.**
- Proved: a week starts with six free ones, and moves, the town's questions and a new day leave the count alone. While any are left, each that you ask uses one and costs nothing. After that, each adds exactly one coin to your fees, and is recorded with that fee. The town's question costs nothing. The town asks at most once a day, and no turn has two questions. Asking changes no place or turn, and nobody else's fees. A question that's otherwise allowed is refused just when it would be bought and could leave you in debt.
- Only tested: that you're otherwise refused just when you should be, that you're told why, and that a refusal or a closed list costs nothing.

**11. Paying buys only the answer.**
- Proved: bought or free, an answer shows the same cards, and leaves the street with the same odds and possible hands. What you've paid for questions changes no odds, no townsperson's choice, no hand that a move fits, and no move's verdict.
- Only tested: that a whole day goes the same way with bought questions as with free ones, but for your coins.

The keys, and what the screens say, are only tested. Their odds, cards, coins and verdicts are read back and compared, and test/run.stet plays a whole week in the built program.

The proofs cover calls that return. That a move or a question is allowed, that the odds' arithmetic doesn't overflow, and that only a finished day is opened or replayed, are checked at run time.

## The code
In src/, from the rules outward: `doors`, `clues`, `people`, `lines` and `questions` are the pieces. `odds`, `mind` and `street` are the reasoning. `day`, `week` and `replay` run the game, `app` handles keys, and `view` draws it through the other modules.
