# What Is This Line For

A deduction and betting game for the terminal. Three unmarked doors hide free cake, a tax office and nothing at all. You and five townspeople hold secret clues, and take turns queuing. Early places pay best, but every move is evidence for everyone else, and a crowd can grow from one bad guess, unless somebody asks. When the doors open, a replay shows who knew and who followed.

```text
 ╭─────────╮ cake ━       15%  Gus
 │▒▒▒ ? ▒▒▒│ tax  ━━╸     39%   o
 │▒▒▒▒▒▒▒o▒│ none ━━━     46%  /█\
 ┴─── A ───┴───────────────────+16──+12──+9───+6───+4───+2──
 ╭─────────╮ cake ━━━━━   73%  Flo  You  Dot  Ivy
 │▒▒▒ ? ▒▒▒│ tax  ━       12%   o    o    o    o
 │▒▒▒▒▒▒▒o▒│ none ━       15%  /█\  /█\  /█\  /█\
 ┴─── B ───┴───────────────────+16──+12──+9───+6───+4───+2──
```
(The cake was behind A.)

## Running it
It needs a terminal of at least 80 by 24.

    stet build
    tmp/main             # a new week
    tmp/main --seed 5    # the same doors and cards each time

## Playing
A game is six days, and the most coins wins. Each day the doors are shuffled, and they open after four rounds. Cake pays 16, 12, 9, 6, 4 or 2 coins, by place in line. The tax office costs 6.

Everyone gets a card such as "cake at B" in round 1, and another in round 3. Each is drawn from a fresh mix of 20: three copies of each of the 3 true signs, one of each of the 6 false signs, and 5 of idle gossip.

| Key | What it does |
|-|-|
| a, b, c (or 1, 2, 3) | Join the back of that line, for 1 coin. This gives up any other place |
| h | Hold your place, for 1 coin |
| l | Leave your line |
| w | Wait outside the lines |
| t | On your turn, list everyone's face-up cards. Then d, e, f, g or i asks that person, for 1 coin once your free questions are gone. Escape or t closes the list |
| Space | Hurry a townsperson, or step through the replay (as do ← and →) |
| s | In the replay, skip to "Who knew?" |
| Enter | Go on to the next screen. It starts the replay, but does nothing inside it |
| ? | Show the rules, the townspeople's habits and how you're judged. Space, → and ← turn the pages |
| q, then y | Quit |

A key pressed with Alt does nothing. A terminal sends such a key, or an arrow, as Escape and then more keys, which sets three limits:
- An arrow or an Alt key that reaches the game in slow pieces, as on a poor connection, can't be told from typing. So it can join a line.
- A key that comes within 50 ms of Escape is taken for that key with Alt.
- Alt with Escape can't be told from Escape pressed twice.

The *street odds* beside each door are what someone with no cards could work out from the moves and answers so far, yours included. Your move fits any hand for which it's *sensible*: it has the best average winnings if you then stay put, where staying out of the lines counts as 0.2 coins for each round still to come. You have no lucky door, and the street doesn't try to guess how often you'd take each of several equally good moves: a hand that fits counts in full, even if it had a tie. A move that fits no hand that you could still hold is a *whim*. It's no evidence, and by itself never gets you caught.

### Asking
You get six free questions a week, and may ask one on each turn, before you move. Unused ones carry to the next day, but not the next week. An answer turns all of that person's cards so far face up, for everyone, for the rest of the day. Nobody can refuse or lie, but a card may still be false, and a second card still comes face down. A ■ beside someone's head marks each card that they have face up.

Once the free ones are gone, each further question costs 1 coin, which counts as one of that day's fees. One that's refused costs nothing. You can't buy a question if the worst rest of the week could then leave you in debt: you must keep 1 coin for each of today's moves still to come, 6 for today's tax, and 10 for each later day.

The town shares one free question a day. It's used by the first townsperson to start a turn outside the lines while a line of three or more is headed by someone with a face-down card. They ask that person, even if it's you.

The street keeps just the answerer's possible hands that match the cards shown, and reads nothing into who asked. If none of your possible hands matches, you're *caught bluffing*. That costs no coin or place, but the street forgets what your earlier moves that day told it.

In the replay, each question is its own step, and a bought one says "paid 1 coin". FOLLOWED needs a lead in the whole percentages that the step shows: for a join or a hold, the others' figure is above both 33% and the mover's own, and for a leave it's below 33%. Someone who'd have FOLLOWED is judged HEARD if other people's face-up cards alone pointed their way.

## What's proved, and what's only tested
These are the rules in NOTES.md. Some gaps apply to all of them:
- The proofs cover single steps, such as a deal, a move, an answer or a payout. The code that joins the steps is only tested: whose turn it is, which moves are legal, that the chosen move is the one that the lines and the odds get, and that the week passes each move and question on to the day and changes nothing else.
- The keys, but for rule 13, and the words and numbers on the screens, are only tested.
- It isn't proved that the game never crashes. It checks as it runs that each move or question is allowed, that no sum overflows, and that only a finished day is opened or replayed.

The tests compare whole days and their screens with a separate model of the rules, src/model.tests, whose player asks, bluffs and acts on whims. test/run.stet plays a whole week in the built program.

**1. The deal is honest.**
- Proved: the doors come from a roll over all six layouts, and each card from a roll over the stated mix of 20 for those doors. A day starts with just what was dealt, and no move or question changes the doors or the hands.
- Only tested: which card each roll picks, that the rolls are fair and independent, and that each day gets its own deal.

**2. Nobody peeks.**
- Proved: a townsperson's move, and all that it makes public, depends only on what's public and the cards that have come to them. Your own move makes the same things public whatever the doors and the cards are. The street screen, with or without the t list, gives away nothing about a shut door, a townsperson's face-down card or a card that hasn't come. The replay gets the doors and hands only after the last move.
- Only tested: that the right screen is shown, and that the doors open one at a time.

**3. A move that any clue would have led to is no evidence.**
- Proved: a move that fits every hand that the mover could still hold, or none of them, changes nobody's odds. Any other move rules out exactly the hands that it doesn't fit. A townsperson's move fits a hand if they'd have chosen it, and yours if no legal move was worth more. The odds follow Bayes' rule for the hands that are left, each counted in full. What the crowd tells a person leaves out their own moves and answers. The log finds a figure for a move if any of the nine percentages changed.
- Only tested: what a move is worth, which one a townsperson chooses, turning the odds into percentages, and which figure the log gives. Over 600 days, the street is right as often as it expects to be.

**4. Nobody jumps the queue.**
- Proved: a newcomer goes to the back, nobody who stays in a line is pushed back or overtaken, no place is shared, and a line has no gaps.

**5. The money is right.**
- Proved: joining or holding adds one coin to the mover's fees, and to nobody else's. Other moves are free. The doors pay the amounts above, and an earlier place never pays less. Settling a day changes each purse by that person's payout less their fees. No purse ever falls below zero.
- Only tested: that each day is settled once, that no other coin enters or leaves a purse, and the ranks.

**6. The replay is fair.**
- Proved, of each move:
  - It's "knew" only if the mover had a true card by then, and the move was right. For a join or a hold, their true cards must also leave the cake no other door.
  - It's "heard" only if other people's face-up cards alone pointed that way.
  - It's "followed" only if other people's moves and answers pointed that way, and further than their face-up cards alone did. That last part assumes that some layout is still possible.
  - It's "followed" or "heard" only if the lead is there in whole percentages. Putting those figures on the step is only tested.
- Proved, of each line: its founder is given followers only if they stood in it when one of those followers made the move that they're judged by.
- Only tested: that some layout is still possible, that a move gets a verdict whenever it earns it, the other verdicts, which door a move is judged on, which move a person is judged by, who began a line, and how many followers they're given.

**7. Sensible play isn't misread.**
- Proved: while each of your moves is sensible for the cards that you had, the street keeps your real hand possible, calls no move of yours a whim, and never catches you bluffing.
- Only tested: that the town's measure of "sensible" is the one given above and on the rules pages. By that measure, a move that wins only a little on average can still be called a whim or a bluff.

**8. An answer is honest.**
- Proved: an answer turns that person's real cards so far face up, and gives away nothing else. No move turns a card up or down. Whom the town asks depends only on what's public, and whether you're refused only on what you can see.
- Only tested: when the town asks, and whom.

**9. A face-up card counts once.**
- Proved: everyone always has a possible hand, and all of their possible hands have their face-up cards. An answer keeps just the possible hands that match it, or after a bluff, all hands that match it. If every possible hand matched already, the street odds don't change.
- Only tested: that no hand is listed twice, and that with every card face up, the odds are exactly those of the twelve cards.

**10. Questions are limited, and six are free.**
- Proved: a week starts with six free ones, and only your own questions use them up, one each. After that, each question adds exactly one coin to your fees. Nobody else pays, and asking changes no place or turn. The town asks at most once a day, for free, and no turn has two questions. You're refused for want of a coin just when buying the question could leave you in debt.
- Only tested: the other reasons for refusing you, and that a refusal or a closed list costs nothing.

**11. Paying buys only the answer.**
- Proved: bought or free, an answer shows the same cards, and leaves the street with the same odds and possible hands. What you've paid for questions changes no odds, no townsperson's move, no hand that a move fits, and no move's verdict.
- Only tested: that the rest of the day, such as whom the town asks, goes the same way with bought questions as with free ones.

**12. Alt does nothing.**
- Only tested: every ASCII key but Escape, and the arrows, on each kind of screen.

**13. Enter never skips a replay.**
- Proved: anywhere but at "Who knew?", Enter changes nothing in the week, and the only place that it moves the game on is from the doors to the replay's first step. The clock never starts or passes a replay.
- Only tested: that Enter does start the replay, and that s skips it.

## The code
In src/, from the rules outward: `doors`, `clues`, `people`, `lines` and `questions` are the pieces. `odds`, `mind` and `street` are the reasoning. `day`, `week` and `replay` run the game, `app` handles keys, and `view` draws it through the other modules.
