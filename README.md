# What Is This Line For

This is a deduction and betting game for the terminal, about telling what a crowd knows from what it has only copied. Three unmarked doors hide free cake, a tax office and nothing at all. You and five townspeople hold secret clues, and take turns queuing. Early places pay best, but every move is evidence for everyone else, so a crowd can grow from one bad guess. When the doors open, a replay shows who knew and who followed.

## Your first day
You need a terminal of at least 80 by 24.

    stet build
    tmp/main --seed 50

A seed deals the same doors and cards each time, and without one you get a new week. Press Enter to close the rules, and wait while the five townspeople move. You'll then see this:

```text
 WHAT IS THIS LINE FOR?       Monday, day 1 of 6                   Round 1 of 4
             Street odds      Each place pays, if it's cake    Turns       Coins
 ╭─────────╮ cake ━━      28%                                  Dot  hasty     59
 │▒▒▒ ? ▒▒▒│ tax  ━━      31%                                  Ezra patient   60
 │▒▒▒▒▒▒▒o▒│ none ━━━     42%                                  Flo  fickle    60
 ┴─── A ───┴───────────────────+16──+12──+9───+6───+4───+2──   Gus  stubborn  59
 ╭─────────╮ cake ━━      29%  Dot                             Ivy  tax-shy   60
 │▒▒▒ ? ▒▒▒│ tax  ━━━     43%   o                            > You            60
 │▒▒▒▒▒▒▒o▒│ none ━━      28%  /█\
 ┴─── B ───┴───────────────────+16──+12──+9───+6───+4───+2──   Just looking
 ╭─────────╮ cake ━━━     43%  Gus                             You   Ezra  Flo
 │▒▒▒ ? ▒▒▒│ tax  ━━      26%   o                              <o    <o    <o
 │▒▒▒▒▒▒▒o▒│ none ━━      31%  /█\                             Ivy
 ┴─── C ───┴───────────────────+16──+12──+9───+6───+4───+2──   <o
                                                               Questions left: 6
 Your cards                           Latest moves    What they told the street
 ╭────────────────╮╭────────────────╮ Dot  joined B   cake at B 33% → 40%
 │ TAX AT B       ││                │ Ezra waited     very little
 │                ││ One more comes │ Flo  waited     very little
 │ Form 27b, left ││ in round 3.    │ Gus  joined C   cake at C 30% → 47%
 │ on the step.   ││                │ Ivy  waited     cake at B 25% → 29%
 ╰────────────────╯╰────────────────╯
 Your turn. Which line is for cake?
 a b c join a line (1 coin)   w wait and watch   t ask         ? rules   q quit
```

Each door has its line, what each place pays, and its *street odds*. Those are what someone with no cards could work out from everyone's moves and answers so far, yours included. Your edge is what your own cards add to them.

Press b to join Dot, and then h on each of your next three turns to hold your place. The doors open, and you're told "You queued for nothing at all. With 4 in fees, that's -4 today." The cake was behind A. Press Enter for the replay, Space to step through it, and s to skip to "Who knew?". There Ezra KNEW, Flo FOLLOWED, and you and Dot only GUESSED. Enter then starts Tuesday.

## The rules
Everyone starts with 60 coins, and whoever has the most after six days wins. Each day the doors are shuffled, and they open after four rounds. Cake pays 16, 12, 9, 6, 4 or 2 coins, by place in line. The tax office costs 6.

Everyone gets a card such as "cake at B" in round 1, and another in round 3. A card may be false. Each is drawn from a fresh mix of 20, which has three copies of each of the 3 true signs, one of each of the 6 false signs, and 5 of idle gossip.

| Key | What it does |
|-|-|
| a, b, c (or 1, 2, 3) | Join the back of that line for 1 coin, and give up any other place. |
| h | Hold your place for this turn, for 1 coin. |
| l | Leave your line. |
| w | Wait outside the lines. |
| t | On your turn, list everyone's face-up cards. Then d, e, f, g or i asks that person, and Escape or t closes the list. |
| Space | Hurry a townsperson or a door, or step through the replay, as ← and → do too. |
| s | In the replay, skip to "Who knew?". |
| Enter | Go on to the next screen. It starts the replay, but does nothing inside it. |
| ? | Show the rules, the townspeople's habits and how you're judged. Space, → and ← turn the pages. |
| q, then y | Quit. Nothing is saved. |

### Asking
You may ask one person on each turn, before you move. Their cards so far turn face up for everyone, for the rest of the day, and a ■ beside their head marks each one. Nobody can refuse or lie, but a second card still comes face down.

You get six free questions a week. Unused ones carry to the next day, but not to the next week. After those, each question adds 1 coin to that day's fees, and one that's refused costs nothing. You can't buy one if the worst rest of the week could then leave you in debt. So you must keep 1 coin for each of today's moves still to come, 6 for today's tax, and 10 for each later day.

The town shares one free question a day. It's used by the first townsperson to start a turn outside the lines while a line of three or more is headed by someone with a face-down card. They ask that person, even if it's you.

### How the street reads you
The street keeps track of the hands that each person could still hold. It takes you to be *sensible*, so you can bluff. A sensible move has the best average winnings if you then stay put, where staying out of the lines counts as 0.2 coins for each round still to come. The street keeps the hands for which your move was sensible. A townsperson breaks ties by a lucky door, but you have none, so each such hand counts in full, even if it had a tie. A move that fits no hand that you could still hold is a *whim*. It's no evidence, and by itself never gets you caught.

After an answer, the street keeps just the hands that match the cards shown, and reads nothing into who asked. If none of your possible hands matches, you're *caught bluffing*. That costs no coin or place, but the street forgets what your earlier moves that day told it.

### Keys with Alt
A key pressed with Alt does nothing. But a terminal sends such a key, or an arrow, as Escape and then more keys, which sets three limits:
- An arrow or an Alt key that arrives in slow pieces, as on a poor connection, looks like typing, so it can join a line.
- A key that comes within 50 ms of Escape is taken for that key with Alt.
- Alt with Escape can't be told from Escape pressed twice.

## What's proved, and what's only tested
The tests compare whole days and their screens with a separate model of the rules, and play a week in the built program. The proofs cover single steps, such as a deal, a move or a payout. So tests alone cover whose turn it is, which moves are legal, that the lines and the odds get the chosen move, and that the week passes on each move and question and changes nothing else. The same goes for the screens' words and numbers, and the keys but for rule 12. It isn't proved that the game never crashes. It checks as it runs that each move or question is allowed, that no sum overflows, and that only a finished day is opened or replayed.

Each rule in NOTES.md is given here by what's proved of it, and then by what's only tested.

1. **The deal.** The doors are rolled from all six layouts, each card is rolled from their mix, and play changes neither. Which card a roll picks, that rolls are fair and independent, and that each day has its own deal are only tested.
2. **Peeking.** A townsperson's move depends only on their own cards so far and what's public. Your move makes the same things public whatever was dealt, and the street screen gives away no shut door or hidden card. That the right screen is shown, and that the doors open one at a time, are only tested.
3. **Evidence.** A move that fits all of the mover's possible hands, or none, changes no odds. Any other rules out just those that it doesn't fit, and the odds follow Bayes' rule. What a move is worth, which one a townsperson picks, the percentages, and which of them the log gives are only tested.
4. **The queue.** A newcomer goes to the back, nobody who stays is pushed back or overtaken, and no place is shared or skipped.
5. **Money.** The fees, the six free questions, the payouts and the coins that you must keep are as above, and no purse falls below zero. Paying for a question changes no answer, odds, townsperson's move or move's verdict. That the rest of the day goes the same way, that a refusal or a closed list is free, that each day is settled once, that no other coin moves, and the ranks are only tested.
6. **The replay.** A move gets KNEW, HEARD or FOLLOWED only as this rule allows, though FOLLOWED assumes that some layout is still possible. A line's founder gets followers only if one joined behind them. That assumption, that each earned verdict is given, the other verdicts, which door and move are judged, who began a line, and how many followed are only tested.
7. **Sensible play.** While your moves are sensible, your real hand stays possible, and you have no whim and aren't caught. That the town's measure is the one above and on the rules pages is only tested. By it, a move that wins only a little on average can still be called a whim or a bluff.
8. **Answers.** An answer shows that person's real cards so far, and nothing else. Neither whom the town asks nor a refusal gives away a secret. When the town asks, and whom, are only tested.
9. **Face-up cards.** Every possible hand has its holder's face-up cards, and an answer that they all match already changes no street odds. That no hand is listed twice, and that twelve face-up cards give exactly their own odds, are only tested.
10. **Limits on questions.** No turn has two, the town has at most one a day, and asking changes no place or turn. Your refusals for any reason but a coin are only tested.
11. **Alt.** This is only tested, for the arrows and every ASCII key but Escape, on each kind of screen.
12. **Enter.** Neither Enter nor the clock gets past a replay. That Enter starts one, and that s skips it, are only tested.

## The code
The modules are in src/. `doors`, `clues`, `people`, `lines` and `questions` are the pieces, and `odds`, `mind` and `street` are the reasoning. `day`, `week` and `replay` run the game, `app` handles the keys, and `main` and `view` connect it to the terminal. The four `_screen` modules draw it, with pictures from `scene` and `card_art`, words from `captions`, and colors and places from `paint` and `panel`.

A module's tests are beside it, and asking.tests follows questions across the screens. Four files only help the others: model.tests is the separate model, playing.tests plays days, sitting.tests types keys, and reading.tests reads screens. `stet prove --thorough` checks the proofs, and `stet test --thorough --scripts` runs all the tests.
