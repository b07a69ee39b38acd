# What Is This Line For

A deduction and betting game for the terminal. Three unmarked doors hide free cake, a tax office and nothing at all. You and five townspeople hold secret clues, and take turns queuing. Early places pay best, but every move is evidence for everyone else, and a crowd can grow from one bad guess. When the doors open, a replay shows who knew and who followed.

```text
 ╭─────────╮ cake ━       15%  Gus
 │▒▒▒ ? ▒▒▒│ tax  ━━╸     39%   o
 │▒▒▒▒▒▒▒o▒│ none ━━━     46%  /█\
 ┴─── A ───┴───────────────────+16──+12──+9───+6───+4───+2──
 ╭─────────╮ cake ━━━━━   73%  Flo  You  Dot  Ivy
 │▒▒▒ ? ▒▒▒│ tax  ━       12%   o    o    o    o
 │▒▒▒▒▒▒▒o▒│ none ━       15%  /█\  /█\  /█\  /█\
 ┴─── B ───┴───────────────────+16──+12──+9───+6───+4───+2──
```
(The cake was behind A.)

## Running it
It needs a terminal of at least 80 by 24.

    stet build
    tmp/main             # a new week
    tmp/main --seed 5    # the same doors and cards each time

## Playing
A game is six days, and the most coins wins. Each day the doors are shuffled, and they open after four rounds. Cake pays 16, 12, 9, 6, 4 or 2 coins, by place in line. The tax office costs 6.

Everyone gets a card such as "cake at B" in round 1, and another in round 3. Each is drawn from a fresh mix of 20: three copies of each of the 3 true signs, one of each of the 6 false signs, and 5 of idle gossip.

| Key | What it does |
|-|-|
| a, b, c (or 1, 2, 3) | Join the back of that line, for 1 coin. This gives up any other place |
| h | Hold your place, for 1 coin |
| l | Leave your line |
| w | Wait outside the lines |
| Space | Hurry a townsperson, or step through the replay (as do ← and →) |
| Enter | Go on to the next screen |
| ? | Show the rules, and the townspeople's habits |
| q, then y | Quit |

The *street odds* beside each door are what someone with no cards could work out from the moves so far, yours included.

## What's proved
- A townsperson's move depends only on their own hand and what's public, and not on a second card before it's dealt. A day's `revealed` gives out the doors and hands only after the last move.
- A move that the mover would have made with any hand that they could still hold changes nobody's odds. A hand that would have made the move is never ruled out.
- A newcomer goes to the back, nobody who stays in a line is pushed back, and no place is shared.
- A move costs its mover one coin if they end it in a line, and is otherwise free. It costs nobody else anything. An earlier place never pays less. Each purse changes by just that day's winnings, and can never fall below zero.
- The rule that judges a move says "knew" only for a hand with a true card and a move that was right, and "followed" only if the crowd's odds pointed that way. Giving it the right hand and odds is only tested.

These cover calls that return. That a move is legal, and that the odds' arithmetic doesn't overflow, are checked at run time.

## What's only tested
- The deal matches the stated mix. The mix is counted for all six layouts, and the draws are sampled.
- The odds are those of Bayes' rule, and over 600 days the street is right as often as it expects to be.
- The amounts won, the townspeople's choices, the keys and the screens, including that a screen doesn't give away the doors or a card that hasn't come. test/run.stet plays a whole week in the built program.

## The code
In src/, from the rules outward: `doors`, `clues`, `people` and `lines` are the pieces. `odds`, `mind` and `street` are the reasoning. `day`, `week` and `replay` run the game, `app` handles keys, and `view` draws it through the other modules.
