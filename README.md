# Last Brick on the Course

This is a wall game for two bricklayers, played in a terminal. You can play a friend, or the computer as an Apprentice, a Journeyman or a Master. The game also teaches you to play it well: it shows where a win slipped away, and lets you try again from there.

You take turns to lay a brick of length 2, 3 or 4 anywhere in the course, which is the row under the string. A brick may not overlap another, or end above a joint (`╎`) of the course below, except at the ends of the wall. Whoever lays the last brick that fits wins the course. Then the gaps are filled with rubble, the string rises, and the joints that you've just made restrict the next course, which the loser starts. The first to win three courses wins the wall.

The first course is laid on a random footing, and its starter can force a win about six times in seven, on every wall. So against the Master, it matters who starts, which you choose in the menu.

## A first game
You need a UTF-8 terminal of at least 78 columns and 22 rows. The game saves nothing.

    stet build
    tmp/main

Your footing will be new, but these keys work on any.

1. Press ← to choose "A friend", and Enter to start. You'll play both sides.
2. Press Tab to move your brick to the next place where it fits, and Enter to lay it. Go on until the screen says that someone "laid the last brick".
3. Press r to review the course, and then ← until the page says "Before brick 1".
4. Press p to practice from there. Press v to see the values, and w to hold a winning brick, if there is one.
5. Press Enter to lay your brick, and wait for the Master's reply. Press u to take both bricks back.
6. Press r to go back to the review, and r again for the wall. Press q and then y to quit.

## Playing a course
Your brick hangs above the string. Where it doesn't fit, the screen says why, and you can't lay it.

| Key | What it does |
|-|-|
| ← → or h l | These slide the brick. |
| ↑ ↓ or k j | These change its length, as 2, 3 and 4 do. |
| Tab | This goes to the next brick that fits, from left to right and shortest first. Shift-Tab goes back. |
| Enter or Space | This lays the brick, or raises the string once the course is over. |
| r | This reviews the finished courses. |
| n | This opens the menu, for a new match. Esc goes back. |

## Reviewing a course
The review has a page for each brick. It shows the value of each gap, and who could win. A brick is a *slip* (`✗`) if its player could force a win before it, and couldn't after it. Both players' slips are marked, whoever went on to win. A slip's page shows a better brick, and says where the win was handed back, or that this slip decided the course.

| Key | What it does |
|-|-|
| ← → or h l | These go to the previous or the next brick. |
| ↑ ↓ or k j | These go to a higher or a lower course. |
| Tab | This goes to the next slip. |
| ? | This opens a lesson on what the numbers mean. |
| p | This starts a practice from this page. |
| r or Esc | This goes back to the wall. |

## Practicing a course
In a practice, you take the side whose turn it was on that page, and play the course out against the Master. The match waits, and nothing in it changes. You move and lay bricks as on the wall, and each brick has its number above it. The help from u, v and w is only there in a practice.

| Key | What it does |
|-|-|
| u | This takes back your latest brick, and any reply. |
| v | This shows or hides the values. |
| w | This holds the next winning brick. |
| ? | This opens the lesson. |
| Enter or Space | This lays the brick, or starts again once none fits. |
| r or Esc | This goes back to the same page of the review. Esc asks first. |

To meet another reply, take your brick back once the Master has answered, and lay it again. Until you leave the practice, the Master tries something else in each position before it repeats itself. Where you're winning, it goes through every reply that fits, hardest first. Where it's winning, it goes through its winning replies alone, so it may have only one.

## Leaving
Press q to quit from any screen. From a match's first brick until the wall is won, the game asks before you quit or start another match. In a practice, it always asks before you quit. Press y to go ahead, or any other key to go back. Ctrl-C never asks.

Alt with a key, or a slow arrow key, can count as Esc followed by other keys. So Alt-y leaves a practice, and Alt with Enter or Space leaves the review and then acts on the wall.

## What's proved
The compiler proves these for every wall and every way to play. `stet prove --list-claims` lists the claims in full.

- **The rules hold.** In a match or a practice, a brick is laid exactly when it fits, and a course ends exactly when none does. The players take turns, whoever lays the last brick wins the course, and the first to win three wins the wall.
- **The gaps' values tell exactly who can force a win.** What that means is defined from the rules alone, by `can_win` in src/analysis.stet.
- **The Master never lets a win slip.** If it could have forced a win at any point in a course or a practice, it lays the last brick. Bricks that you've taken back don't count.
- **The review is fair.** It finds every slip and no others, and the better brick really keeps the win. It's also right about where a win was handed back, and which slip decided the course.
- **A practice's help is true.** Asking for a winning brick holds one if there is one, and skips none. If you lay one on each turn, you lay the last brick. In each position, the Master goes through its replies before it repeats one. Nothing in a practice changes the match or its review.
- **The game asks before you lose your work.** A request to quit or to start another match waits for an answer whenever a match is under way or a practice is open, and a no changes nothing. This doesn't cover Ctrl-C or a signal.
- **No index or sum in the program's own code can fail,** including the code that draws.

## What's only tested
The proofs stop at the screen, the keyboard and the clock. They don't cover the terminal libraries, running out of memory, or how long anything takes.

- **Each key does the right thing, and the screen shows what was worked out.** Tests play whole matches, reviews and practices by the keys, and compare the words, numbers and colors with slow, plain versions of the game. They also follow the first game above on many footings.
- **No stray key costs you a match, a turn or a practice.** Tests press every key in the review and in a practice, and random keys in windows of many sizes.
- **The computer's other choices are as described.** Tests cover its wait, its guesses, what it lays in a lost course, the order of its replies, and how often the starter can win on a footing.
- **The interface never crashes, hangs or cuts its text short.** Tests try random keys and window sizes, and a script plays a course on the built program.

The lesson's worked sums are tested too, but the rest of its prose isn't. To run the proofs and the tests, use `stet prove` and `stet test --scripts`.
