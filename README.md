# Last Brick on the Course

A wall game for two bricklayers, in a terminal. Play a friend, or the computer at one of three strengths.

Take turns to lay a brick of length 2, 3 or 4 anywhere in the course under the string. A brick may not end above a joint (`╎`), except at the ends of the wall. Whoever lays the last brick that fits wins the course. Then the gaps are filled with rubble, the string rises, and the joints that you've just made restrict the next course. The first to win three courses wins the wall.

After a course, the review shows the value of each gap, marks each brick that let a win slip, and shows one that would have kept it.

## Running it
    stet build
    tmp/main

It needs a UTF-8 terminal of at least 78 columns and 22 rows, and saves nothing.

| Key | On the wall | In the review |
|-|-|-|
| ← → or h l | slide the brick | previous or next brick |
| ↑ ↓ or k j | change its length, as 2, 3 and 4 do | higher or lower course |
| Tab | next brick that fits (Shift-Tab goes back) | next slip |
| Enter or Space | lay the brick, or raise the string | back to the wall |
| r | review the finished courses | back to the wall, as Esc does |
| n | menu, for a new match | |
| ? | | what the numbers mean |
| q | quit | quit |

## What's proved
- Bricks never overlap, stick out of the wall, or end above a joint of the course beneath, except at the wall's ends.
- A course accepts every brick that fits, and is finished exactly when none does. A new course always has room for one.
- The turn passes with each brick. Whoever lays the last one wins the course, and the other player starts the next.
- The gaps' values tell exactly who can force a win. "Can force a win" is defined from the rules alone, by `can_win` in src/analysis.stet.
- If the Master could have forced a win at any point in a course, it doesn't lose that course, whatever you play.
- The review judges a brick to be a slip exactly when its player could force a win before it, and the other player could after it. The brick that it offers instead fits, and keeps the win.

## What's only tested
The proofs don't say that the program never crashes or hangs, so that's tested, with random keys and whole matches. So are the keys, the menu, all that's drawn and worded on the screen (including the review's marks and counts), the match's score, and how well the weaker opponents play. The analysis, the Master and the review are also compared with a search that tries every way to finish a course. A script plays one course on the built program.
