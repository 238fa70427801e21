# Last Brick on the Course

A wall game for two bricklayers, in a terminal. Play a friend, or the computer at one of three strengths.

Take turns to lay a brick of length 2, 3 or 4 anywhere in the course under the string. A brick may not end above a joint (`╎`), except at the ends of the wall. Whoever lays the last brick that fits wins the course. Then the gaps are filled with rubble, the string rises, and the joints that you've just made restrict the next course. The first to win three courses wins the wall.

The first course is laid on a random footing, and its starter usually has a forced win: about six times in seven, on every wall. So against the Master, it matters who starts, which you choose in the menu.

After a course, the review shows the value of each gap, marks each brick that let a win slip, and shows one that would have kept it. Each slip's page also says where the win was handed back, or that this slip decided the course.

From any page of the review, you can practice: take the side whose turn it was, and play the course out against the Master. There you can take bricks back, see the values and ask for a winning brick. The match waits, and nothing in it changes.

To meet another reply, take your brick back once the Master has answered, and lay it again. Until you leave the practice, the Master remembers what it has laid in each position, and tries something else before it repeats itself. Where you're winning, it goes through every reply that fits, hardest first. Where it's winning, it goes through its winning replies alone, so it may have only one.

## Running it
    stet build
    tmp/main

It needs a UTF-8 terminal of at least 78 columns and 22 rows, and saves nothing.

| Key | On the wall | In the review |
|-|-|-|
| ← → or h l | slide the brick | previous or next brick |
| ↑ ↓ or k j | change its length, as 2, 3 and 4 do | higher or lower course |
| Tab | next brick that fits (Shift-Tab goes back) | next slip |
| Enter or Space | lay the brick, or raise the string | |
| r | review the finished courses | back to the wall, as Esc does |
| n | menu, for a new match | |
| p | | practice from this page |
| ? | | what the numbers mean |
| q | quit | quit |

In a practice, you move and lay bricks as on the wall, and each brick has its number above it.

| Key | In a practice |
|-|-|
| u | take back your latest brick, and any reply |
| v | show or hide the values |
| w | hold the next winning brick |
| Enter or Space | lay the brick, or start again once none fits |
| r | back to the review |
| Esc | the same, but it asks first |
| ? | what the numbers mean |
| q | quit |

From a match's first brick until the wall is won, it asks before you quit or start another match. In a practice, it asks before you quit even once the wall is won. Press y to go ahead, or any other key to go back. It asks even in a window that's too small to play in. Ctrl-C never asks.

Alt with a letter, or a slow arrow key, can count as Esc followed by other keys. So Alt-y leaves a practice. The same goes for Alt with Enter or Space, which leaves the review and then acts on the wall.

## What's proved
The rules:
- A match starts with the opponent, the wall and the first player that are set in the menu.
- Bricks never overlap, stick out of the wall, or end above a joint of the course beneath, except at the wall's ends.
- On a person's turn, the held brick is laid exactly when it fits, and nothing else in the wall changes. At the start of a turn, it fits.
- A course is finished exactly when no brick fits, and the string can't rise before then. A new course always has room for a brick.
- The turn passes with each brick. Whoever lays the last one wins the course, and the other player starts the next. Against the computer, it's the computer's turn exactly when it's Blue's.
- The score counts the courses that each player has won. The match ends when one of them has three, so it has at most five.

The computer:
- The gaps' values tell exactly who can force a win. "Can force a win" is defined from the rules alone, by `can_win` in src/analysis.stet.
- If the Master could have forced a win at any point in a course, it wins that course, whatever you play.
- It lays exactly one brick on its turn, and chooses it at the match's strength. The Apprentice keeps any win that it has once at most 3 bricks fit, and so does the Journeyman once at most 9 do. That they guess until then is only tested.

The review:
- A brick is a slip exactly when its player could force a win before it, and the other player could after it. The review finds every slip, and no others. The brick that it offers instead fits, and keeps the win.
- A slip decided the course exactly when it's the last one. Its player lost the course, and never had a winning brick again.
- After any other slip, the other player handed the win back at the very next slip. The player who slipped first could then force a win once more.
- Only finished courses are reviewed. The review opens at the latest, and going up or down leads to the course above or below.
- A slip's explanation adds up. Its gap is the one that the better brick lies in, "the rest" is the balance of all the other gaps, and the two pieces that the brick leaves have that same balance.

A practice:
- It starts, and starts again, with that page's joints and earlier bricks, with the brick that was really laid in your hand, and with the values hidden. Those joints and bricks stay, however much you take back.
- Starting a practice, and anything that happens on its screen, leaves the match and the open review as they were.
- The held brick is laid exactly when it fits, and the Master lays exactly one on its turn. Bricks never overlap, stick out or end above a joint.
- If the Master could have forced a win at any point in the practice, it lays the last brick. Bricks that you've taken back don't count.
- In each position, the Master tries every reply before it repeats one, and then goes round again. Where you're winning, that's every brick that fits, and where it's winning, every brick that keeps the win. Their order is only tested.
- A position is the bricks in the course, whatever their order or color. The Master begins a practice with nothing remembered, and keeps each position's replies apart. Taking back and starting again forget nothing.
- Taking back removes your latest brick and any reply, and it's then your turn, holding that brick. Where the practice began, it changes nothing.
- Asking for a winning brick lays nothing. It holds one if there is one, and skips none in Tab's order. Otherwise the held brick stays. If you lay a winning brick on each turn, you lay the last brick.
- It finds a slip of yours exactly when you've laid one in the practice and not taken it back. It's also right about whether you began in a lost position, and about who can win now.
- The balance that a held brick would leave is 0 exactly when that brick wins. Any other balance, and how many bricks would win, are only tested.

Leaving a match or a practice:
- Quitting or starting another match asks first exactly when a practice is open, or the match has a brick in it and nobody has won three courses. Otherwise it goes ahead at once. Asking changes nothing else. This rule doesn't cover Ctrl-C or a signal, which never ask.
- In a window of any size, the game has no other way to quit.
- Asking to leave a practice always waits for an answer, and a yes then ends the practice and changes nothing else. That Esc asks, and r doesn't, is only tested.
- A yes goes ahead with what was asked. A no closes the question, and changes nothing else. Which keys mean those is only tested.

Crashes and hangs:
- Starting a match, asking and answering a question, laying a brick, the computer's move, raising the string, opening a course's review, and starting a practice, taking back or asking for a winning brick in it always finish, and never panic.
- No index or sum in the program's own code can fail, including the code that draws.

## Where the proofs stop
They stop at the screen, the keyboard and the clock. For all the rules above, it's only tested that each key does the right thing, that the computer takes its turn after its wait, and that the screen shows what was worked out, with the right names, words, numbers and colors. The proofs don't cover the terminal libraries, running out of memory, or how long anything takes.

Two things are checked at run time, with a panic: that a match has started before its screen is shown, and that a review was opened before its screen is. A test tries every run of three keys that change the screen, and reaches neither panic.

## What's only tested
- **The wall on the screen.** Whole matches are played by the keys on all three walls. After each brick, the bricks, their colors, the joints, the rubble, the score and the messages are compared with the test's own record.
- **The review on the screen.** Every page of whole matches, between friends and against each strength, is compared with a plain version of the game, in src/plain_game.tests. That covers the marks, the diagrams and their joints, the gaps' values, the counts, the explanations, what came of each slip and which brick it opens at.
- **A practice on the screen.** Random keys on all three walls are compared with a plain version, in src/practice.tests. That covers the bricks and their colors, the held brick, the values, the counts and the messages, and the match must then go on as it would have without the practice. The plain version remembers the Master's replies too, and checks that it goes from the hardest, with ties in Tab's order. Other tests cover the waits, the lesson, that the Master's first reply in a position is chosen as in a match, and that the help does nothing in a match.
- **The computer's other choices:** that it guesses for as long as it should, that it picks at random, what it lays in a lost course, and that each strength usually beats the one below it. The analysis and the Master are also compared with a search that tries every way to finish a course.
- **The keys, the menu and the computer's wait,** that each match has a new footing, drawn without regard to who starts, how often the starter can force a win on it, and that the held brick and the review's better brick are the nearest ones.
- **That no one key, pressed again and again from the review,** lays a brick of yours in the match or raises the string.
- **The questions:** that q asks on every screen, that only y goes ahead, that the computer waits, what Ctrl-C and a signal do, and what a small window shows. Random keys check that nothing else loses a match, and that a small window asks and answers just as a large one does. Each key is tried in a practice, its lesson and its questions, to check that nothing else ends it.
- **That the interface never crashes, hangs or cuts its text short,** with random keys and window sizes. A script plays one course on the built program, and practices it.

The banner, the menu's wording and the lesson's worked sums are tested too. The rest of the lesson's prose isn't.
