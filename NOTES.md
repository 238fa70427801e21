# Notes

## Open question
- Is Alt with Enter or Space "one key" for rule 14? It arrives as Esc and then that key, so from the review it goes back to the wall and lays the held brick, or raises the string. I took it as two keys, like Alt with a letter, and README.md gives the limit.

## Rules that must always hold
1. Bricks never overlap, and never stick out of the wall.
2. No brick ends above a joint of the course below, except at the wall's ends.
3. I can lay a brick anywhere it fits, and a course ends only when none does.
4. We take turns, and whoever lays the last brick wins the course.
5. At full strength, the computer wins every course that can be won from its position.
6. The review marks only moves that really gave away the course, and the brick that it shows me instead really would have won.
7. The review says that a slip decided the course only if its player lost that course and never had a winning brick again. It says that the win was handed back only at a brick after which the player who slipped could force a win once more.
8. In a window of any size, no key but y in answer to a question, or Ctrl-C, abandons a match that's under way. Declining changes nothing.
9. Nothing that I do in a practice changes the match or its reviews.
10. A practice's help is true. w offers every winning brick and no other, and if I lay one of them on each turn, I lay the last brick.
11. The rules for laying bricks hold in a practice, and the Master wins whenever it can, however often I take back.
12. What the Master remembers in a practice never reaches the match, or a later practice.
13. Where I'm winning in a practice, repeating a position shows me every reply that fits before any comes twice.
14. Starting from the review, no one key, however often I press it, lays a brick of mine in the match or raises the string.
15. No key but r, y in answer to a question, or Ctrl-C takes me out of a practice for good. Declining changes nothing.

## Other rules that a player would notice
- A wall is 18, 24 or 36 long.
- Only the two ends of a brick make joints, including an end that touches rubble. Rubble has none of its own.
- The first course is laid on a random footing, which has joints. On bare ground, the starter could always win by taking the middle and then mirroring.
- The footing is drawn without regard to who starts. The starter can force a win in about six first courses in seven, on every wall, so a course may be lost from the start against the Master.
- The menu sets who starts the first course. After that, the loser of a course starts the next.
- In a match against the computer, the person is red and the computer is blue.
- The Apprentice plays at random until at most 3 bricks fit, and the Journeyman until at most 9 do. From there they play like the Master.
- The Master picks at random among its winning bricks. If it has none, it leaves the lowest percentage of winning replies.
- The computer waits 0.7 seconds before each brick.
- At each turn, the held brick moves to the nearest one that fits. Enter does nothing while it doesn't fit, and the screen says why.
- Only finished courses of the current match can be reviewed. The review marks both players' slips, opens at the last, and offers the winning brick that's nearest to the one laid.
- A brick is a slip if its player could force a win before it and couldn't after it. It stays marked even if that player went on to win the course.
- A slip's page names the very next slip in that course, and who made it, as handing the win back. The last slip's page says that it decided the course. Other pages say neither.
- A match is under way from the moment either player lays its first brick until somebody wins the wall, including the pause between courses.
- While one is under way, q on any screen asks "Quit and lose this match?", and Enter or Space in the menu asks "Start a new match and lose this one?" In a practice of a won wall, or the lesson opened from it, q asks "Quit and lose this practice?" Otherwise those keys act at once, even if a won wall's reviews are lost.
- At a question, y goes ahead. Any other key, even a capital Y, Ctrl-L or Ctrl-Z, closes it and does nothing else. Pasted text, or a key that the terminal library doesn't know, leaves it open.
- Ctrl-C and signals end the program at once, even during a question.
- While the window is too small, q asks exactly when it would in a large one, and the other keys do nothing unless a question is open. A question takes the place of the message about size, wrapped, as much of it as fits, and is answered as usual. Its keys are shown if there's a row left for them.
- A match waits while the menu, the review, a practice or a question is open, or the window is too small. A practice waits for the lesson, a question or a small window. The computer's 0.7 seconds then start again.
- A practice has the joints of the course under review, and the bricks before that page's brick. I take the side whose turn it was, holding the brick that was really laid. The Master plays the other, whoever the match's opponent is. Bricks keep their colors and numbers, so I may be blue.
- When no brick fits in a practice, it says who laid the last one, and the string doesn't rise. Enter or Space starts it afresh.
- In a practice, the Master remembers the replies that it has laid in each position, and lays one that it hasn't tried there. With none left, it forgets that position's replies and goes round again. A position is the bricks in the course, whatever their order or color, so 0–4 isn't the same as 0–2 and 2–4.
- Where the Master can win a practice, it goes round its winning replies alone, at random, so a new round may begin with the reply that ended the last. Elsewhere it goes round all that fit, from the one that leaves me the lowest share of winning bricks, with ties in Tab's order.
- A reply counts as tried once it's laid, so u during the Master's wait tries nothing, and nor do the real course's bricks count. The Master remembers through u, the lesson and starting afresh, and forgets when I leave the practice.
- On a practice's screen, Esc always asks "Leave this practice?" A y there, or r without asking, forgets the practice and goes back to the same page of the review. Esc in the lesson just goes back to the practice, and n opens no menu in either.
- u takes back my latest brick and any reply, and I then hold that brick. It works at any time, back to where the practice began.
- v shows or hides each gap's value, the balance and who can win, at any time. While I hold a brick that fits, they include its two pieces, left first, and the balance that it leaves. They're hidden whenever a practice starts, even afresh.
- On my turn, w holds the next winning brick in Tab's order, and says how many would win, or that no other fits. If none wins, it says so and the held brick stays. Any key clears that message, even one that does nothing else, unless the window is too small.
- A practice names a slip of mine as soon as I lay it, until I take it back. It doesn't name slips from before it began. If I couldn't force a win where it began, it says so throughout.
- p, u, v and w do nothing in a match.
