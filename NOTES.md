# Notes

## Rules that must always hold
1. In a match or a practice, bricks never overlap, stick out of the wall, or end above a joint of the course below, except at the wall's ends.
2. I can lay a brick anywhere it fits, and a course ends only when none does.
3. We take turns, and whoever lays the last brick wins the course.
4. The Master wins every course that can be won from its position, in a match or a practice, however often I take back.
5. The review marks only moves that really gave away the course, and the brick that it shows me instead really would have won.
6. The review says that a slip decided the course only if its player lost that course and never had a winning brick again. It says that the win was handed back only at a brick after which the player who slipped could force a win once more.
7. In a window of any size, no key but y in answer to a question, or Ctrl-C, abandons a match that's under way. The same goes for a practice, which r also leaves. Declining changes nothing.
8. Nothing that I do in a practice, and nothing that the Master remembers there, reaches the match, its reviews or a later practice.
9. A practice's help is true. w offers every winning brick and no other, and if I lay one of them on each turn, I lay the last brick.
10. Where I'm winning in a practice, repeating a position shows me every reply that fits before any comes twice.
11. Starting from the review, no one key, however often I press it, lays a brick of mine in the match or raises the string. Alt with Enter or Space is two keys.

## Other rules that a player would notice
The match:
- A wall is 18, 24 or 36 long.
- Only the two ends of a brick make joints, including an end that touches rubble. Rubble has none of its own.
- The footing is drawn without regard to who starts.
- Against the computer, I'm red and the computer is blue.
- At each turn, the held brick moves to the nearest one that fits.

The computer:
- The Apprentice plays at random until at most 3 bricks fit, and the Journeyman until at most 9 do. From there they play like the Master.
- The Master picks at random among its winning bricks. If it has none, it leaves me the lowest share of winning bricks, with ties in Tab's order. In a practice, it chooses in the same way among the replies that it hasn't tried.
- It waits 0.7 seconds before each brick. That wait stops while its course isn't on the screen, as behind a question or in a small window, and then starts again.

The review:
- It has only the finished courses of the current match, and opens at the latest. A course opens at its last slip, or at its first brick if it has none.
- The better brick is the winning one that's nearest to the one laid.
- The very next slip in the course is the one that handed the win back, and the page says who made it. The last slip is the one that decided the course.

A practice:
- It begins with the real course's joints and the bricks before that page's, and I hold the brick that was really laid. Bricks keep their colors and numbers, so I may be blue.
- When no brick fits, it says who laid the last one, and the string doesn't rise.
- u works at any time, back to where the practice began, and I then hold the brick that I took back.
- v works at any time, and shows each gap's value, the balance and who can win. While I hold a brick that fits, it also shows that brick's two pieces, left first, and the balance that it leaves. The values are hidden whenever a practice starts, even afresh.
- w works on my turn, goes in Tab's order, and says how many bricks would win, or that no other fits. If none wins, it says so and the held brick stays. Any key clears that message, unless the window is too small.
- It names a slip of mine as soon as I lay it, until I take it back, and none from before it began. If I couldn't force a win where it began, it says so throughout.
- To the Master, a position is the bricks in the course, whatever their order or color, so 0–4 isn't the same as 0–2 and 2–4. Once it has no reply left to try in one, it forgets that position's replies and goes round again, so a winning reply may come twice running.
- A reply counts as tried once the Master lays it in this practice, so u during its wait tries nothing, and the real course's bricks don't count. It remembers through u, the lesson and starting afresh.

Questions and small windows:
- While a match is under way, including the pause between courses, q asks "Quit and lose this match?", and Enter or Space in the menu asks "Start a new match and lose this one?" In a practice of a won wall, or its lesson, q asks "Quit and lose this practice?" Otherwise those keys act at once, even if a won wall's reviews are lost.
- Esc on a practice's screen asks "Leave this practice?" In the lesson, it just goes back.
- Any key but y, even a capital Y, Ctrl-L or Ctrl-Z, closes a question and does nothing else. Pasted text, or a key that the terminal library doesn't know, leaves it open. Ctrl-C and signals end the program at once, even then.
- While the window is too small, only q and the answer to a question do anything. A question takes the place of the message about size, wrapped, as much of it as fits. Its keys are shown if there's a row left for them.
