# Notes

## Open questions about the spec
- **Does a move "give away" a course if its player wins that course anyway?** We say yes. A move is marked when its player could force a win before it and couldn't after it, even if the other player then handed the win back.
- **Does rubble have joints?** We say no. Only the two ends of a brick make joints, including an end that touches rubble.

## Rules that must always hold
1. Bricks never overlap, and never stick out of the wall.
2. No brick ends above a joint of the course below, except at the wall's ends.
3. I can lay a brick anywhere it fits, and a course ends only when none does.
4. We take turns, and whoever lays the last brick wins the course.
5. At full strength, the computer wins every course that can be won from its position.
6. The review marks only moves that really gave away the course, and the brick that it shows me instead really would have won.

## Other rules that a player would notice
- A wall is 18, 24 or 36 long.
- The first course is laid on a random footing, which has joints. On bare ground, the starter could always win by taking the middle and then mirroring.
- The footing isn't chosen to favor anyone, so a course may be lost from the start against the Master.
- The menu sets who starts the first course. After that, the loser of a course starts the next.
- Against the computer, the person is red and the computer is blue.
- The Apprentice plays at random until at most 3 bricks fit, and the Journeyman until at most 9 do. From there they play like the Master.
- The Master picks at random among its winning bricks. If it has none, it leaves the lowest percentage of winning replies.
- The computer waits 0.7 seconds before each brick.
- At each turn, the held brick moves to the nearest one that fits. Enter does nothing while it doesn't fit, and the screen says why.
- Only finished courses of the current match can be reviewed. The review marks both players' slips, opens at the last, and offers the winning brick that's nearest to the one laid.
- A match waits while the menu or the review is open, or the window is too small. Starting another match or quitting ends it without asking.
