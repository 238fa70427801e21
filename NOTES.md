# Notes

## Open questions about the spec
- **Does a move "give away" a course if its player wins that course anyway?** We say yes. A move is marked when its player could force a win before it and couldn't after it, even if the other player then handed the win back.
- **Does rubble have joints?** We say no. Only the two ends of a brick make joints, including an end that touches rubble.

## Rules that must always hold
1. Bricks never overlap, and never stick out of the wall.
2. No brick ends above a joint of the course below, except at the wall's ends.
3. I can lay a brick anywhere it fits, and a course ends only when none does.
4. We take turns, and whoever lays the last brick wins the course.
5. At full strength, the computer wins every course that can be won from its position.
6. The review marks only moves that really gave away the course, and the brick that it shows me instead really would have won.
