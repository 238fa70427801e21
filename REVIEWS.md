# Reviews

## 2027-01-07, at c564603
No bug found.

What I tried, all on the built program:
- 48 whole matches, with every opponent and wall, against a solver that I wrote separately. That compared 189 courses and 1,687 review pages: the ways to lay, refused bricks, the score, the marks, the sums, the better brick and what came of each slip. The computer kept every win that its strength should.
- Two practices from a random page of each course, with u, v, w, the lesson, starting afresh and u during the wait. All 2,721 replies followed the ticket, including 592 that began a new round. The second practice remembered nothing of the first, and the review and the wall were unchanged afterward.
- Pasted text, function keys, Alt and control keys, mouse reports and bad UTF-8, on the wall and at a question. None lost a match. Nor did 9,000 random keys in each of three matches between friends cause a panic.
- The menu, a question and a small window during the computer's wait, windows from 1 by 1 to 300 by 100, Ctrl-Z and three signals in a practice, NO_COLOR, and no terminal.
- A new match after reviewing and practicing a finished wall. The old review and practice can't be reached from it.

For the owner to decide. Each follows from NOTES.md, but can cost a player something:
1. **Should q ask while the window is too small?** Lay a brick, shrink the window to 77 columns and press q. The match is lost at once, and the message there says "press q to quit" without saying so. It could ask, or warn.
2. **Should leaving a won wall ask?** Once someone has three courses, q quits at once, even in the middle of a practice, and n and Enter replace the match. Nothing is saved, so all of that wall's reviews are gone, including the last course's, which the player may not have seen.
3. **Should Alt and a letter end a practice?** The terminal sends Esc first, so Alt-w in place of w goes back to the review. The practice's bricks, and the replies that the Master has tried, are forgotten without asking.
