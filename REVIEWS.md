# Reviews

## 2027-01-07, at c564603
No bug found.

What I tried, all on the built program:
- 48 whole matches, with every opponent and wall, against a solver that I wrote separately. That compared 189 courses and 1,687 review pages: the ways to lay, refused bricks, the score, the marks, the sums, the better brick and what came of each slip. The computer kept every win that its strength should.
- Two practices from a random page of each course, with u, v, w, the lesson, starting afresh and u during the wait. All 2,721 replies followed the ticket, including 592 that began a new round. The second practice remembered nothing of the first, and the review and the wall were unchanged afterward.
- Pasted text, function keys, Alt and control keys, mouse reports and bad UTF-8, on the wall and at a question. None lost a match. Nor did 9,000 random keys in each of three matches between friends cause a panic.
- The menu, a question and a small window during the computer's wait, windows from 1 by 1 to 300 by 100, Ctrl-Z and three signals in a practice, NO_COLOR, and no terminal.
- A new match after reviewing and practicing a finished wall. The old review and practice can't be reached from it.

For the owner to decide. Each follows from NOTES.md, but can cost a player something:
1. **Should q ask while the window is too small?** Lay a brick, shrink the window to 77 columns and press q. The match is lost at once, and the message there says "press q to quit" without saying so. It could ask, or warn.
2. **Should leaving a won wall ask?** Once someone has three courses, q quits at once, even in the middle of a practice, and n and Enter replace the match. Nothing is saved, so all of that wall's reviews are gone, including the last course's, which the player may not have seen.
3. **Should Alt and a letter end a practice?** The terminal sends Esc first, so Alt-w in place of w goes back to the review. The practice's bricks, and the replies that the Master has tried, are forgotten without asking.

## 2027-01-07, second review, at 4e01769
No bug found.

What I tried, all on the built program, and where the first review didn't look:
- Colors and pictures, cell by cell, in 72 whole matches with every opponent and wall, against a new solver. That covered 270 courses, 2,799 review pages and the start of a practice from each page: whose color each brick, star and name has, the joints, the gaps' brackets and the bricks' numbers. No text was cut short at 78 by 22.
- The computer's brick in a match that it's losing (116 times), Tab and Shift-Tab around the wall's ends (1,937 times), and the Master's first reply in 60 new practices of one position. Its four winning bricks came up about equally.
- The fullest course, built on purpose on the Castle wall: 18 bricks, with nine gaps to add up. It fits on the wall, in the review and in a practice, and the held brick went to the nearest fit at each turn.
- Terminals with 16 colors or none, one that reports no size, one of 1,000 by 500, other codes for Enter and the arrows, redirected input and output, and unknown arguments.
- Closing the terminal, even with SIGHUP ignored, and Ctrl-Z, bg and fg from a shell in tmux. It never hung, and after q, Ctrl-C or a signal the terminal's settings were as before.
- The computer's 0.7 seconds under a key that's held down, and after u, the lesson or a question. It uses no processor while idle, and stayed at 3 MB through 1,500 practices.

For the owner to decide, besides the three above, which are still open:
1. **Should the first course be even?** NOTES.md says that the footing "favors nobody". It's drawn without regard to who starts, but the starter can usually force a win. In 1,000 new matches on each wall, they could in 871 on the Garden, 889 on the House and 839 on the Castle. So a Master that starts takes about six first courses in seven, whatever you play. Either the footing could be chosen to even that out, or the note could say so.
2. **Should Enter leave the review?** Finish a course between friends, raise the string, press r, and then press Enter twice. The first goes back to the wall, and the second lays the held brick, which a match can't take back. Both keys do what README.md says, but the review's key bar names only Esc.
3. **Should one Esc end a practice without asking?** This adds to the third question above. If an arrow key's bytes arrive 60 ms apart, as they can on a poor connection, the first counts as Esc, and the practice is forgotten. At 30 ms apart the arrow works.

The owner has since settled all six questions, and NOTES.md has the rules as they now stand.
