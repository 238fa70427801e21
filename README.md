# Last Brick on the Course

A wall game for two bricklayers, in a terminal. SPEC.md describes it.
