# Notes

## Open questions
SPEC.md leaves these open. Each has the answer that the program gives today.

- **What if a column has nowhere that it may end,** as in a run of 」 that's longer than the column? It's filled to the bottom and marked `breaks_rule`, and the book isn't refused. So is a column whose paragraph itself begins or ends with a forbidden character. Otherwise characters are pushed to the next column, and never hung below the grid or squeezed.
- **Is a page that moves to another number unchanged?** No. Pages are compared by number, since a page that moves may also change sides.
- **Is a line break part of a page?** Yes. It takes no cell, but a page that gains or loses one is reread, even if its cells look the same.
- **What is an insertion written about?** A character beside the gap. Every correction quotes at least one character, and two conflict exactly when they quote a character in common.
- **Who accepts corrections?** The book's editor, who is whoever supplied it. Anyone may sign up and supply a book.

## Rules that must always hold
1. Reading all the pages in order gives exactly the current text.
2. A page keeps its approval only if every cell is unchanged, and nobody approves a page that changed after they read it.
3. A correction reopens only the pages that it disturbs.
4. A pending correction stays attached to the characters it was written about, or is returned as a conflict. None is lost, or applied twice.
5. No column overflows, and none is broken at a forbidden character if there's another place to break it.
6. Two proofreaders never hold the same page.
7. Only a book's team can see it, and only its editor can change its text.
