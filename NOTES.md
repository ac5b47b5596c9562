# Notes

## Rules that must always hold
1. Reading all the pages in order gives exactly the current text, page breaks included.
2. An approval is only ever on the very cells and breaks that its reader approved, and is never copied to a second page. Nobody approves or corrects a page that changed or moved after they read it, wherever their quote begins.
3. A correction reopens only the pages that it disturbs, so a page that only moves, as pairing judges it, is never reopened or taken from its holder. Otherwise an approval ends only when its approver or the editor takes it back, or with its book.
4. A pending correction stays attached to the characters it was written about, or is returned as a conflict. None is lost, or applied twice.
5. No column overflows, and none is broken at a forbidden character if there's another place to break it. Nor does one end in the middle of a mark, such as …… or ――, if the two lists allow it a place that parts none. The one exception is a mark that an earlier build parted, which is mended only as "Old books" says.
6. Two proofreaders never hold the same page.
7. Only a book's team can see it, and only its editor can change its text.
8. No invisible character, apart from a line break or a page break, gets into a new book or a new replacement.
9. Saved work opens as it was, and can be carried on.

## Other rules

### Characters
- A cell holds one character as a reader sees it, with any variation selector or combining mark. Latin letters, digits, spaces and blank characters such as U+3164 take a cell each. There's no ruby, and no digits set across a column.
- Text is never normalized. Characters that a correction brings together never join, so two halves of a flag emoji stay in two cells.
- "Invisible" is what Unicode's rules for cutting text into characters class as Control, which leaves out joiners and variation selectors. Titles, notes, quotes and the two lists may have any character.
- A combining mark is `unprintable` if it begins a text, a line or a replacement, or directly follows a page break.
- The byte order mark that's dropped from a new book counts toward no limit or position.

### Columns and pages
- The two lists match a character by its first code point. To obey them, characters are pushed to the next column, and never hung below the grid or squeezed.
- A column that has nowhere that it may end, as in a long run of 」, is filled to the bottom and has `breaks_rule`, and the book isn't refused. A column whose paragraph itself begins or ends with a forbidden character has `breaks_rule` too.
- LF and CR LF are line breaks. A line break or a page break takes no cell, but is part of its page, so a page that gains or loses one is reread.
- A page break stays in the text, counts toward the limits, and can be quoted, inserted and deleted. It ends its paragraph and its column, and the two lists and `breaks_rule` treat it as any paragraph's end.
- A page break belongs to the column before it, even one that's full or ends with a line break. Only at the start of the text, or directly after another, does it make a blank page, with one empty column. One that ends the text begins no further page.
- A book's page size and lists can't be changed.

### Claims and approvals
- One person may hold several pages. When a claim lapses, its page is queued again, but its holder may still return it until someone else claims it.
- A page on which a pending correction begins is `corrected`, unless it's held or approved. The queue passes over it until those corrections are decided or move away, but it can be claimed by number.
- An approved page can't be claimed until its approval is taken back, which changes no text, version, correction or other page.

### Corrections
- A quote is matched as text against whole cells, so whatever a page shows can be quoted.
- A page's corrections are taken all together or not at all. One that changes nothing gets 400 `no_change`.
- The editor can send a correction for any page without a claim, and sending one ends no approval.
- Two corrections conflict exactly when they quote a character in common, and not when they merely touch.
- A conflict is final, and doesn't keep a book from being finished. Its author finds it by listing their corrections, and may send it again against the new text. If that page has since been approved, its approver or the editor has to take the approval back first.
- A book can't be empty, so a correction that would delete all of it can't be accepted. Nor can one that would make it too large. Either stays pending.

### Pairing old pages with new ones
- Two pages are alike if they have the same columns, with the same cells and breaks. An acceptance pairs pages from the front for as long as they're alike, then the rest from the back for as long as they're alike, and last those that are left and have the same number. None is paired twice.
- A pair that's alike is untouched if its numbers are the same, and has otherwise moved. A claim that moves still lapses when it would have.
- A pair that isn't alike has changed. It loses its approval, but its holder keeps it.
- A new page with no partner is unread and unheld. An old one with no partner is gone, with its approval or its claim.

### Members and teams
- A name has at most 64 bytes and no invisible character, U+3000 or variation selector. Names that differ only in case are the same. A password has at least 8 characters, and can't be a well-known one.
- A proofreader who is removed loses their claims, and their approvals and corrections stand. They can take an approval back only once they've been added again.

### Requests and storage
- A JSON body is refused if it has an unknown or doubled field, isn't UTF-8 or has half a surrogate pair.
- A repeat with the same `Idempotency-Key` gets its first reply, even if what it sent would now be `unprintable`. Only a claim's reply has any of the book's text, and its repeat differs in two cases. It gets 404 once its sender is removed or the book is deleted, and 409 `already_done` if the page came to over 1 MB.
- A write that finds the disk full gets 507, and saves nothing. The service refuses to start on data that's in use, or whose journal is cut short.

### Old books
- An acceptance mends an old book's parted marks, apart from those on approved or held pages that the correction doesn't disturb. If that would still reopen such a page, or pass 5,000 pages, it mends only those on the pages that the correction disturbs, and failing that, none. So a mark that's free to mend may stay parted.
- A correction that quotes either half of a mark always has it set afresh. No reply points to a parted mark, nothing but an acceptance mends one, and a book that has one can be finished.
- What a correction disturbs is judged with the book's old marks left parted.
- If a correction moves a dash that's longer than a column to the top of one, that column may be filled, or end short at the dash's old break. It's filled if only that way fits in 5,000 pages, or else if that keeps more approved or held pages, or as many and more unread ones. All such columns of one acceptance go the same way.
- Earlier builds also took invisible characters. A book that was saved with them keeps their cells, which can be quoted and so deleted. A pending correction is accepted as it was written, even if its replacement would now be refused.
