# Notes

## Open questions
None.

## Rules that must always hold
1. Reading all the pages in order gives exactly the current text, page breaks included.
2. An approval is only ever on the very cells and breaks that its reader approved, and is never copied to a second page. Nobody approves or corrects a page that changed or moved after they read it, wherever their quote begins.
3. A correction reopens only the pages that it disturbs.
4. A pending correction stays attached to the characters it was written about, or is returned as a conflict. None is lost, or applied twice.
5. No column overflows, and none is broken at a forbidden character if there's another place to break it.
6. Two proofreaders never hold the same page.
7. Only a book's team can see it, and only its editor can change its text.
8. No invisible character, apart from a line break or a page break, gets into a new book or a new replacement.
9. Saved work opens as it was, and can be carried on.
10. A page that only moves is never reopened, or taken from its holder. A page has moved only if the pairing, below, says so.
11. A column never ends in the middle of …… or ―― if the two lists allow it a place to end that parts no such pair. The one exception is a mark that an earlier build parted, which is mended only as "Other rules" says. So one that's free to mend may stay parted, and a long dash may keep an old break.
12. An approval ends only when a correction disturbs its page, when its approver or the editor takes it back, or with its book.

## Other rules
- A cell holds one character as a reader sees it, with any variation selector or combining mark. Latin letters and digits take a cell each. There's no ruby, and no digits set across a column.
- The two lists match a character by its first code point. To obey them, characters are pushed to the next column, and never hung below the grid or squeezed.
- A book that was saved with such a mark parted opens as it was. An acceptance mends its marks, apart from those on approved or held pages that the correction doesn't disturb. If that would still reopen such a page, or pass 5,000 pages, it mends only those on the pages that the correction disturbs, and failing that, none. A correction that quotes either half of a mark always has it set afresh. There's no way to find or mend them all.
- What a correction disturbs in such a book is judged with its old marks left parted. If it moves a dash that's longer than a column to the top of one, that column may be filled, or end short at the dash's old break. It's filled if only that way fits in 5,000 pages, or else if that keeps more approved or held pages, or as many and more unread ones. All such columns of one acceptance go the same way.
- A column that has nowhere that it may end, as in a long run of 」, is filled to the bottom and marked `breaks_rule`, and the book isn't refused. A column whose paragraph itself begins or ends with a forbidden character is marked too.
- A line break or a page break takes no cell, but is part of its page. A page that gains or loses one is reread.
- A form feed is a page break, which ends its paragraph, its column and its page. It stays in the text, counts toward the limits, and can be quoted, inserted and deleted. The two lists and `breaks_rule` treat it as any paragraph's end.
- A page break belongs to the column before it, even one that's full or ends with a line break. Only at the start of the text, or directly after another, does it make a blank page, with one empty column. One that ends the text begins no further page.
- When a correction is accepted, old pages are paired with new ones, none twice. Two are alike if they have the same columns, with the same cells and breaks. They're paired from the front for as long as they're alike, then the rest from the back for as long as they're alike, and last those that are left and have the same number. Pairing goes by looks alone, and never by which characters a page holds.
- A pair that's alike is untouched if its numbers are the same, and has otherwise moved. A moved page takes its approval, or its claim and the time when that lapses, to its new number, and gets the new version. A pair that isn't alike has changed, and loses its approval.
- A new page with no partner is unread and unheld. An old one with no partner is gone, with its approval or its claim.
- Text is never normalized. LF and CR LF are line breaks, and a space takes a cell.
- One U+FEFF at the very start of a new book's text is dropped, and counts toward no limit or position. Nothing is dropped from a replacement.
- Any other control or invisible character in a new book's text or a new replacement is refused as `unprintable`, and so is a combining mark that begins a text, a line or a replacement, or directly follows a page break. "Invisible" is what Unicode's rules for cutting text into characters class as Control, which leaves out joiners and variation selectors. Blank characters such as U+3164 take a cell. Titles, notes, quotes and the two lists may have any character.
- A book that was saved with invisible cells keeps them, and they can be quoted and so deleted. A pending correction is accepted as it was written, even if its replacement would now be refused.
- A quote is matched as text against whole cells, so whatever a page shows can be quoted.
- Every correction quotes at least one character, so an insertion quotes one beside the gap. Two conflict exactly when they quote a character in common, and not when they merely touch.
- Characters that a correction brings together never join, so two halves of a flag emoji stay in two cells.
- Anyone may sign up and supply a book. They're then its editor, who accepts its corrections.
- An editor may add any member to a team without asking them, and only that editor can remove them.
- A book can't be empty, so a correction that would delete all of it can't be accepted. Nor can one that would make it too large. Either stays pending.
- A book's page size and lists can't be changed, and it keeps the editor who supplied it. The editor may proofread too.
- A claim lasts 24 hours, and then the page is queued again. Its holder may still return it until someone else claims it. One person may hold several pages.
- If a page changes or moves while it's held, its holder keeps it, but has to read the new version before returning it.
- A page on which a pending correction begins is `corrected`, unless it's held or approved. The queue passes over it until those corrections are decided or move away, but it can be claimed by number.
- An approved page can't be claimed until its approval is taken back, which changes no text, version, correction or other page. The editor can send a correction for any page without a claim, and sending one ends no approval.
- A page's corrections are taken all together or not at all. One that changes nothing is refused.
- A conflict is final. Its author finds it by listing their corrections, and may send it again against the new text. If that page has since been approved, its approver or the editor has to take the approval back first.
- A book is finished when every page is approved and no correction is pending.
- A proofreader who is removed loses their claims, and their approvals and corrections stand.
- Once someone is removed from a book or it's deleted, a claim that they repeat with the same `Idempotency-Key` gets 404, and not the page. Any other repeat gets its first reply, which has none of the book's text, even if what it sent would now be `unprintable`.
- A book has at most 500,000 characters, 2,000,000 bytes and 5,000 pages, of up to 100 columns of up to 100 cells. It has at most 200 people and 50,000 corrections, of which 2,000 may be pending. An editor has at most 100 books, with no other limit on their total size.
- A page is returned with at most 200 corrections, in at most 1 MB. One character, a quote, a replacement, a note and each list have at most 1,000 code points, and a title 200.
