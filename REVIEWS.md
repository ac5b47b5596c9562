# Reviews

## 2027-01-07, at 5a5e28e
There are two bugs. Both need a book that the earlier build (a23a063) saved, with a run of one mark that's longer than a column. I found none in a book that's supplied to this build.

Unless it says otherwise, each book below has 4 rows, 2 columns, `may_not_begin` 、。」 and `may_not_end` 「. It was supplied to the earlier build, and its data was then opened by this one. A slash parts columns.

### Bugs
**1. An acceptance takes the approvals of pages that it doesn't disturb.**
- Input: `あい―――――うえ\n春\nそれは……夢\n`, with all three pages approved. Accept `い` to `い\n`, at page 1, column 1, row 2.
- Right answer: `changed_pages` [1, 2], and page 3 stays approved. The text before 春 takes three columns before and after, so page 3 isn't disturbed (NOTES.md, rule 3), and README.md says that mending never reopens such a page. The earlier build gives this answer.
- What it did: `changed_pages` [1, 2, 3]. Page 3 had its mark mended, and is queued.
- At full size, with 40 rows and 17 columns: a generated novel of 302 approved pages began with 20 letters, 41 of ― and 24 more characters. A line break before the dash should reopen only page 1, as it does in the earlier build. It reopened 214 pages.

**2. A correction that fits is refused as too large.**
- Input: `あい―――――うえ\n春\n` and then 9,996 of `夏\n`, which is 5,000 pages, with none approved or held. Accept the same correction.
- Right answer: 200, with `pages` 5000 and `changed_pages` [1, 2], as the earlier build gives. This build takes the corrected text as a new book of 5,000 pages.
- What it did: 422 `book_too_large`.

### For the owner to decide
NOTES.md allows each of these in an old book.
- **A mark stays parted though mending it would cost nothing.** `犬\fそれは……夢\f一二三――四五六七八` has only page 4 approved. After 犬 to 猫 is accepted, the unread page 2 is still それは… / …夢, because the dash in another chapter can't be mended. It can happen on the corrected page too. "Other rules" in NOTES.md describes this, but its rule 11 and the ticket's "Must hold" rule it out. Which stands?
- **A page that's set again can follow neither the old rule nor the new.** `あい―――――うえ\n春\n夏\n秋\n` is all approved. Deleting あい makes page 1 ―― / ―――う, with two empty cells in the middle of the dash. That keeps the approvals of pages 2 and 3.
- **An editor can't find a parted mark, or simply ask for it to be mended.** No reply points to one, and a book that has them can be `finished`. A correction of …… to …… gets 400 `no_change`, so one on an approved page is still mended only by changing the text.

The limits that earlier tickets settled behave as they're described: pairing's two corners, a character that's supplied from both sides of a gap, and U+3164. One more is unlikely to hurt anyone: a repeated claim of a page of over 1 MB, which took 10,000 cells of 60 accents each, gets 409 `already_done` and not its first reply.

### What was tried
All of it was on the built server.
- **A model of my own:** 2,400 random acceptances in new books agreed on text, layout, `breaks_rule`, pairing, approvals, claims, conflicts and `at`. In 4,800 more, in books from the earlier build, no text or correction was lost, and no new mark was needlessly parted. Work saved by 079b278 with invisible characters could be carried on.
- **Callers:** every route of a book with no token, as a stranger and as a proofreader. Claims, acceptances and repeats from 16 callers at once. Extreme numbers, and odd Unicode.
- **Storage:** three kills during acceptances lost nothing that was acknowledged, and made none twice. It refuses to start on data that's in use, or on a journal that's cut short.
- **Size:** the largest books in ten shapes, an old one of 4,997 pages that's full of parted marks, and 50,000 corrections with quotes, replacements and notes of 1,000 characters. No request that I timed took 0.4 s.
- **Not tried:** waiting for a claim to lapse, and a full disk.
