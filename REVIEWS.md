# Reviews

## 2027-01-07, at 5a5e28e
There are two bugs. Both need a book that the earlier build (a23a063) saved, with a run of one mark that's longer than a column. I found none in a book that's supplied to this build.

Unless it says otherwise, each book below has 4 rows, 2 columns, `may_not_begin` 、。」 and `may_not_end` 「. It was supplied to the earlier build, and its data was then opened by this one. A slash parts columns.

### Bugs
**1. An acceptance takes the approvals of pages that it doesn't disturb.**
- Input: `あい―――――うえ\n春\nそれは……夢\n`, with all three pages approved. Accept `い` to `い\n`, at page 1, column 1, row 2.
- Right answer: `changed_pages` [1, 2], and page 3 stays approved. The text before 春 takes three columns before and after, so page 3 isn't disturbed (NOTES.md, rule 3), and README.md says that mending never reopens such a page. The earlier build gives this answer.
- What it did: `changed_pages` [1, 2, 3]. Page 3 had its mark mended, and is queued.
- At full size, with 40 rows and 17 columns: a generated novel of 302 approved pages began with 20 letters, 41 of ― and 24 more characters. A line break before the dash should reopen only page 1, as it does in the earlier build. It reopened 214 pages.

**2. A correction that fits is refused as too large.**
- Input: `あい―――――うえ\n春\n` and then 9,996 of `夏\n`, which is 5,000 pages, with none approved or held. Accept the same correction.
- Right answer: 200, with `pages` 5000 and `changed_pages` [1, 2], as the earlier build gives. This build takes the corrected text as a new book of 5,000 pages.
- What it did: 422 `book_too_large`.

### For the owner to decide
NOTES.md allows each of these in an old book.
- **A mark stays parted though mending it would cost nothing.** `犬\fそれは……夢\f一二三――四五六七八` has only page 4 approved. After 犬 to 猫 is accepted, the unread page 2 is still それは… / …夢, because the dash in another chapter can't be mended. It can happen on the corrected page too. "Other rules" in NOTES.md describes this, but its rule 11 and the ticket's "Must hold" rule it out. Which stands?
- **A page that's set again can follow neither the old rule nor the new.** `あい―――――うえ\n春\n夏\n秋\n` is all approved. Deleting あい makes page 1 ―― / ―――う, with two empty cells in the middle of the dash. That keeps the approvals of pages 2 and 3.
- **An editor can't find a parted mark, or simply ask for it to be mended.** No reply points to one, and a book that has them can be `finished`. A correction of …… to …… gets 400 `no_change`, so one on an approved page is still mended only by changing the text.

The limits that earlier tickets settled behave as they're described: pairing's two corners, a character that's supplied from both sides of a gap, and U+3164. One more is unlikely to hurt anyone: a repeated claim of a page of over 1 MB, which took 10,000 cells of 60 accents each, gets 409 `already_done` and not its first reply.

### What was tried
All of it was on the built server.
- **A model of my own:** 2,400 random acceptances in new books agreed on text, layout, `breaks_rule`, pairing, approvals, claims, conflicts and `at`. In 4,800 more, in books from the earlier build, no text or correction was lost, and no new mark was needlessly parted. Work saved by 079b278 with invisible characters could be carried on.
- **Callers:** every route of a book with no token, as a stranger and as a proofreader. Claims, acceptances and repeats from 16 callers at once. Extreme numbers, and odd Unicode.
- **Storage:** three kills during acceptances lost nothing that was acknowledged, and made none twice. It refuses to start on data that's in use, or on a journal that's cut short.
- **Size:** the largest books in ten shapes, an old one of 4,997 pages that's full of parted marks, and 50,000 corrections with quotes, replacements and notes of 1,000 characters. No request that I timed took 0.4 s.
- **Not tried:** waiting for a claim to lapse, and a full disk.

## 2027-01-07, a second review, at 1cf0404
This one looked where the first didn't, and found one bug. The code is unchanged, so the two above are still open.

### Bugs
**1. A member whose name is an email address can never be added to a team.**
- Input: `POST /join` with `{"name":"kiyo@example.com","password":"a long password"}`, which gets 200. A book's editor then sends `{"name":"kiyo@example.com"}` to `POST /books/:book/team`.
- Right answer: 201. NOTES.md says that an editor may add any member, and README.md that this route adds the member with that name.
- What it did: 422 `unknown_member`, "Nobody has that name.", before and after a restart. Yet that member can log in and supply books, and signing up with the name again gets 409 `taken`. They can't proofread anyone else's book, and no route changes their name.
- It's the same for `田中@校正部`, `kiyo@office` and `kiyo@`. `@kiyo` is added, and so is `田中＠校正部`, with U+FF20.

### For the owner to decide
The books here have 4 rows and 2 columns.
- **A quote can be taken on a later page that its sender hasn't reread.** Ann holds page 1 of `一二三四五六吾輩は猫ある`, and reads on to page 2. The editor accepts あ to であ on page 2, and then the deletion of 一, which gives both pages version 3. Ann's 吾輩は猫 to 吾輩は猫で gets `page_changed`, so she rereads page 1 alone, and sends it at column 2, row 2, with version 3 and no `later_versions`. It's taken, and accepting it gives 猫でである. README.md gives that default, but rule 2 of NOTES.md forbids the result. Should `later_versions` be required of such a quote?
- **A conflict can't always be sent again, and the book can be `finished` without it.** In `我輩は犬である`, Ann sends は犬 to は猫. The editor accepts 我輩は to 吾輩は, so hers conflicts, and Bo approves the page. The book is `finished`, with 犬 in it. NOTES.md says that Ann may send hers again, but her claim gets 409 `page_approved`, and her correction 409 `not_held`. Only the editor can send it.
- **An approval can't be taken back,** by its reader or by the editor, even by removing the reader. So a page that's approved by mistake returns to the queue only if its text changes.
- **No route changes or resets a password,** and a book keeps its editor. If an editor forgets theirs, nobody can accept that book's corrections once their token ends, which is after 30 days.
- **An `Idempotency-Key` lasts a day, which neither README.md nor NOTES.md says.** A repeated `POST /books` got its first reply after 23 hours, and made a second book after 25. Nor does a repeated `POST /join` get its first reply: it gets 409 `taken`.

### What was tried
Time and the full disk were simulated, in scenes that aren't committed. The rest was on the built server.
- **Accounts:** about 40 names, with variant kanji, widths, case and spaces. One with U+3000 or a variation selector is refused at sign-up. Logging out, a sign-up that asks for a role, and a key that's used again for another request.
- **Lists and the queue:** 8,000 random steps in 80 books agreed with my own checks of filters, paging, page status, the next claim, who may return a page, removals and `finished`. Cursors from other books showed nothing of them. Misspelled and doubled fields, Shift JIS and half a surrogate pair are refused.
- **Lapsed claims:** with a renewal, a restart, a move, a pending correction, another taker, the clock set back, and a holder who's removed and added again.
- **Storage:** a full disk gets 507, saves nothing, and the work goes on once there's room. Full memory, a power cut, and a data folder that's a link or is replaced while in use lost nothing that I checked. I found no book text, password or token in the log.
- **Load:** 199 proofreaders claiming and correcting at once in the largest books, and 199 acceptances at once, all succeeded, the last after 12 s. Of 110 books sent at once, just 100 were taken. A book of 500,000 characters takes about 21 MB of memory. 2,000 acceptances that each reopened a whole novel kept the text right, with the data at about 28 MB.
- **Not tried:** books from earlier builds, which the first review covered, and backups.
