# Proofreading vertical pages

This is an HTTP service for a publisher of Japanese books, which are set in columns that are read from top to bottom and from right to left. It lays a book out in pages, and hands them to proofreaders. When a correction makes the text flow again, it reopens only the pages that the correction disturbs.

## How a book is proofread
Anyone who signs up can supply a book. They are then its **editor**, and add **proofreaders** to its team. The editor may proofread too. The work goes in rounds:

1. A proofreader **claims** a `queued` page. It is then `claimed`, and they hold it for 24 hours.
2. They read it and return it. Either they **approve** it, or they send **corrections**, and the page waits as `corrected`.
3. The editor **accepts** or rejects each pending correction. Accepting one changes the text and lays the book out again. The other pending corrections move along with their characters, and any that quotes a character which was replaced becomes a `conflict`.
4. Each page that changed loses its approval, and has to be **reread**. The other pages keep theirs.

The book is `finished` when every page is `approved` and no correction is pending.

Every page has a **`version`**. A book begins at `revision` 1, and each acceptance adds one to that. A page's version is the revision at which it last changed, or moved to another number. Whoever returns a page names the version that they read. If the page has a newer one by then, they get 409 `page_changed`, and have to read it again.

## Running it

    stet build
    tmp/main

It listens on http://127.0.0.1:8080, and keeps its data in data/. `HOST`, `PORT` and `DATA` change those.

Sign-up is open, and an editor adds people to a team without asking them. Anyone who can reach the service can join and fill its memory, so it belongs on the publisher's own network.

**Editors, ask each proofreader which name they took before you add them.** An email address is a name like any other here, and nobody checks whose it is. Whoever signed up as `kiyo@example.com` may not be Kiyo, and adding them shows them your book.

## A first book
Run these examples in order, in one shell, against a new server. They need curl and Python. First, an editor signs up, supplies a book and adds a proofreader:

```sh
api=http://127.0.0.1:8080
field() { python3 -c "import json, sys; print(json.load(sys.stdin)$1)"; }
join() { curl -s $api/join --json '{"name":"'$1'","password":"a long password"}' | field "['token']"; }
editor="Authorization: Bearer $(join soseki)"
reader="Authorization: Bearer $(join kiyo)"

book=$api/books/$(curl -s -H "$editor" $api/books --json '{
  "title": "猫", "text": "吾輩は犬である。\n名前はまだ無い。", "rows": 7, "columns": 2,
  "may_not_begin": "、。」", "may_not_end": "「"}' | field "['id']")
curl -s -H "$editor" $book/team --json '{"name":"kiyo"}'
```

The proofreader claims the first page in the queue:

```sh
curl -s -H "$reader" -X POST $book/claims
```

The reply is the page, with its columns from right to left and their cells from top to bottom. The first column is a cell short, because 。 may not begin the second.

```json
{"number": 1, "version": 1, "status": "claimed", "reader": "…", "claimed_until": "…",
 "columns": [
   {"cells": ["吾", "輩", "は", "犬", "で", "あ"], "breaks_rule": false},
   {"cells": ["る", "。"], "line_break": "\n", "breaks_rule": false}]}
```

They correct the 犬 in column 1, row 4. Then they claim page 2, and approve it:

```sh
fix=$(curl -s -H "$reader" $book/pages/1/corrections --json '{"version": 1, "corrections": [
  {"column": 1, "row": 4, "original": "犬", "replacement": "猫"}]}' | field "['ids'][0]")
curl -s -H "$reader" -X POST $book/claims
curl -s -H "$reader" $book/pages/2/approval --json '{"version": 1}'
```

The editor accepts the correction, and the reply has `"changed_pages":[1]`. Page 1 is queued again with version 2, and page 2 keeps its approval:

```sh
curl -s -H "$editor" -X POST $book/corrections/$fix/accept
curl -s -H "$editor" $book/pages
```

The proofreader rereads page 1 and approves its new version, which finishes the book:

```sh
curl -s -H "$reader" -X POST $book/claims
curl -s -H "$reader" $book/pages/1/approval --json '{"version": 2}'
curl -s -H "$editor" $book
curl -s -H "$editor" $book/text
```

## A book with chapters
A form feed, `\f` in JSON, ends a page. With one between chapters, a correction within a chapter reopens no other, even if its own gains or loses a page. Here the proofreader holds chapter 2, on page 2, when the editor makes chapter 1 a page longer:

```sh
book=$api/books/$(curl -s -H "$editor" $api/books --json '{
  "title": "猫", "text": "一\n吾輩は猫。\f二\n名前は無い。", "rows": 7, "columns": 2}' | field "['id']")
curl -s -H "$editor" $book/team --json '{"name":"kiyo"}'
curl -s -H "$reader" -X POST $book/pages/2/claim

fix=$(curl -s -H "$editor" $book/pages/1/corrections --json '{"version": 1, "corrections": [
  {"column": 2, "row": 4, "original": "猫", "replacement": "猫である"}]}' | field "['ids'][0]")
curl -s -H "$editor" -X POST $book/corrections/$fix/accept
```

The reply has `"changed_pages":[1,2]` and `"moved_pages":[{"from":2,"to":3}]`. A page that moves takes its approval or its claim along, and gets a new version. NOTES.md says how old pages are paired with new ones.

**If a page that you hold has moved,** what you wrote for its old number is refused, with 409 `not_held` or `page_changed`, or with 404 if the book is now shorter than that. List the claimed pages, and look for those whose `reader` is your id, as it was in the reply to your claim. Then fetch the page at its new number, check that it's the one that you read, and return it with its new `version`:

```sh
curl -s -H "$reader" "$book/pages?status=claimed"
curl -s -H "$reader" $book/pages/3
curl -s -H "$reader" $book/pages/3/approval --json '{"version": 2}'
```

A claim that has lapsed moves too, but that list leaves it out, so look for the page by its text.

## Routes
`POST /join` and `POST /login` take a `name` and a `password`, and return a bearer `token`. It lasts 30 days, or until `POST /logout` is called with it. Every other route needs a token, apart from `GET /healthz`. Below, … stands for `/books/:book`, and a page's holder is whoever has claimed it.

| Route | Who | What it does |
|-|-|-|
| `POST /books` | Any member | Lays out `text` with a `title`, `rows` cells to a column and `columns` to a page. `may_not_begin` and `may_not_end` are strings of the characters that may not begin or end a column |
| `GET /books` | Any member | Lists their books |
| `GET …` | Team | Shows its settings, its progress and whether it's `finished` |
| `GET …/text` | Team | Returns the current text |
| `DELETE …` | Editor | Deletes the book |
| `GET …/team` | Team | Lists the team's ids, names and roles |
| `POST …/team` | Editor | Adds the member with this `name` as a proofreader |
| `DELETE …/team/:member` | Editor | Removes a proofreader |
| `GET …/pages?status=` | Team | Lists the pages, each of which is `queued`, `claimed`, `corrected` or `approved` |
| `GET …/pages/:page` | Team | Shows a page's `version` and its `columns`, from right to left, each with its `cells` from top to bottom |
| `POST …/claims` | Team | Claims the first queued page, and shows it |
| `POST …/pages/:page/claim` | Team | Claims this page, or renews the claim |
| `DELETE …/pages/:page/claim` | Holder or editor | Gives it back |
| `POST …/pages/:page/approval` | Holder | Approves the `version` that they read |
| `DELETE …/pages/:page/approval?version=` | Approver or editor | Takes back the approval of that `version`, which leaves the page unread and unheld |
| `POST …/pages/:page/corrections` | Holder or editor | Returns that `version` with `corrections` |
| `GET …/corrections?status=&author=&page=` | Team | Lists corrections, each of which is `pending`, `accepted`, `rejected` or `conflict`. `page` finds the pending ones that now begin on that page |
| `GET …/corrections/:id` | Team | Shows one. While it's pending, `at` is where its characters are now |
| `POST …/corrections/:id/accept` | Editor | Makes it, and returns the `changed_pages`, which include new ones, the `moved_pages` and the ids of any `conflicts` |
| `POST …/corrections/:id/reject` | Editor | Rejects it |

### Books and pages
- Pages, columns and rows count from 1.
- A column that ends with a line break has a `line_break`, which is in the row after its last cell. One that ends with a page break has `"page_break": true`, and that's in the row after its last cell, or after its line break if it has one.
- A **mark**, such as …… or ――, is two of the same of … U+2026, ‥ U+2025, ― U+2015 or — U+2014. Each half takes a cell, and can be corrected alone.
- A column whose paragraph runs on ends at the last place that the two lists, `may_not_begin` and `may_not_end`, allow and that parts no mark. If there's none, it ends by the two lists alone. There's no setting for marks, and `breaks_rule` tells only of the lists.
- An **old book** is one that still has a mark that an earlier build of this service parted between two columns. It opens as it was. Accepting a correction **mends** such marks, by bringing their halves together, but never at the cost of reopening an approved or held page that the correction doesn't disturb. So some may stay parted, and NOTES.md says which.

### Corrections
- A correction gives a `column` and a `row`, quotes the `original` that begins there, and has a `replacement` and an optional `note`.
- It has to quote at least one character. To insert, quote a character beside the gap and repeat it in the replacement.
- A quote may run on to later pages. Its `later_versions` then has to list the version that was read of each page that it reaches, in order. One that's missing or wrong gets 409 `page_changed`, and any extra ones are ignored.

### Refusals
- A refusal has a code, as in `{"error":"page_changed","message":"…"}`.
- Apart from line breaks and page breaks, an invisible character in a book's `text` or in a `replacement` gets 400 `unprintable`. The exception is one byte order mark at the very start of a book's text, which is dropped.
- Every `unprintable` message names the first character at fault by its first code point, as in `U+200B at line 2, character 5`. Lines and characters count from 1 within that `field`, and characters are counted as cells are. A page break counts as a character, and doesn't end a line.
- Taking an approval back without a `version` gets 400. Its other refusals come in this order: 404, 409 `not_approved`, 403 `not_approver` and 409 `page_changed`.

### Long lists and repeated requests
- The lists of books and corrections take a `limit`. If there's more, pass their `next` as `from`.
- A write that's repeated with the same `Idempotency-Key` header is done once, within the limits below.

## Limits
**Sizes**
- A book has at most 500,000 characters, 2,000,000 bytes and 5,000 pages, of up to 100 columns of up to 100 cells. It has at most 200 people and 50,000 corrections, of which 2,000 may be pending.
- An editor has at most 100 books, with no other limit on their total size. A book of 500,000 characters takes about 21 MB of memory.
- A page is returned with at most 200 corrections, in at most 1 MB. One character, a quote, a replacement, a note and each of the two lists have at most 1,000 code points, and a title has at most 200.

**Accounts and repeats**
- No route changes a name, or changes or resets a password, and a book keeps its editor. If an editor forgets their password, nobody can decide that book's corrections once their token ends.
- An `Idempotency-Key` lasts a day, and a repeat after that is a new request. It doesn't cover `POST /join`, whose repeat gets 409 `taken`, so log in instead.

**Pages and corrections**
- Giving a page back goes by its present number, and takes no version. Look first whether the page has moved, or you may give back another.
- Two corrections that supply the same missing character from opposite sides of the gap don't conflict. The editor should accept only one.
- Old pages are paired with new ones by how they look, and not by which characters they hold. So if a correction deletes the first of two neighboring pages that are alike, it's the second whose approval or claim is gone. And a page that a long quote repeats, between two pages that it changes, isn't seen to move, and is reread.

## What's proved, and what's only tested
`stet prove --thorough` checks the proofs, and `stet test --thorough --scripts` runs the tests.

"For every route" means that `stet prove` fails if any route, even one that's added later, could save a change that breaks the rule. "In today's routes" means that it's proved of the methods that they call, and that a new route would need its own proof.

**The pages read as the text.**
- For every route: pages are numbered from 1 with no gap. A book's text changes only when one pending correction is accepted, and is then the old text with just that edit made.
- In today's routes: cutting text into characters loses nothing, a new book's pages read as its characters, and the text that's read back is the pages in order.
- Only tested: where one character ends and the next begins, and the cells and breaks in a page's reply.

**An approval is of these very cells.**
- For every route: a page is approved only by its holder, and doesn't stay approved if its cells or breaks change. An approval reaches another number only with its page, and is never copied to a second one. A page that changes or moves gets a new version.
- For every route: an approval ends only when an acceptance changes its page or leaves it no partner, when its approver or the editor takes it back, or with its book. Taking it back leaves the page unread and unheld, and changes nothing else.
- In today's routes: an approval is given exactly when the page's holder names its current version, and changes no other page. It's taken back exactly when the editor, or its approver while they're in the team, names that version.
- Only tested: whether a book is `finished`, and which refusal is given.

**Only disturbed pages are reopened.** Less is proved of old books, as below.
- For every route: an acceptance pairs old pages with new ones as NOTES.md says, none twice. A page that's like its partner keeps its approval, or its claim and the time when that lapses, whether or not it moves. A page that's unlike its partner keeps only its claim, and one with no partner is unread and unheld. If the book is unchanged from some page to its end, that page keeps its approval or its claim, unless another old page looked the same.
- In today's routes: an acceptance gives the page count, lists exactly the pages that changed or are new, and lists exactly those that moved, in order.
- Only tested: that a chapter is set the same whatever comes before it, each page's status, and which pages the queue offers.

**A pending correction stays attached, or conflicts.**
- For every route: a pending correction is on the characters that it quotes. It follows those very characters when another is accepted, and becomes a conflict exactly if that one replaces any of them. It keeps its wording, is decided only once, and is deleted only with its book. Two corrections that don't conflict give the same text in either order.
- In today's routes: a correction is taken only if it names the present version of each page that it quotes. It's saved as it was sent, on the characters that begin at the cell that it names, and is shown at the cell where they now begin. An acceptance lists exactly its conflicts, and a rejection changes no other correction.
- Only tested: listing and filtering corrections.

**Columns fit, and end in the right place.**
- For every route: no column or page overflows. A page break ends its page, and only such a page or the last has columns to spare. A column takes the rest of its paragraph if that fits, along with the line break, the page break or the two that end it. Otherwise it ends at the last place that the two lists allow and that parts no mark, such as …… or ――. Failing that, it ends at the last place that they allow, or is filled if they allow none. Those rules leave just one way to set a book's characters.
- For every route: an old book is set by the same rules, except that a column may still end between two halves of a mark that were already parted, if the correction quotes neither. So an acceptance parts no new mark that it needn't.
- In today's routes: `breaks_rule` is worked out to be true exactly when a column begins or ends with a forbidden character.

**New text has no invisible character but its breaks.**
- None of this is proved. Tests cover which characters are refused, where the refusal says they are, that a leading byte order mark is dropped, and that work saved with invisible characters can be carried on.

**A page has one holder.**
- For every route: a member claims a page only for themselves, and for 24 hours. Until then the claim never passes to someone else, only its holder can renew it, and only they or the editor can end it.
- In today's routes: a teammate gets the page that they ask for, unless it's approved or someone else has a claim on it that hasn't lapsed.
- Only tested: that a removed proofreader loses their claims.

**A book is its team's.**
- For every route: only its team claims, approves or corrects a page, and only the editor changes the text or the team, or decides a correction. A book keeps its page size, its two lists and its editor.
- Only tested: that outsiders can't read it, even by repeating a request, or tell from a reply that it exists.

**Fair work isn't refused.** Less is proved of old books, as below.
- In today's routes: well-formed corrections are refused only for who sent them, a missing page, a version that's old or left out, a wrong quote or the limits on their number. The editor's acceptance of a pending one is refused only if the book would be empty or too large, with just its old marks left parted. If no page is approved or claimed, that's also only if a new book of that text would be.
- Only tested: that no cell is empty or too long to quote, that the limits are enforced, and that the other writes succeed.

### Where the proofs stop
- The proofs are about the methods of `State` and the code that those call. Signing in, reading a request, passing its values on and writing the reply are only tested. So is the store's own work, since the proofs take its word for what its tables do.
- They say nothing of a request that panics or runs out of time, which saves nothing.
- The rules about a whole book's text, layout, pairing and quotes (src/soundness.stet) are proved to hold of an empty store, and to be kept by every change. Nothing checks them of data that was saved before they were written, except that each acceptance checks its own quote and its book's page numbers at run time. The other rules for every route are also checked at run time, on the rows that a change edits.
- In an old book, the proofs let an acceptance mend any of the parted marks, or leave it parted. So these are only tested: which are mended, and that neither mending nor a long dash's old break reopens an approved or held page that the correction doesn't disturb. If some page is approved or claimed, it's also only tested that a correction is accepted when it fits only with such a dash's column filled.

The tests also compare the server with a plain model at several page sizes, race its callers, crash it and fail its disk. They try every code point against Unicode's list of controls, and save old work with a stand-in for the earlier build (src/earlier_build.tests). In drawn old books, they check that an acceptance keeps as many approvals as that build would, and fits whenever it would, unless it would part a new mark. A script takes the largest book, one in which 4,999 pages move, one that's a single run of …, and a book with 50,000 corrections, through the built program.
