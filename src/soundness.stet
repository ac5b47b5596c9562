// What has to be true of a saved book as a whole. Only claims use these.
part of state

// What a reader gets by asking for page 1, page 2 and so on, until there's no next one.
spec fn State.pages_of(self, book: Str) -> [Page] {
  opaque

  claim result.size <= max_pages

  @pages_from(book, 1)
}

spec fn State.pages_from(self, book: Str, number: Int) -> [Page] {
  require number >= 1
  decreases max_pages + 1 - number
  claim result.size <= max(0, max_pages + 1 - number)

  if number > max_pages { return [] }
  page = @pages.row((book, number)) else return []
  [page.columns] + @pages_from(book, number + 1)
}

spec fn State.text_of(self, book: Str) -> [Character] { layout.reading_of(@pages_of(book)) }

// These are saved as pages 1, 2 and so on, and the book has no others.
spec fn State.has_pages(self, book: Str, pages: [Page]) -> Bool {
  every number: Int {
    if 1 <= number <= pages.size {
      @pages.row((book, number))?.columns == pages[number - 1]
    } else {
      @pages.row((book, number)) is none
    }
  }
}

// No page is missing, or is where a reader wouldn't come to it.
spec fn State.is_in_order(self, book: Str) -> Bool { @has_pages(book, @pages_of(book)) }

// Its pages are its text as its format sets it, and each of its pending corrections is on the
// characters that it quotes. A book that doesn't exist has neither.
spec fn State.is_sound(self, book: Str) -> Bool {
  @is_in_order(book)
    and (if @books.row(book) is some(saved) {
      saved.format.sets_but_for_marks(@text_of(book), @pages_of(book))
    } else {
      @pages_of(book).size == 0
    })
    and every id: Text { @is_attached(book, id, @text_of(book)) }
}

// No column parts a mark if it has another place to end. This isn't part of being sound, so that
// what's proved of sound books still covers those that an earlier build saved.
spec fn State.keeps_marks(self, book: Str) -> Bool {
  opaque

  @books.row(book) is some(saved) and saved.format.sets(@text_of(book), @pages_of(book), Set())
}

spec fn State.is_attached(self, book: Str, id: Str, text: [Character]) -> Bool {
  span = @pending.row((book, id)) else return true
  span.end <= text.size
    and @corrections.row((book, id)) is some(correction)
    and text[span.start..span.end].join("") == correction.wording.original
}

// All that one change may do to a sound book. `State.rules` has every route prove it of every book.
spec fn is_proper_change(before: State, after: State, book: Str) -> Bool {
  keeps_text(before, after, book)
    or after.has_nothing_of(book)
    or (after.is_sound(book) and after.keeps_marks(book) and before.books.row(book) is none)
    or (after.is_sound(book) and any id: Text {
      any accepted: Edit { was_accepted(before, after, book, id, accepted) }
    })
}

// A new server's books are all sound, and by the next lemma they stay so.
pub proof fn begins_sound(book: Str) { claim State {}.is_sound(book) }

pub proof fn stays_sound(before: State, after: State, book: Str) {
  require before.is_sound(book), is_proper_change(before, after, book)
  claim after.is_sound(book)
}

// The pages are as they were. A pending correction is left where it is or rejected, and a new one
// is on the characters that it quotes.
spec fn keeps_text(before: State, after: State, book: Str) -> Bool {
  identical(before.books.row(book)?.format, after.books.row(book)?.format)
    and (every number: Int {
      before.pages.row((book, number))?.columns == after.pages.row((book, number))?.columns
    })
    and every id: Text {
      if before.pending.row((book, id)) is none {
        after.is_attached(book, id, before.text_of(book))
      } else {
        is_untouched(before, after, (book, id)) or was_settled(before, after, (book, id), :rejected)
      }
    }
}

spec fn State.has_nothing_of(self, book: Str) -> Bool {
  @books.row(book) is none
    and @has_pages(book, [])
    and every id: Text { @pending.row((book, id)) is none }
}

// Whether this is the edit that the pending correction `id` asks for.
spec fn State.asks_for(self, book: Str, id: Str, wanted: Edit) -> Bool {
  @pending.row((book, id)) == wanted.span
    and @corrections.row((book, id))?.wording.replacement == wanted.replacement.join("")
    and wanted.span.end <= @text_of(book).size
}

// The edit would leave this book empty or too large. If nobody has approved or claimed a page, a
// new book of the corrected text would be so too.
spec fn State.cannot_take(self, book: Str, wanted: Edit) -> Bool {
  require wanted.span.end <= @text_of(book).size

  @books.row(book) is some(saved)
    and cannot_be_set(saved.format, @pages_of(book), wanted)
    and if @is_unread(book) {
      is_out_of_bounds(saved.format, wanted.outcome(@text_of(book)), Set())
    }
}

// The corrected book would be empty or too large, with just its old marks left parted.
spec fn cannot_be_set(format: Format, old_pages: [Page], accepted: Edit) -> Bool {
  opaque

  accepted.span.end <= reading_of(old_pages).size and any partings: Partings {
    is_out_of_bounds(format, accepted.outcome(reading_of(old_pages)), partings)
      and every left: Int {
        partings.has(left) == layout.is_old_parting(format, old_pages, accepted, left)
      }
  }
}

// None of its pages is approved or claimed.
spec fn State.is_unread(self, book: Str) -> Bool {
  every number: Int {
    @pages.row((book, number)) is none or @pages.row((book, number))?.review == :unread
  }
}

// The correction `id` was accepted. The text is the old one with just that edit made, reviews have
// followed their pages, and the book's other corrections have followed their characters. A book
// that kept its marks together still does, and one that didn't parts no others.
spec fn was_accepted(before: State, after: State, book: Str, id: Str, accepted: Edit) -> Bool {
  before.asks_for(book, id, accepted)
    and after.text_of(book) == accepted.outcome(before.text_of(book))
    and (after.keeps_marks(book) or not before.keeps_marks(book))
    and before.books.row(book) is some(saved)
    and parts_no_new_mark(saved.format, before.pages_of(book), accepted, after.pages_of(book))
    and was_reflowed(before, after, book)
    and was_settled(before, after, (book, id), :accepted)
    and every other: Text {
      other == id or has_followed(before, after, (book, other), accepted)
    }
}

// The book has a later revision, and each of its pages has carried on from its partner.
spec fn was_reflowed(before: State, after: State, book: Str) -> Bool {
  (old_pages, pages) = (before.pages_of(book), after.pages_of(book))
  before.books.row(book) is some(earlier)
    and after.books.row(book) is some(revised)
    and revised.revision > earlier.revision
    and every number in 1..=pages.size {
      from = pairing.partner(old_pages, pages, number)
      carries_on(before, after, book, from, number, revised.revision)
    }
}

// Page `to` has the review and the version that it should, if its partner was page `from`.
spec fn carries_on(
  before: State,
  after: State,
  book: Str,
  from: Int?,
  to: Int,
  version: Int,
) -> Bool {
  page = after.pages.row((book, to)) else return false
  number = from else return page.review == :unread and page.version == version
  was = before.pages.row((book, number)) else return false
  if was.columns == page.columns {
    page.review == was.review and page.version == if number == to { was.version } else { version }
  } else {
    page.version == version
      and if was.review is :claimed(_) { page.review == was.review } else { page.review == :unread }
  }
}

// These are the new pages that have no partner, or aren't like it.
spec fn are_changes(old_pages: [Page], pages: [Page], changed: [Int]) -> Bool {
  every number: Int {
    changed.has(number)
      == (1 <= number <= pages.size and not is_like_partner(old_pages, pages, number))
  }
}

// These are the new pages that are like a partner with another number, in order.
spec fn are_moves(old_pages: [Page], pages: [Page], moved: [Move]) -> Bool {
  (every i in 1..moved.size { moved[i - 1].to < moved[i].to }) and every move: Move {
    moved.has(move)
      == (1 <= move.to <= pages.size
        and move.from != move.to
        and pairing.partner(old_pages, pages, move.to) == move.from
        and is_like_partner(old_pages, pages, move.to))
  }
}

// If this correction was pending, it has moved with its characters, or else is now a conflict.
spec fn has_followed(before: State, after: State, key: (Text, Text), accepted: Edit) -> Bool {
  span = before.pending.row(key) else return is_untouched(before, after, key)
  moved = span.after(accepted) else return was_settled(before, after, key, :conflict)
  after.pending.row(key) == moved and after.corrections.row(key) == before.corrections.row(key)
}

spec fn was_settled(
  before: State,
  after: State,
  key: (Text, Text),
  status: CorrectionStatus,
) -> Bool {
  after.pending.row(key) is none
    and before.corrections.row(key) is some(was)
    and after.corrections.row(key) == Correction { ..was, status }
}

spec fn is_untouched(before: State, after: State, key: (Text, Text)) -> Bool {
  after.pending.row(key) == before.pending.row(key)
    and after.corrections.row(key) == before.corrections.row(key)
}

proof fn State.reads_as(self, book: Str, pages: [Page]) {
  require @has_pages(book, pages), pages.size <= max_pages
  claim @pages_of(book) == pages and @is_in_order(book)

  @reads_from(book, pages, 1)
}

proof fn State.reads_from(self, book: Str, pages: [Page], number: Int) {
  require @has_pages(book, pages), pages.size <= max_pages, 1 <= number <= pages.size + 1
  decreases pages.size + 1 - number
  claim @pages_from(book, number) == pages[number - 1..]

  if number <= pages.size { @reads_from(book, pages, number + 1) }
}

// A book's pages depend on nothing but its own rows' columns.
proof fn same_pages(before: State, after: State, book: Str) {
  require before.is_in_order(book)
  require every number: Int {
    before.pages.row((book, number))?.columns == after.pages.row((book, number))?.columns
  }

  claim after.pages_of(book) == before.pages_of(book) and after.is_in_order(book)

  after.reads_as(book, before.pages_of(book))
}

proof fn follower_is_attached(
  before: State,
  after: State,
  book: Str,
  id: Str,
  text: [Character],
  accepted: Edit,
) {
  require before.is_attached(book, id, text), accepted.span.end <= text.size
  require has_followed(before, after, (book, id), accepted)
  claim after.is_attached(book, id, accepted.outcome(text))

  // A moved span has the same characters, so it still matches its quote.
  if before.pending.row((book, id)) is some(span) { edits.stays_attached(text, span, accepted) }
}

// A walk over a book's `count` pages has given the first `done`, and has just the others left.
spec fn are_left(rows: SpecMap<(Text, Int), PageRow>, book: Str, done: Int, count: Int) -> Bool {
  0 <= done <= count
    and (done == count or rows.has((book, done + 1)))
    and every number: Int { rows.has((book, number)) == (done < number <= count) }
}

proof fn reads_on_from(pages: [Page], index: Int) {
  require 0 <= index <= pages.size
  claim reading_of(pages) == reading_of(pages[..index]) + reading_of(pages[index..])
}
