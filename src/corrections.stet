// Returning a page with corrections, and finding them again.
part of state

const max_pending_per_book = 2_000
const max_corrections_per_book = 50_000

// A correction as it's sent. It quotes `original`, which begins at this column and row, and may run
// on to later pages. `later_versions` are those that its sender read of the pages that follow, in
// order, and there has to be one for each that the quote reaches.
pub data Proposal {
  column: Int,
  row: Int,
  original: Text,
  replacement: List<Character>,
  note: Text,
  later_versions: List<Int> = [],
}

// Hands a page back with corrections, and returns their ids. The editor needs no claim, so that a
// mistake can still be corrected on a page that was approved.
pub fn State.propose(
  edit self,
  edit tx: Tx,
  book: Str,
  number: Int,
  version: Int,
  proposals: [Proposal],
) -> List<Text> {
  claim if succeeds and (old self).is_sound(book) {
    @is_sound(book)
      and @pages_of(book) == (old self).pages_of(book)
      and result.size == proposals.size
      and every i in 0..result.size {
        old @corrections.row((book, result[i])) is none
          and @has_recorded(book, result[i], number, proposals[i], (old self).pages_of(book))
      }
  }

  claim if succeeds {
    every any_book: Text {
      if (old self).is_sound(any_book) { keeps_text(old self, self, any_book) }
    }
  }

  // It's refused only for one of these reasons.
  claim if fails and (old self).is_sound(book) {
    not (old self).may_return(book, tx.user_id, number, version)
      or old @pending.count_in(:under(book)) + proposals.size > 2_000
      or old @corrections.count_in(:under(book)) + proposals.size > 50_000
      or any proposal in proposals { not (old self).can_place(book, number, proposal) }
  }

  claim if succeeds { (old self).may_return(book, tx.user_id, number, version) }

  // Nobody corrects a page that changed after they read it, wherever their quote begins.
  claim if succeeds and (old self).is_sound(book) {
    every i in 0..result.size {
      @pending.row((book, result[i])) is some(span)
        and (old self).is_as_read(book, number, proposals[i], span.end)
    }
  }

  spec before = self
  spec pages = @pages_of(book)
  viewer = @admit(tx.user_id, book)
  var page = @page(viewer, number)
  is_holder = page.holder() == tx.user_id
  if not is_holder and viewer.role != :editor { fail not_held() }
  page.check_version(version)
  if @pending.count_under(book) + proposals.size > max_pending_per_book
      or @corrections.count_under(book) + proposals.size > max_corrections_per_book {
    fail error.conflict(
      "A book may have 50,000 corrections, of which 2,000 may be pending.",
      code: "too_many_corrections",
    )
  }

  starts = @page_starts(viewer)
  var ids = List<Text>()
  for index, proposal in proposals {
    invariant ids.size == index and tx.user_id == viewer.member
    invariant if before.is_sound(book) {
      (every id: Text { @is_attached(book, id, reading_of(pages)) }) and every i in 0..index {
        before.corrections.row((book, ids[i])) is none
          and @has_recorded(book, ids[i], number, proposals[i], pages)
      }
    }

    invariant every key: (Text, Text) {
      before.corrections.row(key) is none or @corrections.row(key) is not none
    }

    // No correction that was already pending has moved.
    invariant every key: (Text, Text) {
      before.pending.row(key) is none or @pending.row(key) == before.pending.row(key)
    }

    proof if before.is_sound(book) { same_pages(before, self, book) }
    span = @span_of(viewer, starts, number, proposal) catch e { fail e.refusal(index) }
    Proposal { column, row, original, replacement, note, later_versions: _ } = proposal
    id = tx.new_id()
    @pending.insert((book, id), span)
    wording = Wording {
      author: tx.user_id,
      written_at: Place { page: number, column, row },
      original,
      replacement: replacement.join(""),
      note,
    }

    @corrections.insert((book, id), Correction { wording })
    ids.push(id)
  }

  if is_holder {
    page.review = :unread
    @pages.put((book, number), page)
  }

  ids
}

type Mismatch = misquoted | later_page_changed

// The characters that a proposal for page `number` is about.
fn State.span_of(self, viewer: Viewer, starts: [Int], number: Int, proposal: Proposal) -> Span {
  require number >= 1
  spec pages = @pages_of(viewer.book)
  spec is_known = @is_in_order(viewer.book) and are_starts_of(pages, starts)
  claim if is_known and succeeds {
    proposal.quotes(number, pages, result.start, result.end)
      and @is_as_read(viewer.book, number, proposal, result.end)
  }

  claim if is_known and fails { not @can_place(viewer.book, number, proposal) }

  offset = @pages.read((viewer.book, number), page => {
    places.offset_in(page.columns, proposal.column, proposal.row)
  }) else panic("the page was found")

  within = offset else fail Mismatch.misquoted
  start = starts[number - 1] + within

  // The quote is matched as text, since by itself it may not split as it does in the book.
  proof if is_known { reads_on_from(pages, number - 1) }
  ahead = @excerpt(viewer, number, within, proposal.original.char_count())
  end = start + (characters.count_spelling(ahead, proposal.original) else fail Mismatch.misquoted)

  // No shorter run reads as the quote, so any other would reach these pages too.
  prove if is_known {
    every count in 1..end - start { not proposal.quotes(number, pages, start, start + count) }
  }

  for index in number..starts.size - 1 {
    seen = proposal.later_versions.get(index - number)
    if starts[index] < end and @pages.read((viewer.book, index + 1), page => page.version) != seen {
      fail Mismatch.later_page_changed
    }
  }

  Span { start, end }
}

// They hold the page or are its editor, and they read the version that it has now.
spec fn State.may_return(self, book: Str, member: Str, number: Int, version: Int) -> Bool {
  @team.row((book, member)) is some(teammate)
    and @pages.row((book, number)) is some(page)
    and page.version == version
    and (teammate.role == :editor or (page.review is :claimed(held) and held.holder == member))
}

// Its quote is right, and is of pages that are as its sender read them. Each character that it
// quotes has a code point or more.
spec fn State.can_place(self, book: Str, number: Int, proposal: Proposal) -> Bool {
  place = Place { page: number, column: proposal.column, row: proposal.row }
  start = place.offset(@pages_of(book)) else return false
  any count in 1..=proposal.original.char_count() {
    proposal.quotes(number, @pages_of(book), start, start + count)
      and @is_as_read(book, number, proposal, start + count)
  }
}

// The sender named the present version of each page after `number`, as far as the offset `end`.
spec fn State.is_as_read(self, book: Str, number: Int, proposal: Proposal, end: Int) -> Bool {
  every index in max(number, 0)..@pages_of(book).size {
    if start_of_page(@pages_of(book), index) < end {
      proposal.later_versions.get(index - number) is some(named)
        and @pages.row((book, index + 1))?.version == named
    }
  }
}

// Whether the characters between these offsets begin at its cell of page `number`, and read as its
// quote.
spec fn Proposal.quotes(self, number: Int, pages: [Page], start: Int, end: Int) -> Bool {
  Place { page: number, column: @column, row: @row }.offset(pages) == start
    and 0 <= start < end <= reading_of(pages).size
    and reading_of(pages)[start..end].join("") == @original
}

// The proposal is saved in its own words, and is pending on the very characters that it points to.
spec fn State.has_recorded(
  self,
  book: Str,
  id: Str,
  number: Int,
  proposal: Proposal,
  pages: [Page],
) -> Bool {
  place = Place { page: number, column: proposal.column, row: proposal.row }
  @pending.row((book, id)) is some(span)
    and proposal.quotes(number, pages, span.start, span.end)
    and @corrections.row((book, id))?.wording is some(wording)
    and wording.written_at == place
    and wording.original == proposal.original
    and wording.replacement == proposal.replacement.join("")
    and wording.note == proposal.note
}

// `index` is the correction's place in its batch.
fn Mismatch.refusal(self, index: Int) -> error.Error {
  match self {
    :misquoted => error.with_field(
      error.new(422, "The text at that place isn't what was quoted.", code: "misquoted"),
      "corrections[{index}].original",
    )
    :later_page_changed => error.with_field(
      error.conflict(
        "The quote runs on to a page whose version it doesn't name. Read it, and name that version.",
        code: "page_changed",
      ),
      "corrections[{index}].later_versions",
    )
  }
}

pub fn State.pending_count(self, viewer: Viewer) -> Int { @pending.count_under(viewer.book) }

// `at` is where a pending correction's characters are now.
pub data Located { id: Text, correction: Correction, at: Place? }

pub fn State.correction(self, viewer: Viewer, id: Str) -> Located {
  claim if succeeds and @is_in_order(viewer.book) { @is_located(viewer.book, id, result) }

  @locate(viewer, @page_starts(viewer), id, error.found(@corrections.get((viewer.book, id))))
}

// The corrections that are wanted, from the oldest on.
pub fn State.corrections_where(
  self,
  viewer: Viewer,
  cursor: Str,
  limit: Int,
  is_wanted: fn(Located) -> Bool,
) -> store.Page<Located> {
  starts = @page_starts(viewer)
  @corrections.all().under(viewer.book).page(cursor, limit, ((_, id), correction) => {
    located = @locate(viewer, starts, id, correction)
    if is_wanted(located) { located } else { none }
  })
}

fn State.locate(self, viewer: Viewer, starts: [Int], id: Str, correction: Correction) -> Located {
  claim if @is_in_order(viewer.book)
      and are_starts_of(@pages_of(viewer.book), starts)
      and @corrections.row((viewer.book, id)) == correction {
    @is_located(viewer.book, id, result)
  }

  at = @pending.get((viewer.book, id)).map(span => @place_of(viewer, starts, span.start))
  Located { id, correction, at }
}

// It's that correction, and has a place exactly if it's pending: the cell where its span begins.
spec fn State.is_located(self, book: Str, id: Str, located: Located) -> Bool {
  located.id == id
    and @corrections.row((book, id)) == located.correction
    and match @pending.row((book, id)) {
      some(span) => located.at is some(place) and place.offset(@pages_of(book)) == span.start
      none => located.at is none
    }
}
