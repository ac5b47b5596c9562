// Returning a page with corrections, and finding them again.
part of state

const max_pending_per_book = 2_000
const max_corrections_per_book = 50_000

// A correction as it's sent. It quotes `original`, which begins at this column and row, and may run
// on to later pages.
pub data Proposal {
  column: Int,
  row: Int,
  original: List<Character>,
  replacement: List<Character>,
  note: Text,
}

// Hands a page back with corrections, and returns their ids. The editor needs no claim, so that a
// mistake can still be mended on a page that was approved.
pub fn State.propose(
  edit self,
  edit tx: Tx,
  book: Str,
  number: Int,
  version: Int,
  proposals: [Proposal],
) -> List<Text> {
  viewer = @admit(tx.user_id, book)
  var page = @page(viewer, number)
  is_holder = page.holder() == tx.user_id
  if not is_holder and viewer.role != :editor { fail not_held() }
  page.check_version(version)
  if @pending.count_under(book) + proposals.size > max_pending_per_book
      or @corrections.count_under(book) + proposals.size > max_corrections_per_book {
    fail error.conflict(
      "A book may have 50,000 corrections, of which 2,000 may be pending.",
      code: "too_many_corrections",
    )
  }

  page_start = @page_starts(viewer)[number - 1]
  var ids = List<Text>()
  for index, proposal in proposals {
    Proposal { column, row, original, replacement, note } = proposal
    offset = places.offset_in(page.columns, column, row) else fail misquoted(index)
    if @excerpt(viewer, number, offset, original.size) != original { fail misquoted(index) }

    id = tx.new_id()
    start = page_start + offset
    @pending.insert((book, id), Span { start, end: start + original.size })
    wording = Wording {
      author: tx.user_id,
      written_at: Place { page: number, column, row },
      original: original.join(""),
      replacement: replacement.join(""),
      note,
    }

    @corrections.insert((book, id), Correction { wording })
    ids.push(id)
  }

  if is_holder {
    page.review = :unread
    @pages.put((book, number), page)
  }

  ids
}

fn misquoted(index: Int) -> error.Error {
  refusal = error.new(422, "The text at that place isn't what was quoted.", code: "misquoted")
  error.with_field(refusal, "corrections[{index}].original")
}

pub fn State.pending_count(self, viewer: Viewer) -> Int { @pending.count_under(viewer.book) }

// `at` is where a pending correction's characters are now.
pub data Located { id: Text, correction: Correction, at: Place? }

pub fn State.correction(self, viewer: Viewer, id: Str) -> Located {
  claim if succeeds and @is_in_order(viewer.book) { @is_located(viewer.book, id, result) }

  @locate(viewer, @page_starts(viewer), id, error.found(@corrections.get((viewer.book, id))))
}

// The corrections that are wanted, from the oldest on.
pub fn State.corrections_where(
  self,
  viewer: Viewer,
  cursor: Str,
  limit: Int,
  is_wanted: fn(Located) -> Bool,
) -> store.Page<Located> {
  starts = @page_starts(viewer)
  @corrections.all().under(viewer.book).page(cursor, limit, ((_, id), correction) => {
    located = @locate(viewer, starts, id, correction)
    if is_wanted(located) { located } else { none }
  })
}

fn State.locate(self, viewer: Viewer, starts: [Int], id: Str, correction: Correction) -> Located {
  claim if @is_in_order(viewer.book)
      and are_starts_of(@pages_of(viewer.book), starts)
      and @corrections.row((viewer.book, id)) == correction {
    @is_located(viewer.book, id, result)
  }

  at = @pending.get((viewer.book, id)).map(span => @place_of(viewer, starts, span.start))
  Located { id, correction, at }
}

// It's that correction, and has a place exactly if it's pending: the cell where its span begins.
spec fn State.is_located(self, book: Str, id: Str, located: Located) -> Bool {
  located.id == id
    and @corrections.row((book, id)) == located.correction
    and match @pending.row((book, id)) {
      some(span) => located.at is some(place) and place.offset(@pages_of(book)) == span.start
      none => located.at is none
    }
}
