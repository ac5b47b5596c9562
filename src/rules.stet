// The rules that `State.rules` holds every change to, in its order. Each looks only at the rows
// that the change added, edited or removed: `was` is such a row before it, and `now` is after.
//
// Five of them make a pass over the changed pages. Each pass unpacks them all, so another would
// slow an acceptance that reflows a long book.
part of state

// Only its editor changes a book's settings, its team or its text. The rest of its team may change
// a page, but not what's on it.
fn only_editor_edits(before: State, after: State, user: Str) -> Bool {
  after.books.all_changes(before.books, (book, _, _) => before.lets_edit(user, book))
    and after.team.all_changes(before.team, ((book, _), _, _) => before.lets_edit(user, book))
    and after.pages.all_changes(before.pages, ((book, _), was, now) => {
      before.lets_edit(user, book)
        or (was?.columns == now?.columns and before.team.has((book, user)))
    })
}

// A book's format is fixed. Its editor is whoever supplies it, and leaves only when it's deleted.
fn books_stay_as_supplied(before: State, after: State, user: Str) -> Bool {
  same_format = after.books.all_changes(before.books, (_, was, now) => {
    was is none or now is none or was?.format == now?.format
  })

  same_editor = after.team.all_changes(before.team, ((book, member), was, now) => {
    match (was?.role == :editor, now?.role == :editor) {
      (false, true) => member == user and not before.books.has(book)
      (true, false) => not after.books.has(book)
      else => true
    }
  })

  same_format and same_editor
}

// An approved page was approved already or has just been by its holder, with the same cells and
// version. Or else it brought its approval from another number.
fn approvals_are_earned(before: State, after: State, user: Str) -> Bool {
  after.pages.all_changes(before.pages, ((book, number), was, now) => {
    page = now else return true
    :approved(reader) = page.review else return true
    is_earned_here = was is some(earlier)
      and earlier.version == page.version
      and earlier.columns == page.columns
      and (earlier.review == page.review or (earlier.holder() == reader and reader == user))
    is_earned_here or has_moved_to(before, after, book, number)
  })
}

// A page that looks as it did keeps its version, and its approval unless that's taken back.
fn unchanged_pages_are_kept(before: State, after: State, user: Str) -> Bool {
  after.pages.all_changes(before.pages, ((book, number), was, now) => {
    earlier = was else return true
    page = now else return true
    if earlier.columns != page.columns { return true }
    is_kept = earlier.version == page.version
      and (earlier.review is not :approved(_)
        or earlier.review == page.review
        or only_takes_back(before, after, user, (book, number)))
    is_kept or is_another_page(before, after, book, number)
  })
}

// A page that gets new cells or a new version takes its book's revision, which has to be a new one.
// Revisions never fall, so no version comes twice.
fn versions_are_fresh(before: State, after: State) -> Bool {
  takes_new_revision = after.pages.all_changes(before.pages, ((book, _), was, now) => {
    page = now else return true
    if was?.version == page.version and was?.columns == page.columns { return true }
    if page.version != after.books.get(book)?.revision { return false }
    earlier = before.books.get(book) else return true
    page.version > earlier.revision
  })

  revisions_rise = after.books.all_changes(before.books, (_, was, now) => {
    earlier = was else return true
    book = now else return true
    earlier.revision <= book.revision
  })

  takes_new_revision and revisions_rise
}

// A new claim is the user's own, lasts a day and ends nobody else's, unless its page brought it
// from another number. Only the editor ends someone else's claim before it lapses.
fn claims_are_respected(before: State, after: State, user: Str, time: Moment) -> Bool {
  after.pages.all_changes(before.pages, ((book, number), was, now) => {
    page = now else return true
    if was?.review == page.review { return true }
    is_anothers = was?.review is some(:claimed(held)) and time < held.until and held.holder != user
    match page.review {
      :claimed(next) => (not is_anothers and next.holder == user and next.until == time + 24h)
        or has_moved_to(before, after, book, number)
      :unread | :approved(_) => not is_anothers or before.lets_edit(user, book)
    }
  })
}

// A correction has a span exactly while it's pending. A span that only moves can't change that.
fn corrections_are_anchored(before: State, after: State) -> Bool {
  after.corrections.all_changes(before.corrections, (key, _, _) => after.is_anchored(key))
    and after.pending.all_changes(before.pending, (key, was, now) => {
      (was is not none and now is not none) or after.is_anchored(key)
    })
}

// A pending correction's span keeps its length, and moves only when its book is revised.
fn spans_move_with_text(before: State, after: State) -> Bool {
  after.pending.all_changes(before.pending, ((book, _), was, now) => {
    earlier = was else return true
    span = now else return true
    span.end - span.start == earlier.end - earlier.start
      and after.books.get(book)?.revision != before.books.get(book)?.revision
  })
}

// A new correction is pending, and its author is the teammate who sent it.
fn corrections_begin_pending(before: State, after: State, user: Str) -> Bool {
  after.corrections.all_changes(before.corrections, ((book, _), was, now) => {
    if was is not none { return true }
    correction = now else return true
    correction.status == :pending
      and correction.wording.author == user
      and before.team.has((book, user))
  })
}

// Only the editor changes a saved correction, by deciding it or by deleting its book. One that's
// been decided is never pending again.
fn corrections_are_decided_once(before: State, after: State, user: Str) -> Bool {
  is_kept = after.corrections.all_changes(before.corrections, (key, was, now) => {
    is_decision = before.pending.has(key) and was?.wording == now?.wording
    was is none or ((is_decision or not after.books.has(key.0)) and before.lets_edit(user, key.0))
  })

  is_never_revived = after.pending.all_changes(before.pending, (key, was, _) => {
    was is not none or not before.corrections.has(key)
  })

  is_kept and is_never_revived
}

// Anyone may begin a new book.
fn State.lets_edit(self, member: Str, book: Str) -> Bool {
  not @books.has(book) or @team.get((book, member))?.role == :editor
}

// Whether its approver or the editor made this page unread, and changed no other row. So an
// approval can't end as a side effect of the editor's other work.
fn only_takes_back(before: State, after: State, member: Str, key: (Text, Int)) -> Bool {
  State { books, team, pages, corrections, pending } = after
  before.pages.get(key)?.review is some(:approved(reader))
    and (reader == member or before.lets_edit(member, key.0))
    and pages.get(key)?.review == :unread
    and pages.all_changes(before.pages, (other, _, _) => other == key)
    and books.all_changes(before.books, (_, _, _) => false)
    and team.all_changes(before.team, (_, _, _) => false)
    and corrections.all_changes(before.corrections, (_, _, _) => false)
    and pending.all_changes(before.pending, (_, _, _) => false)
}

// Whether this number's old page and its new one are two pages, however alike they look. They are
// if the new one moved here, or if the old one moved away.
fn is_another_page(before: State, after: State, book: Str, number: Int) -> Bool {
  has_moved_to(before, after, book, number) or has_moved_from(before, after, book, number)
}

// Whether this page came from another number with its cells and its review, and didn't stay there
// too. A page that moves is as far from the book's end as it was.
fn has_moved_to(before: State, after: State, book: Str, number: Int) -> Bool {
  from = number - pages_gained(before, after, book)
  from != number
    and before.books.get(book) is some(earlier)
    and before.pages.get((book, from)) is some(was)
    and after.pages.get((book, number)) is some(page)
    and page.columns == was.columns
    and page.review == was.review
    and page.version > earlier.revision
    and after.pages.read((book, from), other => other.version > earlier.revision) != false
}

// Whether the page that had this number has moved to another.
fn has_moved_from(before: State, after: State, book: Str, number: Int) -> Bool {
  has_moved_to(before, after, book, number + pages_gained(before, after, book))
}

// It's negative if the book has lost pages.
fn pages_gained(before: State, after: State, book: Str) -> Int {
  after.pages.count_under(book) - before.pages.count_under(book)
}

fn State.is_anchored(self, key: (Text, Text)) -> Bool {
  @pending.has(key) == (@corrections.get(key)?.status == :pending)
}
