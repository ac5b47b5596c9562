// Setting an old book again. That's one in which an earlier build parted marks, such as …… or ――.
// To mend a mark is to bring its halves together, and mending them all at once would reopen pages
// that no correction has disturbed.
part of state

// Sets the corrected `text`. It mends marks where that reopens no page that's approved or held, and
// doesn't make the book too large.
fn State.set_old_book(
  self,
  book: Str,
  format: Format,
  old_pages: [Page],
  text: [Character],
  old_marks: OldMarks,
) -> List<Page> {
  claim if succeeds {
    1 <= result.size <= max_pages and any still_parted: Partings {
      format.sets(text, result, still_parted) and old_marks.partings.has_all(still_parted)
    }
  }

  claim if fails { is_out_of_bounds(format, text, old_marks.partings) }
  claim if fails and @is_unread(book) { is_out_of_bounds(format, text, Set()) }

  check_length(text)
  unmended = @best_draft(book, format, old_pages, text, old_marks)
  if unmended.mend(format, old_pages, text) is some(mended) { return mended }
  prove if unmended.partings.is_empty() { format.sets(text, unmended.pages, Set()) }
  if unmended.pages.size > max_pages { fail too_large() }
  unmended.pages
}

// Sets the text with its old marks left parted, which shows what the correction disturbs by itself.
// If that moves a long dash to the top of a column, the column may end at the dash's old break or
// be filled, and either may disturb less.
fn State.best_draft(
  self,
  book: Str,
  format: Format,
  old_pages: [Page],
  text: [Character],
  old_marks: OldMarks,
) -> Draft {
  claim format.sets(text, result.pages, result.partings)
  claim old_marks.partings.has_all(result.partings)
  claim if result.pages.size > max_pages { is_out_of_bounds(format, text, old_marks.partings) }
  claim if @is_unread(book) { result.reviewed.is_empty() }

  OldMarks { partings, untouched_columns } = old_marks
  at_old_breaks = @draft(book, format, old_pages, text, partings)
  if_filled = format.partings_if_filled(text, partings, untouched_columns)
  if if_filled.size == partings.size { return at_old_breaks }
  filled = @draft(book, format, old_pages, text, if_filled)
  if filled.merit() > at_old_breaks.merit() { filled } else { at_old_breaks }
}

// One way to set a corrected text. Each map gives new page numbers by old ones.
data Draft {
  partings: Partings,
  pages: List<Page>,
  undisturbed: Map<Int, Int>,
  reviewed: Map<Int, Int>,  // those of them that are approved or held
}

fn State.draft(
  self,
  book: Str,
  format: Format,
  old_pages: [Page],
  text: [Character],
  partings: Partings,
) -> Draft {
  claim identical(result.partings, partings) and format.sets(text, result.pages, partings)
  claim if @is_unread(book) { result.reviewed.is_empty() }

  pages = format.lay_out(text, partings)
  undisturbed = pairing.undisturbed(old_pages, pages)
  reviewed = undisturbed.filter((from, _) => @review_of(book, from) != :unread)
  Draft { partings, pages, undisturbed, reviewed }
}

// The better of two drafts is one that fits, then one that keeps more reviews, and then more pages.
fn Draft.merit(self) -> (Bool, Int, Int) {
  (@pages.size <= max_pages, @reviewed.size, @undisturbed.size)
}

// The pages with some of this draft's marks mended, if they fit and keep all of its reviews.
fn Draft.mend(self, format: Format, old_pages: [Page], text: [Character]) -> List<Page>? {
  claim if result is some(pages) {
    pages.size <= max_pages and any still_parted: Partings {
      format.sets(text, pages, still_parted) and @partings.has_all(still_parted)
    }
  }

  claim if result is none and @reviewed.is_empty() and not @partings.is_empty() {
    is_out_of_bounds(format, text, Set())
  }

  // Mending one page can push characters onto the next, or change how pages are paired. So if the
  // first try costs a review, the second keeps to the pages that change anyway.
  for tries, spared_pages in [Set.of(@reviewed.values()), Set.of(@undisturbed.values())] {
    invariant if tries > 0 and @reviewed.is_empty() { is_out_of_bounds(format, text, Set()) }

    still_parted = layout.partings_on(@pages, spared_pages, @partings)
    if still_parted.size == @partings.size { break }
    mended = format.lay_out(text, still_parted)
    undisturbed = pairing.undisturbed(old_pages, mended)
    if mended.size <= max_pages and @reviewed.all((from, _) => undisturbed.has(from)) {
      return mended
    }
  }

  none
}
