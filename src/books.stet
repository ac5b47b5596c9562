// Adding, finding and deleting books.
part of state

const max_books_per_editor = 100

// Accepting a correction lays the whole book out in one change, which the store stops after about
// a second. These keep the slowest book to about half of that, or three quarters if an earlier
// build parted its marks.
pub const max_characters = 500_000
const max_text_bytes = 2_000_000
const max_pages = 5_000

pub fn too_large() -> error.Error {
  error.new(
    422,
    "A book may have 500,000 characters, 2,000,000 bytes and 5,000 pages.",
    code: "book_too_large",
  )
}

// A whole book's pages, before they're saved. The type carries what `typeset` proved into the
// change that saves them.
pub type Galleys { pub readonly format: Format, pub readonly pages: List<Page> }
  claim @format.sets(reading_of(@pages), @pages, Set()) and 1 <= @pages.size <= max_pages

pub fn typeset(format: Format, text: [Character]) -> Galleys {
  claim if succeeds {
    identical(result.format, format) and reading_of(result.pages) == text
  }

  claim if fails { is_out_of_bounds(format, text, Set()) }

  Galleys { format, pages: set_pages(format, text) }
}

// Lays out a book's whole text, or fails if the book would be empty or too large.
fn set_pages(format: Format, text: [Character]) -> List<Page> {
  claim if succeeds {
    format.sets(text, result, Set()) and 1 <= result.size <= max_pages
  }

  claim if fails { is_out_of_bounds(format, text, Set()) }

  check_length(text)
  pages = format.lay_out(text)
  if pages.size > max_pages { fail too_large() }
  pages
}

fn check_length(text: [Character]) {
  if text.is_empty() {
    fail error.new(422, "A book can't be empty.", code: "book_empty")
  }

  if text.size > max_characters or text.sum(character => character.size) > max_text_bytes {
    fail too_large()
  }
}

spec fn is_out_of_bounds(format: Format, text: [Character], partings: Partings) -> Bool {
  not 1 <= text.size <= 500_000
    or text.sum(character => character.size) > 2_000_000
    or any pages: List<Page> { format.sets(text, pages, partings) and pages.size > 5_000 }
}

// Returns the new book's id. Whoever adds it is its editor.
pub fn State.add_book(edit self, edit tx: Tx, title: Title, galleys: Galleys) -> Text {
  claim if succeeds and (old self).is_sound(result) {
    @is_sound(result) and @pages_of(result) == galleys.pages
  }

  claim if succeeds {
    old @books.row(result) is none
      and every other: Text { other == result or keeps_text(old self, self, other) }
  }

  spec before = self
  if @team.count_by(it => it.editor, tx.user_id) >= max_books_per_editor {
    fail error.conflict("An editor may have 100 books.", code: "too_many_books")
  }

  id = tx.new_id()
  name = error.found(tx.members.get(tx.user_id)).name
  book = Book { title, format: galleys.format }
  @books.insert(id, book)
  @team.insert((id, tx.user_id), Teammate { name, role: :editor })
  for index, columns in galleys.pages {
    // Each page is as it was, or is new and unread.
    invariant every key: (Text, Int) {
      @pages.row(key) == before.pages.row(key)
        or (key.0 == id and before.pages.row(key) is none and @pages.row(key)?.review == :unread)
    }

    @pages.insert((id, index + 1), PageRow { columns, version: book.revision })
  }

  proof if before.is_sound(id) { @reads_as(id, galleys.pages) }
  id
}

pub fn State.delete_book(edit self, tx: Tx, book: Str) {
  _ = @editor(tx, book)
  State { books: _, team: _, pages: _, corrections: _, pending: _ } = self  // Each is listed below.
  @books.remove(book)
  _ = @team.remove_range(:under(book))
  _ = @pages.remove_range(:under(book))
  _ = @corrections.remove_range(:under(book))
  _ = @pending.remove_range(:under(book))
}

pub fn State.book(self, viewer: Viewer) -> Book {
  @books.get(viewer.book) else panic("a team's book exists")
}

pub data BookListing { id: Text, title: Text, role: Role }

// The books whose teams the caller is in.
pub fn State.books_of(
  self,
  caller: http.SignedIn<Text>,
  cursor: Str,
  limit: Int,
) -> store.Page<BookListing> {
  @team.all_with_key(it => it.member, caller.id).page(cursor, limit, ((id, _), teammate) => {
    BookListing { id, title: @book(@viewer(caller, id)).title, role: teammate.role }
  })
}
