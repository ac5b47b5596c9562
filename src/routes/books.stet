// Supplying books, reading them whole and deleting them.
import json { Json }
import unicode
import server/http { Created, Reply, Request, Response, SignedIn }
import server/verbs { Verbs }
import ../layout { Extent, Format }
import ../state as stored { database, Book, Role, State, Title, Viewer }
import ./inputs { Limit }

// There's room for the longest text, even if JSON escapes all of it.
const whole_book = http.Options { max_body: 8_000_000, cpu: 5s }

pub fn add_routes(edit router: http.Router<Text>) {
  router.with(whole_book, group => group.write("POST /books", create))
  router.with(http.Options { cpu: 5s }, group => group.write("DELETE /books/:book", delete))
  router.read("GET /books", list)
  router.read("GET /books/:book", show)
  router.read("GET /books/:book/text", show_text)
}

type CharacterList = Text where it.char_count() <= 1_000

data NewBook is Json {
  title: Title,
  text: Text,
  rows: Extent,
  columns: Extent,
  may_not_begin: CharacterList = "",
  may_not_end: CharacterList = "",
}

data BookView is Json {
  id: Text,
  title: Text,
  rows: Int,
  columns: Int,
  may_not_begin: Text,
  may_not_end: Text,
  revision: Int,
  pages: Int,
  approved_pages: Int,
  pending_corrections: Int,
  finished: Bool,
}

fn view_of(state: State, viewer: Viewer) -> BookView {
  Book { title, format, revision } = state.book(viewer)
  (pages, approved_pages) = (state.page_count(viewer), state.approved_count(viewer))
  pending_corrections = state.pending_count(viewer)
  BookView {
    id: viewer.book,
    title,
    rows: format.rows,
    columns: format.columns,
    may_not_begin: as_text(format.may_not_begin),
    may_not_end: as_text(format.may_not_end),
    revision,
    pages,
    approved_pages,
    pending_corrections,
    finished: approved_pages == pages and pending_corrections == 0,
  }
}

fn as_text(list: Set<Char>) -> Text { list.map(character => "{character}").join("") }

fn create(caller: SignedIn<Text>, request: Request, new: NewBook) -> Response {
  format = Format {
    rows: new.rows,
    columns: new.columns,
    may_not_begin: Set.of(new.may_not_begin.char_list()),
    may_not_end: Set.of(new.may_not_end.char_list()),
  }

  // A byte order mark belongs to the manuscript's file, and not to its text.
  text = new.text.trim_prefix("\u{feff}")

  // Other writers wait for a change, so the layout is done first.
  galleys = request.compute(() => {
    // Splitting a text that's far too long would use up the request's memory.
    if unicode.grapheme_count(text) > stored.max_characters { fail stored.too_large() }
    stored.typeset(format, inputs.characters_in("text", text))
  }) catch e {
    return inputs.refuse_unless_repeat(request, caller, e)
  }

  database.write(request, caller, (state, tx) => {
    id = state.add_book(edit tx, new.title, galleys)
    Created(view_of(state, state.viewer(caller, id))).respond()
  })
}

fn delete(caller: SignedIn<Text>, request: Request, book: Str) -> Response {
  database.write(request, caller, (state, tx) => {
    state.delete_book(tx, book)
    http.empty(204)
  })
}

data Wanted is http.Query { from: Text = "", limit: Limit = 50 }
data ListedBook { id: Text, title: Text, role: Role }
data BooksView is Json { books: List<ListedBook>, next: Text? }

fn list(caller: SignedIn<Text>, request: Request, wanted: Wanted) -> BooksView {
  found = database.read(request, state => state.books_of(caller, wanted.from, wanted.limit))
  BooksView {
    books: found.items.map(book => ListedBook { id: book.id, title: book.title, role: book.role }),
    next: found.next,
  }
}

fn show(caller: SignedIn<Text>, request: Request, book: Str) -> BookView {
  database.read(request, state => view_of(state, state.viewer(caller, book)))
}

fn show_text(caller: SignedIn<Text>, request: Request, book: Str) -> Response {
  http.text(200, database.read(request, state => state.text(state.viewer(caller, book))))
}
