// Reading, claiming and approving pages.
import format { Flat }
import json { Json }
import server/http { Request, Response, SignedIn }
import server/verbs { Verbs }
import ../characters { is_line_break, is_page_break }
import ../layout
import ../state { database, PageStatus, PageSummary, State, Viewer }

pub fn add_routes(edit router: http.Router<Text>) {
  router.read("GET /books/:book/pages", list)
  router.read("GET /books/:book/pages/:page", show)
  router.write("POST /books/:book/claims", claim_next)
  router.write("POST /books/:book/pages/:page/claim", claim_page)
  router.write("DELETE /books/:book/pages/:page/claim", release)
  router.write("POST /books/:book/pages/:page/approval", approve)
  router.write("DELETE /books/:book/pages/:page/approval", take_back)
}

// The breaks follow the cells. Each is left out of a column that doesn't have it.
data ColumnView { cells: List<Text>, line_break: Text?, page_break: Bool?, breaks_rule: Bool }

data PageView is Json { summary: Flat<PageSummary>, columns: List<ColumnView> }

fn view_of(state: State, viewer: Viewer, number: Int, now: Moment) -> PageView {
  (book, page) = (state.book(viewer), state.page(viewer, number))
  columns = page.columns.map(column => ColumnView {
    cells: layout.cells_of(column),
    line_break: column.first_where(is_line_break),
    page_break: if column.any(is_page_break) { true } else { none },
    breaks_rule: book.format.is_broken_by(column),
  })

  PageView { summary: Flat(state.overview(viewer, now)[number - 1]), columns }
}

data Wanted is http.Query { status: PageStatus? }
data PagesView is Json { pages: List<PageSummary> }

fn list(caller: SignedIn<Text>, request: Request, book: Str, wanted: Wanted) -> PagesView {
  now = Clock.now()
  pages = database.read(request, state => state.overview(state.viewer(caller, book), now))
  PagesView { pages: pages.filter(page => wanted.status is none or wanted.status == page.status) }
}

fn show(caller: SignedIn<Text>, request: Request, book: Str, page: Int) -> PageView {
  now = Clock.now()
  database.read(request, state => view_of(state, state.viewer(caller, book), page, now))
}

// A repeated write gets its stored reply, and skips the change's own checks. So one whose reply
// shows a page calls this first.
fn check_still_in_team(caller: SignedIn<Text>, book: Str) {
  _ = database.state().viewer(caller, book)
}

fn claim_next(caller: SignedIn<Text>, request: Request, book: Str) -> Response {
  check_still_in_team(caller, book)
  database.write(request, caller, (state, tx) => {
    page = state.claim_next(tx, book)
    http.json_of(200, view_of(state, state.viewer(caller, book), page, tx.now))
  })
}

fn claim_page(caller: SignedIn<Text>, request: Request, book: Str, page: Int) -> Response {
  check_still_in_team(caller, book)
  database.write(request, caller, (state, tx) => {
    state.claim_page(tx, book, page)
    http.json_of(200, view_of(state, state.viewer(caller, book), page, tx.now))
  })
}

fn release(caller: SignedIn<Text>, request: Request, book: Str, page: Int) -> Response {
  database.write(request, caller, (state, tx) => {
    state.release(tx, book, page)
    http.empty(204)
  })
}

data Approval is Json { version: Int }

fn approve(
  caller: SignedIn<Text>,
  request: Request,
  book: Str,
  page: Int,
  approval: Approval,
) -> Response {
  database.write(request, caller, (state, tx) => {
    state.approve(tx, book, page, approval.version)
    http.empty(204)
  })
}

data Seen is http.Query { version: Int }

fn take_back(
  caller: SignedIn<Text>,
  request: Request,
  book: Str,
  page: Int,
  seen: Seen,
) -> Response {
  database.write(request, caller, (state, tx) => {
    state.take_back(tx, book, page, seen.version)
    http.empty(204)
  })
}
