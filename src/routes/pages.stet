// Reading pages.
import json { Json }
import server/http { Request, SignedIn }
import server/verbs { Verbs }
import ../layout
import ../state { database, State, Viewer }

pub fn add_routes(edit router: http.Router<Text>) {
  router.read("GET /books/:book/pages/:page", show)
}

// `line_break` is the one that follows the cells, if the column ends a paragraph.
data ColumnView { cells: List<Text>, line_break: Text?, breaks_rule: Bool }

data PageView is Json { number: Int, version: Int, columns: List<ColumnView> }

fn view_of(state: State, viewer: Viewer, number: Int) -> PageView {
  (format, page) = (state.book(viewer).format, state.page(viewer, number))
  columns = page.columns.map(column => {
    cells = layout.cells_of(column)
    ColumnView {
      cells,
      line_break: column.get(cells.size),
      breaks_rule: format.is_broken_by(column),
    }
  })

  PageView { number, version: page.version, columns }
}

fn show(caller: SignedIn<Text>, request: Request, book: Str, page: Int) -> PageView {
  database.read(request, state => view_of(state, state.viewer(caller, book), page))
}
