// A stand-in for the builds that let invisible characters into books and replacements, and parted
// marks. It saves text as they did, by the same methods of `State`, but doesn't check it.
import json { Json }
import server/http { Created, Reply, Request, Response, SignedIn }
import server/members
import server/saved_state
import server/scenarios { kill, start }
import server/verbs { Verbs }
import ./characters { Character }
import ./layout { Extent, Format, Page }
import ./main
import ./routes/accounts
import ./routes/pages
import ./routes/team
import ./scenes { Fix, Office, open_office }
import ./state { database, Proposal, unchecked_galleys }

// The scene begins on the earlier build, and calls `upgrade` to go on with the real server.
pub fn run(scene: fn()) {
  scenarios.run(either_build, settings: ["BUILD=earlier"], scene)
}

pub fn upgrade() {
  kill()
  start(["BUILD=current"])
}

// Like `scenes.with_book`, but the book is supplied to the earlier build, where Ann approves these
// pages. The scene runs after the upgrade.
pub fn with_old_book(text: Str, approved: [Int], scene: fn(Office)) {
  run(() => {
    office = open_office(text, rows: 4, columns: 2, may_not_begin: "、。」")
    office.approve_pages(office.ann, approved)
    upgrade()
    scene(office)
  })
}

// The earlier build's layout. It went by the two lists alone, so it would part any mark.
pub fn set_by_lists(format: Format, text: [Character]) -> List<Page> {
  every_place = Set.of(List.filled_by(text.size, remaining => remaining))
  format.lay_out(text, every_place)
}

fn either_build() -> u8 {
  if Env.get("BUILD") == "current" { return main.main() }
  serve() catch e { panic("the earlier build failed: {e}") }
  0
}

fn serve() {
  with saved_state.Store = database.open() {
    http.serve(
      "127.0.0.1",
      8090,
      http.Config {},
      request => members.identify_caller(request, database.members()),
      http.coded_errors,
      add_routes,
      store: database.upkeep(),
    )
  }
}

fn add_routes(edit router: http.Router<Text>) {
  accounts.add_routes(edit router)
  team.add_routes(edit router)
  pages.add_routes(edit router)
  router.write("POST /books", create)
  router.write("POST /books/:book/pages/:page/corrections", propose)
}

data NewBook is Json {
  title: Text,
  text: Text,
  rows: Extent,
  columns: Extent,
  may_not_begin: Text,
  may_not_end: Text,
}

data Added is Json { id: Text }

fn create(caller: SignedIn<Text>, request: Request, new: NewBook) -> Response {
  format = Format {
    rows: new.rows,
    columns: new.columns,
    may_not_begin: Set.of(new.may_not_begin.char_list()),
    may_not_end: Set.of(new.may_not_end.char_list()),
  }

  galleys = unchecked_galleys(format, set_by_lists(format, characters.split(new.text)))
  database.write(request, caller, (state, tx) => {
    Created(Added { id: state.add_book(edit tx, new.title, galleys) }).respond()
  })
}

data CorrectedPage is Json { version: Int, corrections: List<Fix> }
data Receipt is Json { ids: List<Text> }

fn propose(
  caller: SignedIn<Text>,
  request: Request,
  book: Str,
  page: Int,
  sent: CorrectedPage,
) -> Response {
  proposals = sent.corrections.map(wanted => Proposal {
    column: wanted.column,
    row: wanted.row,
    original: wanted.original,
    replacement: characters.split(wanted.replacement),
    note: "",
    later_versions: List.filled(wanted.original.size, sent.version),  // as those builds took them
  })

  database.write(request, caller, (state, tx) => {
    http.json_of(201, Receipt { ids: state.propose(edit tx, book, page, sent.version, proposals) })
  })
}
