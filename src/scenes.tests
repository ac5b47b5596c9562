// Helpers for the tests that run the real server on a simulated network, disk and clock.
import json { Json }
import server/scenarios { Reply, TestClient, anonymous, as_user }
import ./main

pub fn sign_up(name: Str) -> TestClient {
  as_user(name).with_login(anonymous().post("/join", "name={name}&password={name}+password", :form))
}

// A book whose columns may not end with 「.
pub fn book_json(
  text: Str,
  rows: Int = 3,
  columns: Int = 2,
  title: Str = "猫",
  may_not_begin: Str = "。」",
) -> Text {
  json.object()
    .put("title", title)
    .put("text", text)
    .put("rows", rows)
    .put("columns", columns)
    .put("may_not_begin", may_not_begin)
    .put("may_not_end", "「")
    .finish()
}

// Returns the path of a new book.
pub fn add_book(
  editor: TestClient,
  text: Str,
  rows: Int = 3,
  columns: Int = 2,
  may_not_begin: Str = "。」",
) -> Text {
  body = book_json(text, rows, columns, may_not_begin: may_not_begin)
  "/books/{editor.post("/books", body).text_at("id")}"
}

// Such as "409 page_changed".
pub fn refusal(reply: Reply) -> Text { "{reply.status()} {reply.text_at("error")}" }

pub fn invite(editor: TestClient, book: Str, name: Str) -> Reply {
  editor.post("{book}/team", json.object().put("name", name).finish())
}

// Adds a proofreader to a book, and returns their id.
pub fn hire(editor: TestClient, book: Str, name: Str) -> Text {
  invite(editor, book, name).text_at("id")
}

// A book, with its editor and its two proofreaders.
pub data Office { book: Text, ed: TestClient, ann: TestClient, bo: TestClient, ann_id: Text }

pub fn open_office(
  text: Str,
  rows: Int = 3,
  columns: Int = 2,
  may_not_begin: Str = "。」",
) -> Office {
  (ed, ann, bo) = (sign_up("ed"), sign_up("ann"), sign_up("bo"))
  book = add_book(ed, text, rows, columns, may_not_begin)
  _ = hire(ed, book, "bo")
  Office { book, ed, ann, bo, ann_id: hire(ed, book, "ann") }
}

// Runs a scene on a new book of 4 rows and 2 columns.
pub fn with_book(text: Str, scene: fn(Office)) {
  scenarios.run(main.main, () => {
    office = open_office(text, rows: 4, columns: 2, may_not_begin: "、。」")
    expect office.text() == text
    scene(office)
  })
}

pub fn Office.claim_page(self, reader: TestClient, page: Int) -> Reply {
  reader.post("{@book}/pages/{page}/claim", "")
}

pub fn Office.approve(self, reader: TestClient, page: Int, version: Int = 1) -> Reply {
  reader.post("{@book}/pages/{page}/approval", json.object().put("version", version).finish())
}

// The reader claims each of these pages, and approves the version that they're shown.
pub fn Office.approve_pages(self, reader: TestClient, pages: [Int]) {
  for page in pages {
    version = @claim_page(reader, page).int_at("version")
    expect @approve(reader, page, version).status() == 204
  }
}

pub fn Office.take_back(self, caller: TestClient, page: Int, version: Int = 1) -> Reply {
  caller.delete("{@book}/pages/{page}/approval?version={version}")
}

pub fn Office.version_of(self, page: Int) -> Int {
  @ed.get("{@book}/pages/{page}").int_at("version")
}

// A correction as it's sent. A field that's none is left out of the request.
pub data Fix is Json {
  column: Int,
  row: Int,
  original: Text,
  replacement: Text,
  note: Text? = none,
  later_versions: List<Int>? = none,
}

pub fn fix(column: Int, row: Int, original: Str, replacement: Str) -> Fix {
  Fix { column, row, original, replacement }
}

pub fn Office.send(
  self,
  reader: TestClient,
  page: Int,
  fixes: List<Fix>,
  version: Int = 1,
) -> Reply {
  body = json.object().put("version", version).put("corrections", fixes).finish()
  reader.post("{@book}/pages/{page}/corrections", body)
}

// The path of one of the corrections that `send` saved.
pub fn Office.path_of(self, receipt: Reply, index: Int = 0) -> Text {
  "{@book}/corrections/{receipt.text_at("ids.{index}")}"
}

// Ann claims a page and returns it with one correction, whose path is the result.
pub fn Office.correct(self, page: Int, wanted: Fix) -> Text {
  version = @claim_page(@ann, page).int_at("version")
  @path_of(@send(@ann, page, [wanted], version))
}

// The same by the editor, who needs no claim.
pub fn Office.propose(self, page: Int, wanted: Fix) -> Text {
  @path_of(@send(@ed, page, [wanted], @version_of(page)))
}

pub fn Office.accept(self, correction: Str) -> Reply { @ed.post("{correction}/accept", "") }

// The editor sends a correction and accepts it.
pub fn Office.revise(self, page: Int, wanted: Fix) -> Reply { @accept(@propose(page, wanted)) }

pub fn Office.text(self) -> Text { @ed.get("{@book}/text").body }

// The cells of a page that has one column.
pub fn Office.cells_on(self, page: Int) -> List<Text> {
  json.decode<List<Text>>(@ed.get("{@book}/pages/{page}").json_at("columns.0.cells"))
}

data ShownColumn is Json { cells: List<Text>, line_break: Text = "", breaks_rule: Bool }

// Each page, with a slash between its columns. None of those is marked `breaks_rule`.
pub fn Office.pages(self) -> List<Text> {
  List.filled_by(@ed.get(@book).int_at("pages"), index => {
    shown = json.decode<List<ShownColumn>>(@ed.get("{@book}/pages/{index + 1}").json_at("columns"))
    expect not shown.any(column => column.breaks_rule)
    shown.map(column => column.cells.join("") + column.line_break).join("/")
  })
}

pub data Listed is Json { version: Int, status: Text, reader: Text?, claimed_until: Text? }

pub fn Office.listed(self) -> List<Listed> {
  json.decode<List<Listed>>(@ed.get("{@book}/pages").json_at("pages"))
}

// Each page's status, in order.
pub fn Office.statuses(self) -> List<Text> { @listed().map(page => page.status) }

// Each page's status, with its reader if it has one.
pub fn Office.standings(self) -> Text {
  @listed()
    .map(page => match page.reader {
      none => page.status
      some(reader) => "{page.status}:{if reader == @ann_id { "ann" } else { "bo" }}"
    })
    .join(" ")
}

pub fn Office.versions(self) -> List<Int> { @listed().map(page => page.version) }
