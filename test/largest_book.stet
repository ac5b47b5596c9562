// Takes the largest book through the built server: real sockets, real files and real time limits.
import exec
import json { Json }
import settings
import web

data Login is Json { name: Text, password: Text }
data Joined is Json { token: Text }
data NewBook is Json { title: Text, text: Text, rows: Int, columns: Int, may_not_begin: Text }
data Book is Json { id: Text, pages: Int, pending_corrections: Int }
data Page is Json { number: Int, status: Text }
data Fix is Json { column: Int = 1, row: Int = 1, original: Text, replacement: Text }
data Fixes is Json { version: Int = 1, corrections: List<Fix> }
data Found is Json { corrections: List<json.RawJson> }
data Receipt is Json { ids: List<Text> }
data Move { from: Int, to: Int }

data Reflow is Json {
  revision: Int,
  changed_pages: List<Int>,
  moved_pages: List<Move>,
  conflicts: List<Text>,
}

const sentence = "吾輩は猫である。名前"  // ten characters

// Starts the server, and waits until it says that it's ready.
fn start() -> exec.Child {
  program = settings.program("PROGRAM") else panic("PROGRAM isn't set")
  options = exec.Start { output: :pipe, error: :inherit, overrides: exec.any_environment() }
  :started(server) = exec.start(program, options) else panic("the server didn't start")
  if Exec.stream(server, :output)?.next() is none { panic("the server didn't start") }
  server
}

fn book_json(text: Str) -> Text {
  json.encode(NewBook { title: "猫", text, rows: 20, columns: 5, may_not_begin: "。" })
}

// Returns the first one's id.
fn correct(
  api: web.Client,
  book: Str,
  page: Int,
  corrections: List<Fix>,
  version: Int = 1,
) -> Text {
  body = json.encode(Fixes { version, corrections })
  api.post_json<Receipt>("/books/{book}/pages/{page}/corrections", body).ids[0]
}

fn check_refused(api: web.Client, path: Url, body: Text, status: u16) {
  result = api.send(path, web.Request { method: "POST", body: :json(body) })
  if result.status() != status { panic("{path} wasn't refused with {status}") }
}

// Gives a short book 50,000 corrections. Each acceptance makes the rest of its 2,000 conflict, so
// none is pending when one more is refused.
fn use_up_corrections(api: web.Client) {
  book = api.post_json<Book>("/books", book_json(sentence)).id
  var version = 1, original = "吾", replacement = "我"
  for _ in 0..25 {
    batch = List.filled(200, Fix { original, replacement })
    for _ in 0..9 { _ = correct(api, book, 1, batch, version) }
    id = correct(api, book, 1, batch, version)
    version = api.post_json<Reflow>("/books/{book}/corrections/{id}/accept", "\{}").revision
    swap(edit original, edit replacement)
  }

  one_more = json.encode(Fixes { version, corrections: [Fix { original, replacement }] })
  check_refused(api, "/books/{book}/pages/1/corrections", one_more, 409)

  // This has to look at every one.
  pending = api.get_json<Found>("/books/{book}/corrections?status=pending").corrections
  if not pending.is_empty() { panic("{pending.size} corrections are still pending") }
  _ = api.request("/books/{book}", web.Request { method: "DELETE" })
}

// Each of its 4,999 pages is full, and ends with a page break. They all look the same, which gives
// the store's rules the most to check.
fn work_on_most_chapters(api: web.Client) {
  chapter = sentence.repeat(10).trim_suffix("前") + "\u{c}"
  book = api.post_json<Book>("/books", book_json(chapter.repeat(4_999))).id
  move_every_page(api, book)
  approve_and_take_back(api, book)
  add_one_page_too_many(api, book)
  _ = api.request("/books/{book}", web.Request { method: "DELETE" })
}

// Claims the last page, and puts a blank one in front of them all.
fn move_every_page(api: web.Client, book: Str) {
  _ = api.post_json<Page>("/books/{book}/pages/4999/claim", "\{}")
  id = correct(api, book, 1, [Fix { original: "吾", replacement: "\u{c}吾" }])
  reflow = api.post_json<Reflow>("/books/{book}/corrections/{id}/accept", "\{}")
  moves = List.filled_by(4_999, index => Move { from: index + 1, to: index + 2 })
  if reflow.changed_pages != [1] or reflow.moved_pages != moves { panic("some pages didn't move") }
  if api.get_json<Page>("/books/{book}/pages/5000").status != "claimed" {
    panic("a claim was lost")
  }
}

// The last page is still held, and has version 2 since it moved.
fn approve_and_take_back(api: web.Client, book: Str) {
  approval = web.Request { method: "POST", body: :json(`{"version":2}`) }
  _ = api.request("/books/{book}/pages/5000/approval", approval)
  _ = api.request("/books/{book}/pages/5000/approval?version=2", web.Request { method: "DELETE" })
  if api.get_json<Page>("/books/{book}/pages/5000").status != "queued" {
    panic("an approval wasn't taken back")
  }
}

fn add_one_page_too_many(api: web.Client, book: Str) {
  one_more = correct(api, book, 2, [Fix { original: "吾", replacement: "\u{c}" }], version: 2)
  check_refused(api, "/books/{book}/corrections/{one_more}/accept", "\{}", 422)
}

// Sets the longest run of … that a book can have, so that each column tries every place. A letter
// in front then has a column to itself, and the run flows again.
fn set_one_long_mark(api: web.Client) {
  Book { id: book, pages, .. } = api.post_json<Book>("/books", book_json("…".repeat(499_980)))
  if pages != 5_000 { panic("the run has {pages} pages") }
  id = correct(api, book, 1, [Fix { original: "…", replacement: "あ…" }])
  reflow = api.post_json<Reflow>("/books/{book}/corrections/{id}/accept", "\{}")
  if reflow.changed_pages != [1, 5_000] { panic("the run didn't begin a column") }
  _ = api.request("/books/{book}", web.Request { method: "DELETE" })
}

fn main() {
  url = settings.url("URL") else panic("URL isn't set")
  var api = web.Client { site: web.site(url) }, server = start()
  login = json.encode(Login { name: "ed", password: "a long password" })
  api.auth = web.bearer_from_secret(api.post_json<Joined>("/join", login).token, url)

  text = sentence.repeat(50_000)
  check_refused(api, "/books", book_json("{text}あ"), 422)

  // A byte order mark counts toward no limit.
  Book { id: book, pages, .. } = api.post_json<Book>("/books", book_json("\u{feff}{text}"))
  if pages != 5_000 { panic("it has {pages} pages") }
  if api.post_json<Page>("/books/{book}/claims", "\{}").number != 1 { panic("page 1 isn't first") }

  // As many pending corrections as are allowed. All but the first are about one character.
  first = correct(api, book, 1, [Fix { original: "吾", replacement: "" }])
  late = Fix { original: "吾", replacement: "我" }
  last = correct(api, book, 5_000, List.filled(199, late))
  for _ in 0..9 { _ = correct(api, book, 5_000, List.filled(200, late)) }
  one_more = json.encode(Fixes { corrections: [late] })
  check_refused(api, "/books/{book}/pages/1/corrections", one_more, 409)

  // This moves every character and every correction.
  reflow = api.post_json<Reflow>("/books/{book}/corrections/{first}/accept", "\{}")
  if reflow.changed_pages.size != 5_000 { panic("some pages didn't change") }

  _ = exec.stop(server, :kill, 0s)
  server = start()
  conflicts = api.post_json<Reflow>("/books/{book}/corrections/{last}/accept", "\{}").conflicts
  if conflicts.size != 1_998 { panic("{conflicts.size} corrections conflicted") }
  expected =
    sentence.repeat(49_990).trim_prefix("吾") + "我" + sentence.repeat(10).trim_prefix("吾")
  if api.get("/books/{book}/text").body != expected.bytes { panic("the text is wrong") }

  _ = api.request("/books/{book}", web.Request { method: "DELETE" })
  work_on_most_chapters(api)
  set_one_long_mark(api)
  use_up_corrections(api)
  if exec.stop(server, :term, 10s) is not :exited(0) { panic("the server didn't stop cleanly") }
}
