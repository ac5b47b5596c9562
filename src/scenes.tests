// Helpers for the tests that run the real server on a simulated network, disk and clock.
import json
import server/scenarios { Reply, TestClient, anonymous, as_user }

pub fn sign_up(name: Str) -> TestClient {
  as_user(name).with_login(anonymous().post("/join", "name={name}&password={name}+password", :form))
}

// A book whose columns may not begin with 。 or 」, or end with 「.
pub fn book_json(text: Str, rows: Int = 3, columns: Int = 2, title: Str = "猫") -> Text {
  json.object()
    .put("title", title)
    .put("text", text)
    .put("rows", rows)
    .put("columns", columns)
    .put("may_not_begin", "。」")
    .put("may_not_end", "「")
    .finish()
}

// Returns the path of a new book, which has six cells on a page.
pub fn add_book(editor: TestClient, text: Str) -> Text {
  "/books/{editor.post("/books", book_json(text)).text_at("id")}"
}

// Such as "409 page_changed".
pub fn refusal(reply: Reply) -> Text { "{reply.status()} {reply.text_at("error")}" }

// Adds a proofreader to a book, and returns their id.
pub fn hire(editor: TestClient, book: Str, name: Str) -> Text {
  editor.post("{book}/team", json.object().put("name", name).finish()).text_at("id")
}
