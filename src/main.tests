// These tests run the real server on a simulated network, disk and clock.
import server/access_test { Customer }
import server/request_search
import server/scenarios
import ./scenes { book_json, hire, sign_up }

fn with_server(scenario: fn()) { scenarios.run(main, scenario) }

// The next two tests find each route by themselves. If they can't make one work, send it a request
// here.
fn set_up_customer(name: Str) -> Customer {
  (editor, proofreader, spare) = (sign_up(name), sign_up("{name}-reader"), sign_up("{name}-spare"))
  book = "/books/{editor.post("/books", book_json("あいうえおかきくけこさし{name}", title: name)).text_at("id")}"
  _ = hire(editor, book, "{name}-reader")
  spare_id = hire(editor, book, "{name}-spare")
  _ = proofreader.post("{book}/claims", "")
  _ = proofreader.post("{book}/pages/1/approval", `{"version":1}`)
  _ = proofreader.post("{book}/claims", "")
  _ = proofreader.post(
    "{book}/pages/2/corrections",
    `{"version":1,"corrections":[{"column":1,"row":1,"original":"き","replacement":"木"}]}`,
  )
  _ = proofreader.post("{book}/claims", "")
  Customer {
    people: [editor, proofreader],
    refused: [
      (proofreader, "POST DELETE /books/:book/team/*"),
      (proofreader, "POST /books/:book/corrections/*"),
      (proofreader, "DELETE /books/:book"),
    ],
    leavers: [(spare, editor.new_request("DELETE", "{book}/team/{spare_id}", ""))],
  }
}

test "no route shows or changes another team's book" with scenarios {
  set_time_limit(5m)

  // A proofreader may work for several editors, so any editor may name any member.
  access_test.run(with_server, set_up_customer, [:shared_input("POST /books/:book/team", "name")])
}

test "no sequence of requests breaks a rule" (seed: request_search.Seed) with scenarios {
  set_time_limit(5m)
  request_search.run(with_server, seed, set_up_customer)
}
