// These tests run the real server on a simulated network, disk and clock.
import server/access_test { Customer }
import server/request_search
import server/scenarios { anonymous }
import server/two_worlds
import ./scenes { Office, add_book, book_json, fix, hire, sign_up }

fn with_server(scenario: fn()) { scenarios.run(main, scenario) }

// The next two tests find each route by themselves. If they can't make one work, send it a request
// here.
fn set_up_customer(name: Str) -> Customer {
  (editor, proofreader, spare) = (sign_up(name), sign_up("{name}-reader"), sign_up("{name}-spare"))
  book = "/books/{editor.post("/books", book_json("あいうえおかきくけこさし{name}", title: name)).text_at("id")}"
  _ = hire(editor, book, "{name}-reader")
  spare_id = hire(editor, book, "{name}-spare")
  _ = proofreader.post("{book}/claims", "")
  _ = proofreader.post("{book}/pages/1/approval", `{"version":1}`)
  _ = proofreader.delete("{book}/pages/1/approval?version=1")
  _ = proofreader.post("{book}/claims", "")
  _ = proofreader.post("{book}/pages/1/approval", `{"version":1}`)
  _ = proofreader.post("{book}/claims", "")
  _ = proofreader.post(
    "{book}/pages/2/corrections",
    `{"version":1,"corrections":[{"column":1,"row":1,"original":"き","replacement":"木"}]}`,
  )
  _ = proofreader.post("{book}/claims", "")
  Customer {
    people: [editor, proofreader],
    refused: [
      (proofreader, "POST DELETE /books/:book/team/*"),
      (proofreader, "POST /books/:book/corrections/*"),
      (proofreader, "DELETE /books/:book"),
    ],
    leavers: [(spare, editor.new_request("DELETE", "{book}/team/{spare_id}", ""))],
  }
}

test "no route shows or changes another team's book" with scenarios {
  set_time_limit(5m)

  // A proofreader may work for several editors, so any editor may name any member.
  access_test.run(with_server, set_up_customer, [:shared_input("POST /books/:book/team", "name")])
}

test "no sequence of requests breaks a rule" (seed: request_search.Seed) with scenarios {
  set_time_limit(5m)
  request_search.run(with_server, seed, set_up_customer)
}

// Sam used to proofread the secret book. He has one of his own, on which Ann works too, and which
// gives each route something that it can succeed on.
test "nobody outside its team can tell that a book exists, or what's done to it" with scenarios {
  set_time_limit(5m)
  two_worlds.run(with_server, worlds => {
    (ed, ann, sam) = (sign_up("ed"), sign_up("ann"), sign_up("sam"))
    his_book = add_book(sam, "さしすせそたちつてとなにぬねの")
    his = Office { book: his_book, ed: sam, ann, bo: sam, ann_id: hire(sam, his_book, "ann") }
    _ = sam.post("{his.correct(1, fix(1, 1, "さ", "差"))}/reject", "")
    _ = his.correct(1, fix(1, 2, "し", "死"))
    for page in 1..=2 { _ = his.claim_page(sam, page) }
    _ = his.approve(sam, 2)

    _ = worlds.secretly(owner: ed, outsiders: [sam, anonymous()], () => {
      created = ed.post("/books", book_json("あいうえおかきくけこ", title: "秘密"))
      book = "/books/{created.text_at("id")}"
      office = Office { book, ed, ann, bo: ed, ann_id: hire(ed, book, "ann") }
      _ = office.accept(office.correct(1, fix(1, 1, "あ", "亜")))
      _ = office.correct(2, fix(1, 1, "き", "木"))
      _ = office.claim_page(ann, 1)
      _ = office.approve(ann, 1, version: 2)
      _ = office.take_back(ann, 1, version: 2)
      _ = office.claim_page(ann, 1)
      _ = ed.delete("{book}/team/{hire(ed, book, "sam")}")
      created
    })
  })
}
