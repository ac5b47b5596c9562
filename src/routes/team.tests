import server/scenarios
import ../main
import ../scenes { add_book, hire, open_office, refusal, sign_up }

with scenarios

test "a proofreader sees a book only while they're in its team" {
  scenarios.run(main.main, () => {
    (ed, ann) = (sign_up("ed"), sign_up("ann"))
    book = add_book(ed, "あ")
    id = hire(ed, book, "ann")
    expect ann.get("{book}/text").body == "あ" and ann.get("{book}/team").int_at("team.size") == 2
    expect ann.get("/books").text_at("books.0.role") == "proofreader"

    expect ed.delete("{book}/team/{id}").status() == 204
    expect ann.get("{book}/text").status() == 404 and ann.get("/books").int_at("books.size") == 0
  })
}

test "only the editor chooses the team, and they stay in it" {
  scenarios.run(main.main, () => {
    (ed, ann, bo) = (sign_up("ed"), sign_up("ann"), sign_up("bo"))
    book = add_book(ed, "あ")
    editor = ed.get("{book}/team").text_at("team.0.id")
    _ = hire(ed, book, "ann")
    expect refusal(ann.post("{book}/team", `{"name":"bo"}`)) == "403 not_editor"
    expect refusal(ann.delete("{book}/team/{editor}")) == "403 not_editor"
    expect bo.post("{book}/team", `{"name":"bo"}`).status() == 404
    expect refusal(ed.post("{book}/team", `{"name":"cy"}`)) == "422 unknown_member"
    expect refusal(ed.post("{book}/team", `{"name":"ed"}`)) == "409 already_in_team"
    expect refusal(ed.delete("{book}/team/{editor}")) == "409 is_editor"
  })
}

test "leaving one team doesn't lose the reply to a claim in another" {
  scenarios.run(main.main, () => {
    (office, sam) = (open_office("あいうえおかき"), sign_up("sam"))
    ann = office.ann.with_header("idempotency-key", "k")
    first = ann.post("{office.book}/claims", "")

    other = add_book(sam, "ん")
    _ = sam.delete("{other}/team/{hire(sam, other, "ann")}")
    expect ann.post("{office.book}/claims", "").body == first.body
  })
}

test "a team has at most 200 people" {
  set_time_limit(120s)
  scenarios.run(main.main, () => {
    ed = sign_up("ed")
    book = add_book(ed, "あ")
    for number in 1..=200 { _ = sign_up("reader{number}") }
    for number in 1..200 { _ = hire(ed, book, "reader{number}") }
    expect refusal(ed.post("{book}/team", `{"name":"reader200"}`)) == "409 team_full"
  })
}
