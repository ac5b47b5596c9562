import tasks
import server/scenarios { wait }
import ../main
import ../scenes { Office, open_office, refusal }

with scenarios

fn with_three_pages(scene: fn(Office)) {
  scenarios.run(main.main, () => scene(open_office("あいうえおかきくけこさしすせ")))
}

test "pages are handed out in order, until the queue is empty" {
  with_three_pages(office => {
    Office { book, ann, bo, .. } = office
    expect office.claim_page(bo, 2).text_at("columns.0.cells.0") == "き"
    expect ann.post("{book}/claims", "").int_at("number") == 1
    expect ann.get("{book}/pages?status=queued").json_at("pages")
      == `[{"number":3,"version":1,"status":"queued"}]`
    expect ann.post("{book}/claims", "").int_at("number") == 3
    expect refusal(bo.post("{book}/claims", "")) == "409 queue_empty"
    expect office.claim_page(bo, 4).status() == 404
  })
}

test "only its holder approves a page, and only the version that it has" {
  with_three_pages(office => {
    expect refusal(office.approve(office.ann, 1)) == "409 not_held"
    _ = office.claim_page(office.ann, 1)
    expect refusal(office.approve(office.bo, 1)) == "409 not_held"
    expect refusal(office.approve(office.ann, 1, version: 2)) == "409 page_changed"
    expect office.approve(office.ann, 1).status() == 204
    expect office.statuses() == ["approved", "queued", "queued"]
    expect office.bo.get("{office.book}/pages/1").text_at("reader") == office.ann_id
    expect refusal(office.claim_page(office.bo, 1)) == "409 page_approved"
  })
}

test "a claim lapses after a day, but still serves until someone else takes the page" {
  with_three_pages(office => {
    for page in 1..=3 { _ = office.claim_page(office.ann, page) }
    wait(23h)
    expect refusal(office.claim_page(office.bo, 1)) == "409 page_claimed"
    expect office.claim_page(office.ann, 3).status() == 200
    wait(1h)
    expect office.statuses() == ["queued", "queued", "claimed"]
    expect office.bo.post("{office.book}/claims", "").int_at("number") == 1
    expect refusal(office.approve(office.ann, 1)) == "409 not_held"
    expect office.approve(office.ann, 2).status() == 204
  })
}

test "a page is given back by its holder or the editor" {
  with_three_pages(office => {
    Office { book, ed, ann, bo, .. } = office
    for page in 1..=3 { _ = office.claim_page(ann, page) }
    expect ann.delete("{book}/pages/1/claim").status() == 204
    expect ed.delete("{book}/pages/2/claim").status() == 204
    expect refusal(bo.delete("{book}/pages/3/claim")) == "409 not_held"
    expect office.statuses() == ["queued", "queued", "claimed"]
  })
}

test "a proofreader who is removed loses their claims, and their approvals stand" {
  with_three_pages(office => {
    ann = office.ann.with_header("idempotency-key", "k")
    _ = office.claim_page(ann, 1)
    _ = office.claim_page(office.ann, 2)
    _ = office.approve(office.ann, 2)
    _ = office.claim_page(office.bo, 3)
    _ = office.ed.delete("{office.book}/team/{office.ann_id}")
    expect office.statuses() == ["queued", "approved", "claimed"]
    expect not office.claim_page(ann, 1).contains("あ")
  })
}

test "proofreaders who ask at the same time never get the same page" {
  with_three_pages(office => {
    readers = [office.ann, office.bo, office.ann, office.bo]
    replies = simulate(only: [], () => {
      tasks.map_index(4, index => readers[index].post("{office.book}/claims", ""))
    })

    given = replies.filter(reply => reply.status() == 200).map(reply => reply.int_at("number"))
    expect given.sorted() == [1, 2, 3]
  })
}
