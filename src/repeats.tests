// What a teammate gets by repeating a write with the same Idempotency-Key.
import server/scenarios { Reply, TestClient }
import ./main
import ./scenes { Office, add_book, fix, hire, open_office, sign_up, with_book }

with scenarios

// Every write that a proofreader can make. Ann holds page 1 beforehand, and has approved page 3.
type Write = claim_next | claim_page | release | approve | take_back | correct

fn Write.send(self, office: Office, ann: TestClient) -> Reply {
  match self {
    :claim_next => ann.post("{office.book}/claims", "")
    :claim_page => office.claim_page(ann, 2)
    :release => ann.delete("{office.book}/pages/1/claim")
    :approve => office.approve(ann, 1)
    :take_back => office.take_back(ann, 3)
    :correct => office.send(ann, 1, [fix(1, 1, "あ", "亜")])
  }
}

// How a proofreader loses a book: they're removed from its team, or it's deleted.
type Loss = removed | deleted

fn Loss.happen(self, editor: TestClient, book: Str, member: Str) {
  path = if self == :removed { "{book}/team/{member}" } else { copy book }
  expect editor.delete(path).status() == 204
}

// Returns Ann's first reply, and the one that she gets after `meanwhile`.
fn repeat(write: Write, meanwhile: fn(Office)) -> (Reply, Reply) {
  office = open_office("あ".repeat(13))
  for page in [1, 3] { _ = office.claim_page(office.ann, page) }
  _ = office.approve(office.ann, 3)
  ann = office.ann.with_header("idempotency-key", "k")
  first = write.send(office, ann)
  expect first.status() < 300
  meanwhile(office)
  (first, write.send(office, ann))
}

test "nothing that happens to another book changes the reply to a repeat" {
  scenarios.run(main.main, () => {
    (first, again) = repeat(each(Write.all), _ => {
      sam = sign_up("sam")
      other = add_book(sam, "ん")
      each(Loss.all).happen(sam, other, hire(sam, other, "ann"))
    })

    expect again.status() == first.status() and again.body == first.body
  })
}

test "no repeat shows a book's text to someone who has lost it" {
  scenarios.run(main.main, () => {
    (_, again) = repeat(each(Write.all), office => {
      each(Loss.all).happen(office.ed, office.book, office.ann_id)
    })

    expect not again.contains("あ")
  })
}

test "a repeat of taking an approval back doesn't end a later one" {
  with_book("春", office => {
    ed = office.ed.with_header("idempotency-key", "k")
    office.approve_pages(office.ann, [1])
    expect office.take_back(ed, 1).status() == 204
    office.approve_pages(office.bo, [1])
    expect office.take_back(ed, 1).status() == 204 and office.standings() == "approved:bo"
  })
}
