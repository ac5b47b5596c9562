// The queue of pages: claiming them, giving them back, approving them and taking that back.
part of state

const claim_duration = 24h

// Claims the first page in the queue, and returns its number.
pub fn State.claim_next(edit self, tx: Tx, book: Str) -> Int {
  next = @overview(@admit(tx.user_id, book), tx.now).first_where(page => page.status == :queued)
    else fail error.conflict("No page is waiting to be read.", code: "queue_empty")
  @claim_page(tx, book, next.number)
  next.number
}

// Claiming a page that one already holds renews the claim.
pub fn State.claim_page(edit self, tx: Tx, book: Str, number: Int) {
  claim succeeds
    == (old @team.has((book, tx.user_id))
      and old @pages.row((book, number)) is some(seen)
      and match seen.review {
        :unread => true
        :claimed(held) => held.holder == tx.user_id or held.until <= tx.now
        :approved(_) => false
      })

  claim if succeeds {
    @pages.row((book, number))?.review is some(:claimed(held)) and held.holder == tx.user_id
  }

  var page = @page(@admit(tx.user_id, book), number)
  match page.review {
    :unread => {}
    :claimed(held) => if held.holder != tx.user_id and held.is_live(tx.now) {
      fail error.conflict("Someone else holds that page.", code: "page_claimed")
    }
    :approved(_) => fail error.conflict("That page is already approved.", code: "page_approved")
  }

  page.review = :claimed(Claim { holder: tx.user_id, until: tx.now + claim_duration })
  @pages.put((book, number), page)
}

// Puts a page back in the queue. The editor may do that for anyone.
pub fn State.release(edit self, tx: Tx, book: Str, number: Int) {
  claim if succeeds { old @pages.row((book, number))?.review is some(:claimed(_)) }

  viewer = @admit(tx.user_id, book)
  var page = @page(viewer, number)
  holder = page.holder() else fail not_held()
  if holder != viewer.member and viewer.role != :editor { fail not_held() }
  page.review = :unread
  @pages.put((book, number), page)
}

fn State.release_all(edit self, book: Str, member: Str) {
  for key in @pages.keys_in(:under(book)) {
    // Each page is as it was, or has only lost its claim.
    invariant every other: (Text, Int) {
      @pages.row(other) == old @pages.row(other)
        or (other.0 == book
          and old @pages.row(other) is some(was)
          and was.review is :claimed(_)
          and @pages.row(other) == PageRow { ..was, review: :unread })
    }

    if @pages.read(key, page => page.holder() == member) == true {
      _ = @pages.update(key, page => { page.review = :unread })
    }
  }
}

// `version` is that of the page which the proofreader read.
pub fn State.approve(edit self, tx: Tx, book: Str, number: Int, version: Int) {
  claim succeeds
    == (old @team.has((book, tx.user_id))
      and old @pages.row((book, number)) is some(seen)
      and seen.review is :claimed(held)
      and held.holder == tx.user_id
      and seen.version == version)
  claim if succeeds { @pages.row((book, number))?.review == :approved(tx.user_id) }

  // No other page is approved along with it, unread.
  claim every key: (Text, Int) {
    key == (book, number) or @pages.row(key) == old @pages.row(key)
  }

  var page = @page(@admit(tx.user_id, book), number)
  if page.holder() != tx.user_id { fail not_held() }
  page.check_version(version)
  page.review = :approved(tx.user_id)
  @pages.put((book, number), page)
}

// Makes an approved page unread. The editor may do that for anyone.
pub fn State.take_back(edit self, tx: Tx, book: Str, number: Int, version: Int) {
  claim succeeds
    == (old @team.row((book, tx.user_id)) is some(teammate)
      and old @pages.row((book, number)) is some(seen)
      and seen.review is :approved(approver)
      and (approver == tx.user_id or teammate.role == :editor)
      and seen.version == version)
  claim if succeeds { @pages.row((book, number))?.review == :unread }

  viewer = @admit(tx.user_id, book)
  var page = @page(viewer, number)
  :approved(reader) =
    page.review else fail error.conflict("That page isn't approved.", code: "not_approved")
  if reader != viewer.member and viewer.role != :editor {
    fail error.forbidden("Only its approver or the editor can do that.", code: "not_approver")
  }

  page.check_version(version)
  page.review = :unread
  @pages.put((book, number), page)
}

fn PageRow.check_version(self, version: Int) {
  if version != @version {
    fail error.conflict("That page has changed. Read it again.", code: "page_changed")
  }
}

fn not_held() -> error.Error {
  error.conflict("You don't hold that page.", code: "not_held")
}
