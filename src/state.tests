// These tests break each rule in `State.rules` on purpose. The routes never do, so nothing else
// would notice if a rule were weakened.

const format = Format { rows: 1, columns: 1, may_not_begin: Set(), may_not_end: Set() }

// Ed's book "b", which Ann and Bo proofread. Page 1 is unread, Ann holds 2, and Bo approved 3.
// Correction "c" is pending, and "d" was accepted.
fn sample() -> State {
  var state = State {}
  state.books.put("b", Book { title: "猫", format })
  state.team.put(("b", "ed"), Teammate { name: "ed", role: :editor })
  for name in ["ann", "bo"] {
    state.team.put(("b", name), Teammate { name, role: :proofreader })
  }

  for index, review in [Review.unread, claimed_by("ann"), :approved("bo")] {
    state.pages.put(("b", index + 1), PageRow { columns: [["あ"]], version: 1, review })
  }

  written_at = Place { page: 1, column: 1, row: 1 }
  wording = Wording { author: "ann", written_at, original: "あ", replacement: "い", note: "" }
  state.corrections.put(("b", "c"), Correction { wording })
  state.corrections.put(("b", "d"), Correction { wording, status: :accepted })
  state.pending.put(("b", "c"), Span { start: 0, end: 1 })
  state
}

fn claimed_by(holder: Str, left: Duration = 1h) -> Review {
  :claimed(Claim { holder, until: Moment.epoch() + left })
}

fn State.set_review(edit self, number: Int, review: Review) {
  _ = @pages.update(("b", number), page => { page.review = review })
}

fn is_allowed(user_id: Str, make_edit: fn(edit State)) -> Bool {
  before = sample()
  var after = copy before, tx = saved_state.fake_tx(user_id, Moment.epoch())
  make_edit(edit after)
  saved_state.run_rules(before, after, edit tx)
  tx.broken_rule is none
}

fn State.rewrite(edit self, number: Int) {
  _ = @pages.update(("b", number), page => {
    page.columns = [["ん"]]
    page.version = 2
  })

  _ = @books.update("b", book => { book.revision = 2 })
}

test "only a book's editor changes its text, its settings or its team" {
  user = each("ed", "ann", "sam")
  expect is_allowed(user, state => state.rewrite(1)) == (user == "ed")
  expect is_allowed(user, state => state.pages.remove(("b", 1))) == (user == "ed")
  expect is_allowed(user, state => state.books.put("b", Book { title: "犬", format }))
    == (user == "ed")
  expect is_allowed(user, state => state.team.remove(("b", "bo"))) == (user == "ed")
}

test "a book keeps its format, and the editor who supplied it" {
  expect not is_allowed("ed", state => {
    _ = state.books.update("b", book => { book.format.rows = 2 })
  })

  expect not is_allowed("ed", state => state.team.remove(("b", "ed")))
  editor = Teammate { name: "ann", role: :editor }
  expect not is_allowed("ed", state => state.team.put(("b", "ann"), editor))
  user = each("ed", "ann")
  expect is_allowed(user, state => state.team.put(("new", "ann"), editor)) == (user == "ann")
}

test "only a book's team works on its pages" {
  lapsed = claimed_by("ann", 0s)
  var before = sample(), tx = saved_state.fake_tx(each("bo", "sam"), Moment.epoch())
  before.set_review(2, lapsed)
  var after = copy before
  after.set_review(2, :unread)
  saved_state.run_rules(before, after, edit tx)
  expect (tx.broken_rule is none) == (tx.user_id == "bo")
}

test "an approval is its holder's, and is of these very cells" {
  expect is_allowed("ann", state => state.set_review(2, :approved("ann")))
  expect not is_allowed("ann", state => state.set_review(1, :approved("ann")))
  expect not is_allowed("ed", state => state.set_review(2, :approved("ann")))
  expect not is_allowed("ed", state => state.rewrite(3))
}

test "only its holder or the editor ends a live claim" {
  user = each("ed", "ann", "bo")
  expect is_allowed(user, state => state.set_review(2, :unread)) == (user != "bo")
  expect not is_allowed(user, state => state.set_review(2, claimed_by("bo", each(1h, 24h))))
  expect not is_allowed(user, state => state.set_review(2, claimed_by("ann", 0s)))
  expect is_allowed(user, state => state.set_review(2, claimed_by("ann", 24h))) == (user == "ann")
}

test "a teammate claims a page for themselves, and for a day" {
  expect is_allowed("bo", state => state.set_review(1, claimed_by("bo", 24h)))
  expect not is_allowed("bo", state => state.set_review(1, claimed_by("bo", each(23h, 25h))))
  expect not is_allowed("ed", state => state.set_review(1, claimed_by("bo", 24h)))
  expect not is_allowed("sam", state => state.set_review(1, claimed_by("sam", 24h)))
}

test "a correction has a place in the text exactly while it's pending" {
  expect not is_allowed("ed", state => state.pending.remove(("b", "c")))
  expect not is_allowed("ed", state => state.pending.put(("b", "d"), Span { start: 0, end: 1 }))
  expect not is_allowed("ed", state => {
    _ = state.corrections.update(("b", "c"), correction => { correction.status = :rejected })
  })
}

test "only its approver or the editor takes an approval back, and nothing else changes with it" {
  user = each("ed", "ann", "bo", "sam")
  expect is_allowed(user, state => state.set_review(3, :unread)) == (user == "ed" or user == "bo")
  expect not is_allowed(user, state => state.set_review(3, claimed_by(user, 24h)))
  expect not is_allowed(user, state => {
    state.set_review(3, :unread)
    match each(1..=4) {
      1 => state.rewrite(1)
      2 => state.set_review(2, :unread)
      3 => state.team.remove(("b", "bo"))
      else => state.settle("b", "c", :rejected)
    }
  })
}

test "an unchanged page keeps its version" {
  expect not is_allowed("ed", state => {
    _ = state.pages.update(("b", 1), page => { page.version = 2 })
  })
}

test "a page that changes gets a new version" {
  expect not is_allowed("ed", state => state.books.put("b", Book {
    title: "猫",
    format,
    revision: 0,
  }))

  expect not is_allowed("ed", state => {
    _ = state.pages.update(("b", 1), page => { page.columns = [["ん"]] })
  })

  expect not is_allowed("ed", state => state.pages.put(("b", 4), PageRow {
    columns: [["ん"]],
    version: 1,
  }))
}

// Puts a new page first, so that the others move up by one.
fn State.make_room(edit self) {
  for number in reverse 1..4 {
    page = @pages.get(("b", number)) else panic("it's in the sample")
    @pages.put(("b", number + 1), PageRow { ..page, version: 2 })
  }

  @rewrite(1)
}

test "a page moves with its review, its cells and a new version, and only by the editor" {
  user = each("ed", "ann", "bo")
  expect is_allowed(user, state => state.make_room()) == (user == "ed")
  expect not is_allowed(user, state => {
    state.make_room()
    match each(1..=6) {
      1 => state.set_review(4, :approved("ann"))
      2 => state.set_review(3, claimed_by("ann", 2h))
      3 => state.set_review(3, claimed_by("bo"))
      4 => state.rewrite(4)
      5 => _ = state.pages.update(("b", 4), page => { page.version = 1 })
      else => _ = state.pages.update(("b", 4), page => { page.version = 3 })
    }
  })
}

test "an approval is never copied to a second page" {
  version = each(1, 2)
  expect not is_allowed("ed", state => {
    page = state.pages.get(("b", 3)) else panic("it's in the sample")
    state.rewrite(1)
    state.pages.put(("b", 3), PageRow { ..page, version })
    state.pages.put(("b", 4), PageRow { ..page, version: 2 })
  })
}

fn State.reword(edit self, id: Str) {
  _ = @corrections.update(("b", id), correction => { correction.wording.replacement = "う" })
}

test "a correction is kept as it was written, and is decided only once" {
  user = each("ed", "ann")
  expect is_allowed(user, state => state.settle("b", "c", :rejected)) == (user == "ed")
  expect not is_allowed(user, state => state.reword("c"))
  expect not is_allowed(user, state => state.corrections.remove(("b", "d")))
  expect not is_allowed(user, state => state.settle("b", "d", :rejected))
  expect not is_allowed(user, state => {
    _ = state.corrections.update(("b", "d"), correction => { correction.status = :pending })
    state.pending.put(("b", "d"), Span { start: 0, end: 1 })
  })
}

test "a pending correction moves only when the text is revised, and keeps its length" {
  (is_revised, end) = (each(true, false), each(2, 3))
  expect is_allowed("ed", state => {
    if is_revised { state.rewrite(1) }
    state.pending.put(("b", "c"), Span { start: 1, end })
  }) == (is_revised and end == 2)
}

fn State.add_correction(edit self, author: Str, status: CorrectionStatus) {
  wording = @corrections.get(("b", "c"))?.wording else panic("it's in the sample")
  @corrections.put(("b", "e"), Correction { wording: Wording { ..wording, author }, status })
  if status == :pending { @pending.put(("b", "e"), Span { start: 0, end: 1 }) }
}

test "a correction begins as pending, and its author is a teammate" {
  expect is_allowed("ann", state => state.add_correction("ann", :pending))
  expect not is_allowed("ann", state => state.add_correction("ann", :accepted))
  expect not is_allowed("ann", state => state.add_correction("bo", :pending))
  expect not is_allowed("sam", state => state.add_correction("sam", :pending))
}

test "a book's bytes are limited, however few characters it has" {
  half = "a".repeat(1_000_000)
  expect typeset(format, [half, half]).pages.size == 2
  expect typeset(format, [half, half, "a"]) fails error.Error { status: 422, .. }
}

test "a book has at most 50,000 corrections, and a batch that would pass that is refused" {
  var state = sample(), tx = saved_state.fake_tx("ed", Moment.epoch())
  decided = state.corrections.get(("b", "d")) else panic("it's in the sample")
  for number in 3..50_000 { state.corrections.put(("b", "d{number}"), decided) }
  state.corrections.put(("another book", "d"), decided)

  one = Proposal { column: 1, row: 1, original: "あ", replacement: [], note: "" }
  expect state.propose(edit tx, "b", 1, 1, [one, one]) fails error.Error { status: 409, .. }
  expect state.propose(edit tx, "b", 1, 1, [one]).size == 1
  expect state.propose(edit tx, "b", 1, 1, [one]) fails error.Error { status: 409, .. }
  expect state.corrections.count_under("b") == 50_000
}

// Galleys that needn't follow today's rules, for the stand-in in earlier_build.tests. Their fields
// are private, so it can't make them itself.
pub fn unchecked_galleys(wanted: Format, pages: List<Page>) -> Galleys {
  Galleys { format: wanted, pages }
}
