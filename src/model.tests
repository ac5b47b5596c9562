// Runs generated work on the server and on a plain model, which is written from SPEC.md and calls
// none of the server's code. The model gives each character an identity, and so needs no offsets.
// Its text has few kinds of character, so that a correction that slipped would often still match.
import json { Json }
import random
import server/scenarios { Reply, TestClient, kill, start, wait }
import ./main
import ./scenes { Fix, Office, fix, open_office, refusal }

data Letter { id: Int, text: Text }
data Correction { path: Text, about: List<Int>, replacement: List<Text>, status: Text = "pending" }

type Reader = ann | bo

fn Reader.client(self, office: Office) -> TestClient {
  if self == :ann { office.ann } else { office.bo }
}

// The version is the one that the reader was shown, and the model only passes it back.
data Hold { reader: Reader, version: Int, has_changed: Bool = false, has_lapsed: Bool = false }

data Approval { reader: Reader, looks: List<Text> }

data Model {
  rows: Int,
  columns: Int,
  text: List<Letter> = [],
  next_id: Int = 0,
  corrections: List<Correction> = [],
  approved: Map<Int, Approval> = Map(),  // by the page's index
  held: Map<Int, Hold> = Map(),
  reflows_while_held: Int = 0,  // how often a page changed under its holder
  taken_back: Int = 0,          // how often an approval was
  reviews_moved: Int = 0,       // how often a page moved with its approval or its holder
}

fn Model.letters(edit self, texts: [Text]) -> List<Letter> {
  @next_id += texts.size
  List.filled_by(texts.size, index => Letter { id: @next_id - index, text: texts[index] })
}

fn Model.pages(self) -> List<List<List<Letter>>> {
  var columns = List<List<Letter>>(), column = List<Letter>()
  for letter in @text {
    // A page break belongs to the column before it, unless it begins the text or follows another.
    if letter.text == page_break
        and column.is_empty()
        and not columns.is_empty()
        and not ends_page(columns[columns.size - 1]) {
      column = columns.remove(columns.size - 1)
    }

    column.push(letter)
    if letter.text.ends_with("\n") or letter.text == page_break {
      columns.push(replace(edit column, []))
    } else if column.size > @rows {
      good = List
        .filled_by(@rows, index => index + 1)
        .filter(at => column[at - 1].text != "「" and not column[at].text.starts_with("。"))
      whole = good.filter(at => not are_one_mark(column[at - 1], column[at]))
      carried = column.split_off(whole.last() else good.last() else @rows)
      columns.push(replace(edit column, carried))
    }
  }

  if not column.is_empty() { columns.push(column) }
  var pages = List<List<List<Letter>>>(), page = List<List<Letter>>()
  for letters in columns {
    page.push(letters)
    if page.size == @columns or ends_page(letters) { pages.push(replace(edit page, [])) }
  }

  if not page.is_empty() { pages.push(page) }
  pages
}

const page_break = "\u{c}"

fn are_one_mark(a: Letter, b: Letter) -> Bool {
  ["…", "‥", "―", "—"].any(half => a.text.starts_with(half) and b.text.starts_with(half))
}

fn ends_page(column: [Letter]) -> Bool { column.any(letter => letter.text == page_break) }

fn texts_of(letters: [Letter]) -> List<Text> { letters.map(letter => letter.text) }

fn joined(letters: [Letter]) -> Text { texts_of(letters).join("") }

// The page, column and row of a character.
fn Model.place_of(self, id: Int) -> (Int, Int, Int) {
  for page, columns in @pages() {
    for column, letters in columns {
      if letters.find_where(letter => letter.id == id) is some(row) {
        return (page + 1, column + 1, row + 1)
      }
    }
  }

  panic("a pending correction's characters are in the text")
}

fn Model.pending(self) -> List<Correction> {
  @corrections.filter(correction => correction.status == "pending")
}

fn Model.decide(edit self, path: Str, status: Str) {
  for edit correction in @corrections {
    if correction.path == path { correction.status = status }
  }
}

// What's on each page, column by column.
fn Model.looks(self) -> List<List<Text>> { @pages().map(page => page.map(joined)) }

// Each paired page's old index, by its new one.
fn pair(old_pages: [List<Text>], pages: [List<Text>]) -> Map<Int, Int> {
  var old_left = List.filled_by(old_pages.size, index => index)
  var left = List.filled_by(pages.size, index => index), pairs = Map<Int, Int>()
  while old_left.first() is some(from)
      and left.first() is some(to)
      and old_pages[from] == pages[to] {
    pairs[left.remove(0)] = old_left.remove(0)
  }

  while old_left.last() is some(from) and left.last() is some(to) and old_pages[from] == pages[to] {
    pairs[to] = from
    _ = old_left.pop()
    _ = left.pop()
  }

  for index in left {
    if old_left.has(index) { pairs[index] = index }
  }

  pairs
}

data Move is Json { from: Int, to: Int }

fn Model.accept(edit self, accepted: Correction, reply: Reply) {
  var text = List<Letter>()
  old_pages = @looks()
  added = @letters(accepted.replacement)
  for letter in @text {
    if letter.id == accepted.about[0] { text.extend(added) }
    if not accepted.about.has(letter.id) { text.push(letter) }
  }

  @text = text
  @decide(accepted.path, "accepted")
  for correction in @pending() {
    if correction.about.any(id => accepted.about.has(id)) { @decide(correction.path, "conflict") }
  }

  @turn_pages(old_pages, reply)
}

fn Model.turn_pages(edit self, old_pages: [List<Text>], reply: Reply) {
  pages = @looks()
  pairs = pair(old_pages, pages)
  (approved, held) = (replace(edit @approved, Map()), replace(edit @held, Map()))
  var changed = List<Int>(), moves = List<Move>()
  for to, page in pages {
    from = pairs.get(to) else {
      changed.push(to + 1)
      continue
    }

    is_alike = old_pages[from] == page
    if not is_alike { changed.push(to + 1) }
    if from != to { moves.push(Move { from: from + 1, to: to + 1 }) }
    if approved.get(from) is some(approval) and approval.looks == page { @approved[to] = approval }
    if held.get(from) is some(hold) {
      @held[to] = Hold { ..hold, has_changed: hold.has_changed or not is_alike or from != to }
      if not is_alike { @reflows_while_held += 1 }
    }

    if from != to and (approved.has(from) or held.has(from)) { @reviews_moved += 1 }
  }

  expect reply.json_at("changed_pages") == json.encode(changed)
  expect reply.json_at("moved_pages") == json.encode(moves)
}

fn Model.statuses(self) -> List<Text> {
  corrected = @pending().map(correction => @place_of(correction.about[0]).0)
  List.filled_by(@pages().size, index => if @approved.has(index) {
    "approved"
  } else if @held.get(index)?.has_lapsed == false {
    "claimed"
  } else if corrected.has(index + 1) {
    "corrected"
  } else {
    "queued"
  })
}

table Piece  | text: Str {
  a          | "あ"
  variant    | "葛\u{e0100}"
  stop       | "。"
  opening    | "「"
  line_break | "\n"
  crlf       | "\r\n"
  stop_form  | "。\u{fe00}"
  new_page   | page_break
  dots       | "…"
  dots_form  | "…\u{fe00}"
  dash       | "―"
}

type Pieces = List<Piece> where it.size <= 8
type Length = Int where 1 <= it <= 7

// A u8 chooses among whatever there is at the time.
type Step =
  | propose(u8, Length, Pieces)
  | accept(u8)
  | reject(u8)
  | approve(u8)
  | take_back(Reader?, u8)  // by the editor, if by no reader
  | hold(Reader, u8)
  | hold_next(Reader)
  | approve_held(Reader, u8)
  | correct_held(Reader, u8)
  | next_day
  | crash

type Steps = List<Step> where it.size <= 16

fn Model.propose(edit self, office: Office, at: Int, length: Int, pieces: [Piece]) {
  quoted = @text[at..].first_items(length)
  replacement = pieces.map(piece => copy piece.text)
  if replacement.join("") == joined(quoted) { return }

  (page, column, row) = @place_of(quoted[0].id)
  last_page = @place_of(quoted[quoted.size - 1].id).0
  version = office.version_of(page)
  later_versions = List.filled_by(last_page - page, index => office.version_of(page + 1 + index))

  // It's refused until it names the version of every page that it reaches.
  wanted = fix(column, row, joined(quoted), replacement.join(""))
  for count in 0..later_versions.size {
    too_few = Fix { ..wanted, later_versions: copy later_versions[..count] }
    expect refusal(office.send(office.ed, page, [too_few], version)) == "409 page_changed"
  }

  path = office.path_of(office.send(office.ed, page, [Fix { ..wanted, later_versions }], version))
  @corrections.push(Correction { path, about: quoted.map(letter => letter.id), replacement })
}

fn outcome(reply: Reply) -> Text {
  if reply.status() < 300 { "done" } else { refusal(reply) }
}

// Returns whether they got the page.
fn Model.hold(edit self, office: Office, reader: Reader, index: Int) -> Bool {
  reply = office.claim_page(reader.client(office), index + 1)
  expected = if @approved.has(index) {
    "409 page_approved"
  } else if @held.get(index) is some(hold) and hold.reader != reader and not hold.has_lapsed {
    "409 page_claimed"
  } else {
    "done"
  }

  expect outcome(reply) == expected
  if expected == "done" {
    @held[index] = Hold { reader, version: reply.int_at("version") }
  }

  expected == "done"
}

fn Model.hold_next(edit self, office: Office, reader: Reader) {
  reply = reader.client(office).post("{office.book}/claims", "")
  first = @statuses().find("queued")
  expect outcome(reply) == if first is none { "409 queue_empty" } else { "done" }
  if first is some(index) {
    expect reply.int_at("number") == index + 1
    @held[index] = Hold { reader, version: reply.int_at("version") }
  }
}

// Checks the reply to a reader who returned a held page, and says whether it was taken.
fn Model.hand_back(edit self, reader: Reader, index: Int, reply: Reply) -> Bool {
  expected = if @held[index].reader != reader {
    "409 not_held"
  } else if @held[index].has_changed {
    "409 page_changed"
  } else {
    "done"
  }

  expect outcome(reply) == expected
  if expected == "done" { _ = @held.swap_remove(index) }
  expected == "done"
}

fn Model.approve_held(edit self, office: Office, reader: Reader, index: Int) {
  reply = office.approve(reader.client(office), index + 1, @held[index].version)
  if @hand_back(reader, index, reply) {
    @approved[index] = Approval { reader, looks: @looks()[index] }
  }
}

fn Model.approve(edit self, office: Office, index: Int) {
  if @hold(office, :ann, index) { @approve_held(office, :ann, index) }
}

// It's tried with an old version first, which never works.
fn Model.take_back(edit self, office: Office, reader: Reader?, index: Int) {
  caller = reader.map(who => who.client(office)) else office.ed
  version = office.version_of(index + 1)
  for named in [version - 1, version] {
    expected = if not @approved.has(index) {
      "409 not_approved"
    } else if reader is not none and reader != @approved[index].reader {
      "403 not_approver"
    } else if named != version {
      "409 page_changed"
    } else {
      "done"
    }

    expect outcome(office.take_back(caller, index + 1, named)) == expected
    if expected == "done" {
      _ = @approved.swap_remove(index)
      @taken_back += 1
    }
  }
}

// The reader corrects the page's last character, whose offset depends on all that's before it.
fn Model.correct_held(edit self, office: Office, reader: Reader, index: Int) {
  letter = @pages()[index].last()?.last() else panic("no page or column is empty")
  (page, column, row) = @place_of(letter.id)
  fixes = [fix(column, row, letter.text, "ああ")]
  reply = office.send(reader.client(office), page, fixes, @held[index].version)
  if @hand_back(reader, index, reply) {
    path = office.path_of(reply)
    @corrections.push(Correction { path, about: [letter.id], replacement: ["あ", "あ"] })
  }
}

fn Model.run(edit self, office: Office, step: Step) {
  (pending, held) = (@pending(), @held.keys())
  match step {
    :propose(choice, length, pieces) => @propose(office, Int(choice) % @text.size, length, pieces)
    :accept(choice) => if not pending.is_empty() {
      correction = pending[Int(choice) % pending.size]
      would_be_empty = correction.about.size == @text.size and correction.replacement.is_empty()
      reply = office.accept(correction.path)
      expect reply.status() == if would_be_empty { 422 } else { 200 }
      if not would_be_empty { @accept(correction, reply) }
    }
    :reject(choice) => if not pending.is_empty() {
      correction = pending[Int(choice) % pending.size]
      expect office.ed.post("{correction.path}/reject", "").status() == 204
      @decide(correction.path, "rejected")
    }
    :approve(choice) => @approve(office, Int(choice) % @pages().size)
    :take_back(reader, choice) => @take_back(office, reader, Int(choice) % @pages().size)
    :hold(reader, choice) => _ = @hold(office, reader, Int(choice) % @pages().size)
    :hold_next(reader) => @hold_next(office, reader)
    :approve_held(reader, choice) => if not held.is_empty() {
      @approve_held(office, reader, held[Int(choice) % held.size])
    }
    :correct_held(reader, choice) => if not held.is_empty() {
      @correct_held(office, reader, held[Int(choice) % held.size])
    }
    :next_day => {
      wait(24h)
      for index in held { @held[index].has_lapsed = true }
    }
    :crash => {
      kill()
      start([])
    }
  }
}

data ShownColumn is Json { cells: List<Text>, line_break: Text?, page_break: Bool? }

fn ShownColumn.characters(self) -> List<Text> {
  var characters = copy @cells
  if @line_break is some(ending) { characters.push(ending) }
  if @page_break is not none { characters.push(page_break) }
  characters
}

fn Model.compare(self, office: Office) {
  expect office.text() == joined(@text)
  expect office.statuses() == @statuses()
  for index, page in @pages() {
    reply = office.ann.get("{office.book}/pages/{index + 1}")
    shown = json.decode<List<ShownColumn>>(reply.json_at("columns"))
    expect shown.map(column => column.characters()) == page.map(texts_of)
    for column in shown {
      expect column.cells.size <= @rows and column.page_break != false
      expect not column.cells.any(cell => cell.has('\n') or cell == page_break)
    }
  }

  for correction in @corrections {
    shown = office.ann.get(correction.path)
    expect shown.text_at("status") == correction.status
    if correction.status == "pending" {
      expect (shown.int_at("at.page"), shown.int_at("at.column"), shown.int_at("at.row"))
        == @place_of(correction.about[0])
    }
  }
}

with scenarios

// Returns the model as it ended. At the start, Bo holds the second page, and the rest are approved
// apart from the last.
fn run_both(rows: Int, columns: Int, steps: [Step]) -> Model {
  var model = Model { rows, columns }
  scenarios.run(main.main, () => {
    for character in "ああああ。あ「あああ\nああああああああ。\rあ……あ―――".chars {
      model.text += model.letters([if character == '\r' { "\r\n" } else { "{character}" }])
    }

    office = open_office(joined(model.text), rows, columns)
    _ = model.hold(office, :bo, 1)
    for index in 0..model.pages().size - 1 { model.approve(office, index) }
    for step in steps {
      model.run(office, step)
      model.compare(office)
    }
  })

  model
}

type Rows = Int where 1 <= it <= 5
type Columns = Int where 1 <= it <= 3

test "the server agrees with a plain model" (rows: Rows, columns: Columns, steps: Steps) {
  set_time_limit(120s)
  _ = run_both(rows, columns, steps)
}

// The plain letter gets four more chances than each of the rest. If all had the same, the text
// would be mostly breaks and punctuation, and few columns would run on.
fn draw_piece(edit rng: random.Rng) -> Piece {
  extra_chances = 4
  drawn = rng.below(extra_chances + Piece.all.size)
  if drawn < extra_chances { :a } else { Piece.all[drawn - extra_chances] }
}

// Short generated runs seldom have many corrections pending at once.
test "the server agrees with the model through a long, busy run" {
  set_time_limit(120s)
  (seed, rows, columns) = each((1, 3, 2), (2, 3, 2), (3, 3, 2), (4, 1, 3), (5, 2, 1), (6, 5, 3))
  var rng = random.new(seed), steps = List<Step>()
  for index in 0..170 {
    (choice, reader) = (u8(rng.below(256)), Reader.all[rng.below(2)])
    pieces = List.filled_by(rng.below(7), _ => draw_piece(edit rng))
    steps.push(match rng.below(30) {
      0..=8 => :propose(choice, 1 + rng.below(4), pieces)
      9..=13 => :accept(choice)
      14 => :reject(choice)
      15 => :crash
      16..=19 => :approve(choice)
      20..=21 => :hold(reader, choice)
      22..=23 => :hold_next(reader)
      24..=26 => :approve_held(reader, choice)
      27..=28 => :correct_held(reader, choice)
      else => :next_day
    })

    // These come late, so that there are approvals to move until then.
    if index >= 150 {
      steps.push(:take_back(if index % 3 == 0 { none } else { reader }, choice))
    }
  }

  model = run_both(rows, columns, steps)
  statuses = model.corrections.map(correction => correction.status)
  expect statuses.has("accepted") and statuses.has("conflict") and model.reflows_while_held > 0
  expect model.reviews_moved > 0 and model.taken_back > 0
}
