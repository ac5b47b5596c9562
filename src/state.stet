// The stored data, and the rules that every change to it has to follow. The tables are private, so
// routes reach them only through the methods in this module's parts.
part access, books, team, pages, claims, corrections, decisions, mending, soundness

import error
import json { Json }
import server/http
import server/saved_state { Tx }
import server/store
import ./characters { Character }
import ./edits { Edit, Span }
import ./layout { Format, Page, Partings, reading_of, reading_of_page, start_of_page }
import ./pairing
import ./places { Place }

pub type Title = Text where not it.is_blank() and it.char_count() <= 200

// `revision` goes up each time that the text changes.
pub data Book { title: Title, format: Format, revision: Int = 1 }

pub type Role = editor | proofreader

pub data Teammate { name: Text, role: Role }

pub data TeamIndexes { member: store.Index<Text>, editor: store.Index<Text> }

pub TeamIndexes is store.Indexes<(Text, Text), Teammate> {
  fn add_keys(edit self, key: (Text, Text), teammate: Teammate) {
    @member.add(key.1)
    if teammate.role == :editor { @editor.add(key.1) }
  }
}

// Once a claim has lapsed, anyone may take the page. Until someone does, its holder may still
// return it.
pub data Claim { holder: Text, until: Moment }

fn Claim.is_live(self, now: Moment) -> Bool { now < @until }

pub type Review = unread | claimed(Claim) | approved(Text)

// `version` is the book's revision when these columns were set at this number.
pub data PageRow { columns: Page, version: Int, review: Review = :unread }

fn PageRow.holder(self) -> Str? {
  if @review is :claimed(held) { held.holder } else { none }
}

pub type CorrectionStatus = pending | accepted | rejected | conflict

pub data Wording { author: Text, written_at: Place, original: Text, replacement: Text, note: Text }

pub data Correction { wording: Wording, status: CorrectionStatus = :pending }

// A book's text is kept only in its pages, so the two can't disagree.
pub type State {
  books: store.Table<Text, Book> = store.Table(),
  // by book and member
  team: store.Table<(Text, Text), Teammate, store.InMemory, TeamIndexes> = store.Table(),
  pages: store.Table<(Text, Int), PageRow> = store.Table(),            // by book and number, from 1
  corrections: store.Table<(Text, Text), Correction> = store.Table(),  // by book and id

  // What each pending correction is about. It's apart from the wording, since it often moves.
  pending: store.Table<(Text, Text), Span> = store.Table(),
}

pub State is store.Tables

pub const database = saved_state.Database<State>.new()

pub State is saved_state.Stored {
  keeps_members = true

  // These run after every change, and are proved for every route. Each pass over the changed pages
  // unpacks them all, which a reflow of a long book feels, so related rules share one.
  fn rules(before: State, after: State, edit tx: Tx) {
    // A new table won't compile until it's listed here.
    State { books, team, pages, corrections, pending } = after
    user = tx.user_id

    only_editor = books.all_changes(before.books, (book, _, _) => before.lets_edit(user, book))
      and team.all_changes(before.team, ((book, _), _, _) => before.lets_edit(user, book))
      and pages.all_changes(before.pages, ((book, _), was, now) => {
        before.lets_edit(user, book)
          or (was?.columns == now?.columns and before.team.has((book, user)))
      })

    kept_only_editor = tx.keeps_rule(
      "only its team works on a book, and only its editor changes its text, settings or team",
      only_editor,
    )
    proved require kept_only_editor

    same_format = books.all_changes(before.books, (_, was, now) => {
      was is none or now is none or was?.format == now?.format
    })

    same_editor = team.all_changes(before.team, ((book, member), was, now) => {
      match (was?.role == :editor, now?.role == :editor) {
        (false, true) => member == user and not before.books.has(book)
        (true, false) => not books.has(book)
        else => true
      }
    })

    stays_as_supplied = same_format and same_editor
    kept_as_supplied =
      tx.keeps_rule("a book keeps its format, and the editor who supplied it", stays_as_supplied)
    proved require kept_as_supplied

    approvals_earned = pages.all_changes(before.pages, ((book, number), was, now) => {
      if now is some(page) and page.review is :approved(reader) {
        is_earned_here = was is some(earlier)
          and earlier.version == page.version
          and earlier.columns == page.columns
          and (earlier.review == page.review or (earlier.holder() == reader and reader == user))
        is_earned_here or has_moved_to(before, after, book, number)
      } else {
        true
      }
    })

    kept_approvals_earned =
      tx.keeps_rule("an approval is its holder's, and is of these very cells", approvals_earned)
    proved require kept_approvals_earned

    // If one page moves and another that looks the same takes its number, that isn't one page.
    undisturbed_kept = pages.all_changes(before.pages, ((book, number), was, now) => {
      if was is some(earlier) and now is some(page) and earlier.columns == page.columns {
        is_as_it_was = earlier.version == page.version
          and (earlier.review is not :approved(_)
            or earlier.review == page.review
            or only_takes_back(before, after, user, (book, number)))
        is_as_it_was
          or has_moved_to(before, after, book, number)
          or has_moved_to(before, after, book, number + pages_gained(before, after, book))
      } else {
        true
      }
    })

    kept_undisturbed = tx.keeps_rule(
      "an unchanged page keeps its version, and its approval until that's taken back",
      undisturbed_kept,
    )
    proved require kept_undisturbed

    takes_new_revision = pages.all_changes(before.pages, ((book, _), was, now) => {
      if now is some(page) and (was?.version != page.version or was?.columns != page.columns) {
        page.version == books.get(book)?.revision
          and if before.books.get(book) is some(earlier) {
            page.version > earlier.revision
          } else {
            true
          }
      } else {
        true
      }
    })

    revisions_rise = books.all_changes(before.books, (_, was, now) => {
      if was is some(earlier) and now is some(book) {
        earlier.revision <= book.revision
      } else {
        true
      }
    })

    versions_fresh = takes_new_revision and revisions_rise
    kept_versions_fresh = tx.keeps_rule("a page that changes gets a new version", versions_fresh)
    proved require kept_versions_fresh

    claims_respected = pages.all_changes(before.pages, ((book, number), was, now) => {
      if now is some(page) and was?.review != page.review {
        is_anothers =
          was?.review is some(:claimed(held)) and tx.now < held.until and held.holder != user
        match page.review {
          :claimed(next) => (not is_anothers and next.holder == user and next.until == tx.now + 24h)
            or has_moved_to(before, after, book, number)
          :unread | :approved(_) => not is_anothers or before.lets_edit(user, book)
        }
      } else {
        true
      }
    })

    kept_claims_respected = tx.keeps_rule(
      "a teammate claims a page for a day, and only they or the editor end that",
      claims_respected,
    )
    proved require kept_claims_respected

    all_anchored = corrections.all_changes(
      before.corrections,
      (key, _, _) => after.is_anchored(key),
    )
      and pending.all_changes(before.pending, (key, was, now) => {
        (was is not none and now is not none) or after.is_anchored(key)
      })

    kept_all_anchored =
      tx.keeps_rule("a correction has a place in the text exactly while it's pending", all_anchored)
    proved require kept_all_anchored

    moves_with_text = pending.all_changes(before.pending, ((book, _), was, now) => {
      if was is some(earlier) and now is some(span) {
        span.end - span.start == earlier.end - earlier.start
          and books.get(book)?.revision != before.books.get(book)?.revision
      } else {
        true
      }
    })

    kept_moves_with_text = tx.keeps_rule(
      "a pending correction moves only when the text is revised, and keeps its length",
      moves_with_text,
    )
    proved require kept_moves_with_text

    sent_by_author = corrections.all_changes(before.corrections, ((book, _), was, now) => {
      if was is none and now is some(correction) {
        correction.status == :pending
          and correction.wording.author == user
          and before.team.has((book, user))
      } else {
        true
      }
    })

    kept_sent_by_author =
      tx.keeps_rule("a correction begins as pending, and its author is a teammate", sent_by_author)
    proved require kept_sent_by_author

    is_kept = corrections.all_changes(before.corrections, (key, was, now) => {
      is_decision = before.pending.has(key) and was?.wording == now?.wording
      was is none or ((is_decision or not books.has(key.0)) and before.lets_edit(user, key.0))
    })

    is_never_revived = pending.all_changes(before.pending, (key, was, _) => {
      was is not none or not before.corrections.has(key)
    })

    decided_once = is_kept and is_never_revived
    kept_decided_once = tx.keeps_rule(
      "a correction is kept as it was written, and is decided only once",
      decided_once,
    )
    proved require kept_decided_once

    // This one is only proved, since testing it would read the whole book again in each change.
    if not tx.skips_proof {
      proved require every book: Text {
        if before.is_sound(book) { is_proper_change(before, after, book) }
      }
    }
  }
}

// Anyone may begin a new book.
fn State.lets_edit(self, member: Str, book: Str) -> Bool {
  not @books.has(book) or @team.get((book, member))?.role == :editor
}

// Whether its approver or the editor made this page unread, and changed no other row. So an
// approval can't end as a side effect of the editor's other work.
fn only_takes_back(before: State, after: State, member: Str, key: (Text, Int)) -> Bool {
  State { books, team, pages, corrections, pending } = after
  before.pages.get(key)?.review is some(:approved(reader))
    and (reader == member or before.lets_edit(member, key.0))
    and pages.get(key)?.review == :unread
    and pages.all_changes(before.pages, (other, _, _) => other == key)
    and books.all_changes(before.books, (_, _, _) => false)
    and team.all_changes(before.team, (_, _, _) => false)
    and corrections.all_changes(before.corrections, (_, _, _) => false)
    and pending.all_changes(before.pending, (_, _, _) => false)
}

// It's negative if the book has lost pages.
fn pages_gained(before: State, after: State, book: Str) -> Int {
  after.pages.count_under(book) - before.pages.count_under(book)
}

// Whether this page came from another number with its cells and its review, and didn't stay there
// too. A page that moves is as far from the book's end as it was.
fn has_moved_to(before: State, after: State, book: Str, number: Int) -> Bool {
  from = number - pages_gained(before, after, book)
  from != number
    and before.books.get(book) is some(earlier)
    and before.pages.get((book, from)) is some(was)
    and after.pages.get((book, number)) is some(page)
    and page.columns == was.columns
    and page.review == was.review
    and page.version > earlier.revision
    and after.pages.read((book, from), other => other.version > earlier.revision) != false
}

fn State.is_anchored(self, key: (Text, Text)) -> Bool {
  @pending.has(key) == (@corrections.get(key)?.status == :pending)
}
