// The stored data, and the rules that every change to it has to follow. The tables are private, so
// routes reach them only through the methods in this module's parts.
part rules, access, books, team, pages, claims, corrections, decisions, reflow, mending, soundness

import error
import json { Json }
import server/http
import server/saved_state { Tx }
import server/store
import ./characters { Character }
import ./edits { Edit, Span }
import ./layout {
  Format, OldMarks, Page, Partings, parts_no_new_mark, reading_of, reading_of_page, start_of_page,
}
import ./pairing { Fate, is_like_partner }
import ./places { Place }

pub type Title = Text where not it.is_blank() and it.char_count() <= 200

// `revision` goes up each time that the text changes.
pub data Book { title: Title, format: Format, revision: Int = 1 }

pub type Role = editor | proofreader

pub data Teammate { name: Text, role: Role }

pub data TeamIndexes { member: store.Index<Text>, editor: store.Index<Text> }

pub TeamIndexes is store.Indexes<(Text, Text), Teammate> {
  fn add_keys(edit self, key: (Text, Text), teammate: Teammate) {
    @member.add(key.1)
    if teammate.role == :editor { @editor.add(key.1) }
  }
}

// Once a claim has lapsed, anyone may take the page. Until someone does, its holder may still
// return it.
pub data Claim { holder: Text, until: Moment }

fn Claim.is_live(self, now: Moment) -> Bool { now < @until }

pub type Review = unread | claimed(Claim) | approved(Text)

// `version` is the book's revision when these columns were set at this number.
pub data PageRow { columns: Page, version: Int, review: Review = :unread }

fn PageRow.holder(self) -> Str? {
  if @review is :claimed(held) { held.holder } else { none }
}

pub type CorrectionStatus = pending | accepted | rejected | conflict

pub data Wording { author: Text, written_at: Place, original: Text, replacement: Text, note: Text }

pub data Correction { wording: Wording, status: CorrectionStatus = :pending }

// A book's text is kept only in its pages, so the two can't disagree.
pub type State {
  books: store.Table<Text, Book> = store.Table(),
  // by book and member
  team: store.Table<(Text, Text), Teammate, store.InMemory, TeamIndexes> = store.Table(),
  pages: store.Table<(Text, Int), PageRow> = store.Table(),            // by book and number, from 1
  corrections: store.Table<(Text, Text), Correction> = store.Table(),  // by book and id

  // What each pending correction is about. It's apart from the wording, since it often moves.
  pending: store.Table<(Text, Text), Span> = store.Table(),
}

pub State is store.Tables

pub const database = saved_state.Database<State>.new()

pub State is saved_state.Stored {
  keeps_members = true

  // These run after every change, and are proved for every route. rules.stet spells each one out.
  fn rules(before: State, after: State, edit tx: Tx) {
    // A new table won't compile until it's listed here.
    State { books: _, team: _, pages: _, corrections: _, pending: _ } = after
    user = tx.user_id

    kept_only_editor = tx.keeps_rule(
      "only its team works on a book, and only its editor changes its text, settings or team",
      only_editor_edits(before, after, user),
    )
    proved require kept_only_editor

    kept_as_supplied = tx.keeps_rule(
      "a book keeps its format, and the editor who supplied it",
      books_stay_as_supplied(before, after, user),
    )
    proved require kept_as_supplied

    kept_approvals = tx.keeps_rule(
      "an approval is its holder's, and is of these very cells",
      approvals_are_earned(before, after, user),
    )
    proved require kept_approvals

    kept_unchanged = tx.keeps_rule(
      "an unchanged page keeps its version, and its approval until that's taken back",
      unchanged_pages_are_kept(before, after, user),
    )
    proved require kept_unchanged

    kept_versions =
      tx.keeps_rule("a page that changes gets a new version", versions_are_fresh(before, after))
    proved require kept_versions

    kept_claims = tx.keeps_rule(
      "a teammate claims a page for a day, and only they or the editor end that",
      claims_are_respected(before, after, user, tx.now),
    )
    proved require kept_claims

    kept_anchored = tx.keeps_rule(
      "a correction has a place in the text exactly while it's pending",
      corrections_are_anchored(before, after),
    )
    proved require kept_anchored

    kept_spans = tx.keeps_rule(
      "a pending correction moves only when the text is revised, and keeps its length",
      spans_move_with_text(before, after),
    )
    proved require kept_spans

    kept_begin_pending = tx.keeps_rule(
      "a correction begins as pending, and its author is a teammate",
      corrections_begin_pending(before, after, user),
    )
    proved require kept_begin_pending

    kept_decided_once = tx.keeps_rule(
      "a correction is kept as it was written, and is decided only once",
      corrections_are_decided_once(before, after, user),
    )
    proved require kept_decided_once

    // This one is only proved, since testing it would read the whole book again in each change.
    if not tx.skips_proof {
      proved require every book: Text {
        if before.is_sound(book) { is_proper_change(before, after, book) }
      }
    }
  }
}
