// The people who work on a book.
part of state

const max_team_size = 200

// By member id.
pub fn State.teammates(self, viewer: Viewer) -> List<(Text, Teammate)> {
  @team.all().under(viewer.book).to_list().map(((key, teammate)) => (key.1, teammate))
}

// Returns the new proofreader, and their id.
pub fn State.add_proofreader(edit self, tx: Tx, book: Str, name: Str) -> (Text, Teammate) {
  _ = @editor(tx, book)

  // An email address is a name like any other, and nobody checks whose it is.
  member = tx.members.any_by_name(name)
    else fail error.new(422, "Nobody has that name.", code: "unknown_member")
  if @team.has((book, member.id)) {
    fail error.conflict("They're already in the team.", code: "already_in_team")
  }

  if @team.count_under(book) >= max_team_size {
    fail error.conflict("A team may have 200 people.", code: "team_full")
  }

  teammate = Teammate { name: member.name, role: :proofreader }
  @team.insert((book, member.id), teammate)
  (member.id, teammate)
}

pub fn State.remove_proofreader(edit self, tx: Tx, book: Str, member: Str) {
  _ = @editor(tx, book)
  if error.found(@team.get((book, member))).role == :editor {
    fail error.conflict("A book keeps its editor.", code: "is_editor")
  }

  @team.remove((book, member))
  @release_all(book, member)
}
