// Who may see a book, and who may edit it.
part of state

// A member of one book's team. Only this module can make one, so a route can't skip the check.
pub check Viewer { pub readonly book: Text, pub readonly member: Text, pub readonly role: Role }

pub fn State.viewer(self, caller: http.SignedIn<Text>, book: Str) -> Viewer {
  @admit(caller.id, book)
}

// To anyone outside its team, a book doesn't exist.
fn State.admit(self, member: Str, book: Str) -> Viewer {
  claim succeeds == @team.has((book, member))
  claim if succeeds { result.book == book and result.member == member }

  Viewer { book, member, role: error.found(@team.get((book, member))).role }
}

// Whoever the change is made for, if they're this book's editor.
fn State.editor(self, tx: Tx, book: Str) -> Viewer {
  viewer = @admit(tx.user_id, book)
  if viewer.role != :editor {
    fail error.forbidden("Only the book's editor can do that.", code: "not_editor")
  }

  viewer
}
