// The stored data, and the rules that every change to it has to follow.
import server/saved_state { Tx }
import server/store

pub type Title = Text where not it.is_blank() and it.char_count() <= 200

pub data Book { title: Title }

pub type State { books: store.Table<Text, Book> = store.Table() }
pub State is store.Tables

pub const database = saved_state.Database<State>.new()

pub State is saved_state.Stored {
  keeps_members = true

  fn rules(_before: State, after: State, edit _tx: Tx) {
    State { books: _ } = after  // A new table won't compile until it's listed here.
  }
}

// Returns the new book's id.
pub fn State.add_book(edit self, edit tx: Tx, title: Title) -> Text {
  id = tx.new_id()
  @books.insert(id, Book { title })
  id
}
