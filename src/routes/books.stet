// Supplying books.
import json { Json }
import server/http { Created, Reply, Request, Response, SignedIn }
import server/verbs { Verbs }
import ../state { database, Title }

pub fn add_routes(edit router: http.Router<Text>) { router.write("POST /books", create) }

data NewBook is Json { title: Title }
data BookView is Json { id: Text, title: Text }

fn create(caller: SignedIn<Text>, request: Request, new: NewBook) -> Response {
  database.write(request, caller, (state, tx) => {
    id = state.add_book(edit tx, new.title)
    Created(BookView { id, title: new.title }).respond()
  })
}
